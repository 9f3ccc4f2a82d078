# Scooter wiring harness sheets

This command is for a scooter maker that sells one frame with many combinations of lights, displays and batteries. Engineers write a design, which describes the frame's cable paths, its connectors and signals, and each model's equipment. The command routes every wire, works out its length and thickness, and finds which models can share a harness, the finished bundle of wires.

For each distinct harness, it writes the sheets that the factory needs. They are a cutting list, a list of splices, a pin chart and continuity tests, and a list of in-line fuses if the design has fuses.

The main rules about wires and fuses are proved for every design. Reading the design, choosing which ends each wire joins and writing most of the sheets' cells are only tested. [A section below](#whats-proved-and-whats-tested) gives the details.

## An example
The design in [example/lamp.txt](example/lamp.txt) has two models, with different headlights.

```
# The company's wire, and the slack for each end of a wire.
gauge 0.35mm2 3A
gauge 0.75mm2 8A
slack pin 25mm
slack splice 10mm

# The frame, and what's on it.
path deck handlebar 1000mm slack 60mm
signal 12V red
signal GND black
connector POWER at deck housing XT30
  pin 1 12V
  pin 2 GND
connector HEAD at handlebar housing SM-2P
  pin 1 12V
  pin 2 GND

# The equipment, and the models that have it.
equipment battery
  supplies POWER.1 POWER.2
equipment led
  draws 0.4A HEAD.1 HEAD.2
equipment halogen
  draws 2.9A HEAD.1 HEAD.2
model City battery led
model Retro battery halogen
```

Build the command, which writes tmp/main, and run it on that file.

```
stet build
tmp/main example/lamp.txt
```

It prints these sheets.

```
Harness  Connectors  Splices  Wires  Total mm  Models
H1                2        0      2      2220  City Retro

=== H1, for City Retro ===

H1 Cutting list
Wire  Signal  Color  Size mm2  Cut mm  From     To      Path mm  Slack mm  Load A
W1    12V     red        0.35    1110  POWER.1  HEAD.1     1000       110     2.9
W2    GND     black      0.35    1110  POWER.2  HEAD.2     1000       110     2.9

H1 Splices
none

H1 Pin chart
Connector  Housing  At         Pin  Signal  Wire  Color  Size mm2  Goes to
POWER      XT30     deck       1    12V     W1    red        0.35  HEAD.1
POWER      XT30     deck       2    GND     W2    black      0.35  HEAD.2
HEAD       SM-2P    handlebar  1    12V     W1    red        0.35  POWER.1
HEAD       SM-2P    handlebar  2    GND     W2    black      0.35  POWER.2

H1 Continuity tests
Test  Signal  From     To                    Expect
T1    12V     POWER.1  HEAD.1                closed
T2    GND     POWER.2  HEAD.2                closed
T3    12V     POWER.1  every pin not on 12V  open
T4    GND     POWER.2  every pin not on GND  open
```

Each wire is 1110 mm long: 1000 mm of path, the path's 60 mm of slack, and 25 mm at each pin. The thinnest gauge carries either lamp's current, so both models take the same harness, H1.

## Running it
Name one or more design files, and the command prints all the sheets. With `--out`, it saves them as CSV files in a folder, and prints only the list of harnesses.

```
tmp/main example/company.txt example/scooter.txt --out sheets
```

The folder for `--out` has to be new. The exit code is 1 for a mistake in the design, 2 for a wrong command line or a file that can't be read, and 3 if the sheets couldn't be written.

In the CSV files, a name that a spreadsheet would take for a formula, a number or a date gets a `'` in front. A `'` may also follow a comma or a semicolon inside a name, as in `XT30,'-F`. These marks can't cover every spreadsheet's guesses: `五月五日` and `￥5` have none, for example.

## Writing a design
A design is one or more UTF-8 files, which are read in order. [example/small.txt](example/small.txt) has splices and two harnesses, and [example/fused.txt](example/fused.txt) has fuses. A name is one word in any language, and is declared before it's used. A comment begins at a `#` that starts a line's first word, or is a word by itself. Any other word that starts with `#`, such as `#2`, is refused, but `XT#30` is a name.

Every line has to end in LF or CR LF, even a last line that's a comment or only spaces, since the file may otherwise have been cut short. A file that's empty, or only a byte-order mark, is accepted. A file that's cut exactly at a line's end can't be noticed.

Outside a comment, no word may hold one of Unicode's default ignorable characters, such as the zero-width space U+200B, or the blank U+2800. Some languages need U+200C, U+200D and the variation selectors, so those are allowed, as is a byte-order mark that starts a file. The allowed ones don't part words.

A name is refused if it could be mistaken for an earlier one of its kind, as `S-1` with a non-breaking hyphen or a dash could be for `S-1`. Look-alike letters of different alphabets, such as Latin `C` and Cyrillic `С`, are different.

| Line | What it says |
|-|-|
| `gauge 0.5mm2 5A` | This row of the company's table gives a thickness, and the most that it may carry. |
| `rating 5A carries 3.75A` | This row of the company's table of in-line fuses gives a rating, and the most load that it may carry, which can't exceed that rating. |
| `slack pin 25mm` | This much is added for each end of a wire that's at a pin. The line is required. |
| `slack splice 10mm` | This much is added for each end that's at a splice. The line is required. |
| `slack fuse 20mm` | This much is added for each end that's at an in-line fuse. |
| `path deck neck 300mm` | A cable path runs from a point on the frame to a new point. The first path names two new ones. |
| `path neck bar 700mm slack 60mm` | The path has slack for every wire that takes it, as across a folding joint. |
| `path neck bar 700mm slack 60mm size 0.5mm2` | The path has a size for every wire that runs along it. The size comes last, with or without a slack, and is the area of an earlier `gauge` line. |
| `signal 12V red` | There is a signal, and its wires have this color. |
| `fuse 12V at deck toward neck` | An in-line fuse is at deck, on that signal's way to neck. One `path` line has to join the two points, either way round. A signal may have a fuse at each end of a path. |
| `connector HEAD at bar housing SM-3P` | A connector is at this point, and has this part number. Its pins follow. |
| `pin 1 12V` | A cavity has this signal. With no signal, it's a spare. |
| `pin 4 STOP optional` | The pin is left open in a model where it's alone on its signal. In any other model, it's wired as usual. |
| `equipment led` | A model can have this item. Its `draws`, `supplies` and `fused` lines follow. |
| `draws 0.4A HEAD.1 HEAD.2` | It takes at most this current through each of these pins. A ground pin draws its return current. A design doesn't say which pin is an item's return, so a ground pin's `draws` isn't compared with its feed. |
| `supplies POWER.1 POWER.2` | It feeds these pins' signals, as a battery does on both of its poles. A pin may draw as well. |
| `fused 30A POWER.1` | It has its own fuse or cut-off behind each of these pins, and has already said that it supplies them. |
| `standard battery` | Every model has this equipment. |
| `model Tour halogen tail-light` | A model has this equipment too. Its name can't be exactly that of an earlier item of equipment. |

A model has the connectors whose pins its equipment names. Equipment has to draw or supply on every pin of those that has a signal, so write `draws 0A` for a data line or an input. Some equipment has to name each connector, even if no model has that equipment. A model is refused if one of its pins is alone on its signal, unless that pin is `optional`. Only a lone pin is caught: two brake levers on one signal are wired to each other and accepted, even if the controller has no pin on it.

Where two or more items of a model supply one signal, as a charger and a battery do, each pin that supplies it needs a `draws` line too, for the most that it takes from the others. `draws 0A` will do.

A design with a `fuse` line needs a `rating` line and `slack fuse`. No fuse is 0A. An in-line fuse is refused unless its signal has a pin on each side of its path. Every connector in the design counts, wherever it's declared, so a fuse that no model fits can still be accepted.

## How it's wired
- A splice goes at each point where a signal goes three or more ways. A pin counts as a way, so no pin takes two wires.
- A wire's load is all that's drawn beyond it, as seen from a supply. It gets the thinnest gauge that's rated for that, and for its fuse current if it has one, unless it runs along a path with a size.
- A wire that runs along a path with a size is cut from that size, for its whole length. Along several, it takes the thickest. A wire that only reaches one of the path's points isn't affected, and each piece that in-line fuses make counts by itself.
- **If that size isn't rated for a wire's load or fuse current, that wire is cut thicker,** from the thinnest gauge above it that is. If there's none, the design is refused. The sheets show the size that's cut, with no other mark.
- A pin that both draws and supplies counts as fed, since nothing tells a battery from a motor. So a model with no battery isn't refused if its motor has a `supplies` line. Write a regenerating motor with `draws` alone, at the larger of its two currents.
- Models share a harness if they have the same connectors, and wires with the same ends, lengths and thicknesses, and in-line fuses with the same ratings. Their equipment's own fuses may differ. The sheets show the highest load among them.
- Continuity tests can't see two wires of one signal swapped, so check their sizes against the pin chart.

## Fuses
- An in-line fuse is fitted only in a model whose signal takes that path. It splits that wire into two wires with the same load, and gets the lowest rating that carries that load.
- For each end of a wire, the `fused` pins on that side are added up, with each in-line fuse on the way passing its rating at most. The larger sum is the wire's fuse current. A pin with no `supplies` line adds nothing, even a regenerating motor's.
- **Wires on a signal with no fuse, such as a ground, are sized only for their load and their paths' sizes.**
- If a wired signal has a fuse of either kind, each pin that supplies it has to be `fused`, at no less than its wire's load.
- If a design has any `fuse` or `fused` line, each cutting list ends in a column `Fuse A`. It has the highest fuse current among the harness's models, and is blank if none has a fuse on that signal. A Fuses sheet then follows Splices, and lists the in-line fuses as F1, F2 and so on, in the design's order.
- Run the continuity tests with the fuses in.

## What's proved, and what's tested
The proofs start from the tables, paths, fuses, connectors, equipment and models as their lines were read. Two limits apply to several of the rules below:
- **Which ends each wire joins is only tested.** Lengths, loads and sizes are proved for the ends that a wire has. The proofs alone would allow a wire that goes to a farther splice, or an in-line fuse in the wrong wire of its signal.
- **Each signal is taken by itself.** What a controller supplies to the lights isn't added to what it draws from the battery, so its `draws` line has to include that. A short between two signals isn't covered.

**Each in-line fuse** of an accepted design lies between two pins of its signal, though no model need have both.

**Each model's pins**
- A model has just the connectors that its own and the standard equipment plug into.
- Each of their pins that has a signal is listed once, on that signal, at its connector's point, and with the draw, the supply and the fuse that its equipment states.
- If two items supply one signal, each pin that supplies it has a `draws` line.

**Each model's harness**
- All the pins on a signal are joined, and a signal's wires touch only its own cavities, splices and fuses.
- Every pin that has a signal has a wire, unless it's optional and is alone on that signal.
- No wire is doubled or lies on a loop, a pin takes one wire at most, and a splice is only where its signal branches.
- Each wire's length is its path plus the stated slack.
- Each wire's gauge is rated for all that's drawn beyond it, from any supply, and for its fuse current if its signal has a fuse.
- No wire is thinner than the size of a path that it runs along. It's thicker if that size isn't rated for it.
- Each wire has the thinnest gauge in the table that meets those two rules.
- An in-line fuse is fitted if its signal takes that path, and not otherwise. It's between two of that signal's wires.
- Each in-line fuse has the lowest rating that carries all that's drawn beyond it, and the load on a `fused` pin's wire doesn't exceed that fuse.
- On a signal that has a fuse, every supply is fused. Those supplies can't overload one of its wires without overloading a fuse too, even with a short at a pin, a splice or a fuse. A signal with no fuse, such as a ground, has no such protection.
- Every model gets the same harness that it would get if it were the only model, and no harness is listed twice.

**Refusals.** Once all its lines are accepted, a design is refused only if:
- it has no gauge, lacks the slack for a pin or a splice, or has no model;
- it has a `fuse` line, and no rating or no slack for a fuse;
- an in-line fuse doesn't lie between two pins of its signal;
- no equipment names one of its connectors;
- an item of equipment names no pin, or leaves out a pin of its connectors that has a signal;
- a model has no equipment, has an item twice, has two items on one connector, or has two that supply one signal and lacks a `draws` line for a pin that supplies it;
- in some model, a pin draws what nothing supplies, or a pin that isn't optional is alone on its signal;
- in some model, a wired signal has a fuse and a supply that isn't `fused`; or
- a model's wires would have one of the faults below. That's proved for some choice of their ends, and only tested for the tool's own choice:
  - a wire would be 0 mm long, slack included;
  - the load on a `fused` pin's wire exceeds that fuse;
  - no rating carries an in-line fuse's load; or
  - no gauge is both rated for a wire's load and fuse current, and as thick as its paths' sizes.

**The sheets**
- No sheet is issued until the design is read and all the models have their harnesses.
- No sheet is issued if one of the design's files stops in the middle of a line.
- A cutting list has one row for each of its harness's wires, with that wire's length, thickness and ends. No two of its splices have the same name, and nor do two of its fuses. How a thickness and a pin's name are spelled is only tested.
- The summary has each harness's counts of connectors and wires, and its total length.

**Only tested**
- Tests cover reading the lines and refusing bad ones, such as a name that could be mistaken for another, a model with an item's name, a word like `#2`, an invisible character, or a size that isn't in the table. They cover the messages and the exit codes too.
- Tests check that each wire goes to the nearest splice, that an in-line fuse splits the wire that takes its path, and that several split it in the order that it passes them.
- The sheets' other cells are only tested. Among them are which models take each harness, the wires' colors, loads and fuse currents, and the count of splices, and all of the splice lists, fuse lists, pin charts and continuity tests. For 2,000 random designs, each with fuses and without, and once more with sizes, every cell, or else the refusal, is checked against a separate, plain implementation.
- Tests check that a size changes no wire's ends.
- To test printing the pages and writing the CSV files, the command is run on 200 of those designs, and all that it prints and saves is checked.
- Tests check that the folder appears whole or not at all, with simulated kills, power cuts and disk failures.

**Checked as it runs.** The proofs are about runs that finish. Indexes, sums and `require` lines that aren't proved safe are checked on every call, and a failure ends the tool with 101.

## Changing it
Run `stet prove --thorough` to check the proofs, and `stet test --thorough --scripts` to run the tests. [NOTES.md](NOTES.md) has the rules that a change has to keep.

A run starts in src/main.stet. reader.stet reads the design, harness.stet groups the models, wiring.stet makes each signal's wires, and sheets.stet fills in the sheets. src/wiring/ states the rules for sound wires and for real faults, and src/proofs/ holds the longer proofs. The tests in src/command/ run the whole command, and compare what it prints with test/printouts/. oracle.tests is the plain implementation, and must call none of the program's code.
