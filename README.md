# Scooter wiring harness sheets

Turns a scooter's connections and optional equipment into the set of distinct harnesses that the factory needs. Each gets a cutting list, a list of splices, a pin chart and continuity tests, and a list of in-line fuses if the design has fuses.

    stet build                                                     # writes tmp/main
    tmp/main example/small.txt                                     # prints all the sheets
    tmp/main example/company.txt example/scooter.txt --out sheets  # saves them as CSV files

The folder for `--out` has to be new. The exit code is 1 for a mistake in the design, 2 for a wrong command line or a file that can't be read, and 3 if the sheets couldn't be written.

In the CSV files, a name that a spreadsheet would take for a formula, a number or a date gets a `'` in front. A `'` may also follow a comma or a semicolon inside a name, as in `XT30,'-F`. These marks can't cover every spreadsheet's guesses: `五月五日` and `￥5` have none, for example.

## Writing a design
A design is one or more UTF-8 files, which are read in order. [example/small.txt](example/small.txt) is a short one, and [example/fused.txt](example/fused.txt) has fuses. A name is one word in any language, and is declared before it's used. A comment begins at a `#` that starts a line's first word, or is a word by itself. Any other word that starts with `#`, such as `#2`, is refused, but `XT#30` is a name.

Every line has to end in LF or CR LF, even a last line that's a comment or only spaces, since the file may otherwise have been cut short. A file that's empty, or only a byte-order mark, is accepted. A file that's cut exactly at a line's end can't be noticed.

Outside a comment, no word may hold one of Unicode's default ignorable characters, such as the zero-width space U+200B, or the blank U+2800. Some languages need U+200C, U+200D and the variation selectors, so those are allowed, as is a byte-order mark that starts a file. The allowed ones don't part words.

A name is refused if it could be mistaken for an earlier one of its kind, as `S-1` with a non-breaking hyphen or a dash could be for `S-1`. Look-alike letters of different alphabets, such as Latin `C` and Cyrillic `С`, are different.

| Line | What it says |
|-|-|
| `gauge 0.5mm2 5A` | A row of the company's table: a thickness, and the most that it may carry. |
| `rating 5A carries 3.75A` | A row of the company's table of in-line fuses, and the most load that it may carry, which can't exceed its rating. |
| `slack pin 25mm` | Added for each end of a wire that's at a pin. Required. |
| `slack splice 10mm` | Added for each end that's at a splice. Required. |
| `slack fuse 20mm` | Added for each end that's at an in-line fuse. |
| `path deck neck 300mm` | A cable path from a point on the frame to a new point. The first path names two new ones. |
| `path neck bar 700mm slack 60mm` | The same, with slack for every wire that takes it, as across a folding joint. |
| `path neck bar 700mm slack 60mm size 0.5mm2` | The same, with a size for every wire that runs along it. The size comes last, with or without a slack, and is the area of an earlier `gauge` line. |
| `signal 12V red` | A signal, and its wires' color. |
| `fuse 12V at deck toward neck` | An in-line fuse at deck, on that signal's way to neck. One `path` line has to join the two points, either way round. A signal may have a fuse at each end of a path. |
| `connector HEAD at bar housing SM-3P` | A connector, its point and its part number. Its pins follow. |
| `pin 1 12V` | A cavity and its signal. With no signal, it's a spare. |
| `pin 4 STOP optional` | A pin that's left open in a model where it's alone on its signal. In any other model, it's wired as usual. |
| `equipment led` | Something that a model can have. Its `draws`, `supplies` and `fused` lines follow. |
| `draws 0.4A HEAD.1 HEAD.2` | The most current that it takes through each of these pins. A ground pin draws its return current. A design doesn't say which pin is an item's return, so a ground pin's `draws` isn't compared with its feed. |
| `supplies POWER.1 POWER.2` | It feeds these pins' signals, as a battery does on both of its poles. A pin may draw as well. |
| `fused 30A POWER.1` | It has its own fuse or cut-off behind each of these pins, and has already said that it supplies them. |
| `standard battery` | Equipment that every model has. |
| `model Tour halogen tail-light` | A model, and its other equipment. Its name can't be exactly that of an earlier item of equipment. |

A model has the connectors whose pins its equipment names. Equipment has to draw or supply on every pin of those that has a signal, so write `draws 0A` for a data line or an input. Some equipment has to name each connector, even if no model has that equipment. A model is refused if one of its pins is alone on its signal, unless that pin is `optional`. Only a lone pin is caught: two brake levers on one signal are wired to each other and accepted, even if the controller has no pin on it.

Where two or more items of a model supply one signal, as a charger and a battery do, each pin that supplies it needs a `draws` line too, for the most that it takes from the others. `draws 0A` will do.

A design with a `fuse` line needs a `rating` line and `slack fuse`. No fuse is 0A. An in-line fuse is refused unless its signal has a pin on each side of its path. Every connector in the design counts, wherever it's declared, so a fuse that no model fits can still be accepted.

## How it's wired
- A splice goes at each point where a signal goes three or more ways. A pin counts as a way, so no pin takes two wires.
- A wire's load is all that's drawn beyond it, as seen from a supply. It gets the thinnest gauge that's rated for that, and for its fuse current if it has one, unless it runs along a path with a size.
- A wire that runs along a path with a size is cut from that size, for its whole length. Along several, it takes the thickest. A wire that only reaches one of the path's points isn't affected, and each piece that in-line fuses make counts by itself.
- **If that size isn't rated for a wire's load or fuse current, that wire is cut thicker,** from the thinnest gauge above it that is. If there's none, the design is refused. The sheets show the size that's cut, with no other mark.
- A pin that both draws and supplies counts as fed, since nothing tells a battery from a motor. So a model with no battery isn't refused if its motor has a `supplies` line. Write a regenerating motor with `draws` alone, at the larger of its two currents.
- Models share a harness if they have the same connectors, and wires with the same ends, lengths and thicknesses, and in-line fuses with the same ratings. Their equipment's own fuses may differ. The sheets show the highest load among them.
- Continuity tests can't see two wires of one signal swapped, so check their sizes against the pin chart.

## Fuses
- An in-line fuse is fitted only in a model whose signal takes that path. It cuts that wire into two wires with the same load, and gets the lowest rating that carries that load.
- For each end of a wire, the `fused` pins on that side are added up, with each in-line fuse on the way passing its rating at most. The larger sum is the wire's fuse current. A pin with no `supplies` line adds nothing, even a regenerating motor's.
- **Wires on a signal with no fuse, such as a ground, are sized only for their load and their paths' sizes.**
- If a wired signal has a fuse of either kind, each pin that supplies it has to be `fused`, at no less than its wire's load.
- If a design has any `fuse` or `fused` line, each cutting list ends in a column `Fuse A`. It has the highest fuse current among the harness's models, and is blank if none has a fuse on that signal. A Fuses sheet then follows Splices, and lists the in-line fuses as F1, F2 and so on, in the design's order.
- Run the continuity tests with the fuses in.

## What's proved, and what's tested
The proofs start from the tables, paths, fuses, connectors, equipment and models as their lines were read. Two limits apply to several of the rules below:
- **Which ends each wire joins is only tested.** Lengths, loads and sizes are proved for the ends that a wire has. The proofs alone would allow a wire that goes to a farther splice, or an in-line fuse in the wrong wire of its signal.
- **Each signal is taken by itself.** What a controller supplies to the lights isn't added to what it draws from the battery, so its `draws` line has to include that. A short between two signals isn't covered.

**Each in-line fuse** of an accepted design lies between two pins of its signal, though no model need have both.

**Each model's pins**
- A model has just the connectors that its own and the standard equipment plug into.
- Each of their pins that has a signal is listed once, on that signal, at its connector's point, and with the draw, the supply and the fuse that its equipment states.
- If two items supply one signal, each pin that supplies it has a `draws` line.

**Each model's harness**
- All the pins on a signal are joined, and a signal's wires touch only its own cavities, splices and fuses.
- Every pin that has a signal has a wire, unless it's optional and is alone on that signal.
- No wire is doubled or lies on a loop, a pin takes one wire at most, and a splice is only where its signal branches.
- Each wire's length is its path plus the stated slack.
- Each wire's gauge is rated for all that's drawn beyond it, from any supply, and for its fuse current if its signal has a fuse.
- No wire is thinner than the size of a path that it runs along. It's thicker if that size isn't rated for it.
- Each wire has the thinnest gauge in the table that meets those two rules.
- An in-line fuse is fitted if its signal takes that path, and not otherwise. It's between two of that signal's wires.
- Each in-line fuse has the lowest rating that carries all that's drawn beyond it, and the load on a `fused` pin's wire doesn't exceed that fuse.
- On a signal that has a fuse, every supply is fused. Those supplies can't overload one of its wires without overloading a fuse too, even with a short at a pin, a splice or a fuse. A signal with no fuse, such as a ground, has no such protection.
- Every model gets the same harness that it would get if it were the only model, and no harness is listed twice.

**Refusals.** Once all its lines are accepted, a design is refused only if:
- it has no gauge, lacks the slack for a pin or a splice, or has no model;
- it has a `fuse` line, and no rating or no slack for a fuse;
- an in-line fuse doesn't lie between two pins of its signal;
- no equipment names one of its connectors;
- an item of equipment names no pin, or leaves out a pin of its connectors that has a signal;
- a model has no equipment, has an item twice, has two items on one connector, or has two that supply one signal and lacks a `draws` line for a pin that supplies it;
- in some model, a pin draws what nothing supplies, or a pin that isn't optional is alone on its signal;
- in some model, a wired signal has a fuse and a supply that isn't `fused`; or
- a model's wires would have one of the faults below. That's proved for some choice of their ends, and only tested for the tool's own choice:
  - a wire would be 0 mm long, slack included;
  - the load on a `fused` pin's wire exceeds that fuse;
  - no rating carries an in-line fuse's load; or
  - no gauge is both rated for a wire's load and fuse current, and as thick as its paths' sizes.

**The sheets**
- None is issued until the design is read and all the models have their harnesses.
- None is issued if one of the design's files stops in the middle of a line.
- A cutting list has one row for each of its harness's wires, with that wire's length, thickness and ends. No two of its splices have the same name, and nor do two of its fuses. How a thickness and a pin's name are spelled is only tested.
- The summary has each harness's counts of connectors and wires, and its total length.

**Only tested**
- Reading the lines and refusing bad ones, such as a name that could be mistaken for another, a model with an item's name, a word like `#2`, an invisible character, or a size that isn't in the table. Also the messages and the exit codes.
- That each wire goes to the nearest splice, that an in-line fuse cuts the wire that takes its path, and that several cut it in the order that it passes them.
- The sheets' other cells, among them which models take each harness, the wires' colors, loads and fuse currents, and the count of splices, and all of the splice lists, fuse lists, pin charts and continuity tests. For 2,000 random designs, each with fuses and without, and once more with sizes, every cell, or else the refusal, is checked against a separate, plain implementation.
- That a design from before there were fuses, or before there were sizes, still gets the same sheets.
- That a size changes no wire's ends.
- Printing the pages and writing the CSV files. The command is run on 200 of those designs, and all that it prints and saves is checked.
- That the folder appears whole or not at all, with simulated kills, power cuts and disk failures.

**Checked as it runs.** The proofs are about runs that finish. Indexes, sums and `require` lines that aren't proved safe are checked on every call, and a failure ends the tool with 101.
