# Scooter wiring harness sheets

Turns a scooter's connections and optional equipment into the set of distinct harnesses that the factory needs. Each gets a cutting list, a list of splices, a pin chart and continuity tests.

    stet build                                                     # writes tmp/main
    tmp/main example/small.txt                                     # prints all the sheets
    tmp/main example/company.txt example/scooter.txt --out sheets  # saves them as CSV files

The folder for `--out` has to be new. The exit code is 1 for a mistake in the design, 2 for a wrong command line or a file that can't be read, and 3 if the sheets couldn't be written.

## Writing a design
A design is one or more UTF-8 files, which are read in order. [example/small.txt](example/small.txt) is a short one. A name is one word in any language, and is declared before it's used. A word that starts with `#` begins a comment.

| Line | What it says |
|-|-|
| `gauge 0.5mm2 5A` | A row of the company's table: a thickness, and the most that it may carry. |
| `slack pin 25mm` | Added for each end of a wire that's at a pin. Required. |
| `slack splice 10mm` | Added for each end that's at a splice. Required. |
| `path deck neck 300mm` | A cable path from a point on the frame to a new point. The first path names two new ones. |
| `path neck bar 700mm slack 60mm` | The same, with slack for every wire that takes it, as across a folding joint. |
| `signal 12V red` | A signal, and its wires' color. |
| `connector HEAD at bar housing SM-3P` | A connector, its point and its part number. Its pins follow. |
| `pin 1 12V` | A cavity and its signal. With no signal, it's a spare. |
| `equipment led` | Something that a model can have. Its `draws` and `supplies` lines follow. |
| `draws 0.4A HEAD.1 HEAD.2` | The most current that it takes through each of these pins. A ground pin draws its return current. |
| `supplies POWER.1 POWER.2` | It feeds these pins' signals, as a battery does on both of its poles. A pin may draw as well. |
| `standard battery` | Equipment that every model has. |
| `model Tour halogen tail-light` | A model, and its other equipment. |

A model has the connectors whose pins its equipment names. Equipment has to draw or supply on every pin of those that has a signal, so write `draws 0A` for a data line or an input that may be left open.

## How it's wired
- A splice goes at each point where a signal goes three or more ways. A pin counts as a way, so no pin takes two wires.
- A wire's load is all that's drawn beyond it, as seen from a supply. It gets the thinnest gauge that's rated for that.
- Models share a harness if they have the same connectors, and wires with the same ends, lengths and thicknesses. The cutting list shows the highest load among them.

## What's proved, and what's tested
Given the frame, the table and each model's pins as they were read, these are proved of the harness that each model gets:
- All the pins on a signal are joined, and no wire joins two signals.
- Each wire's length is its path plus the stated slack.
- Each wire's gauge is from the table, and is rated for all that's drawn beyond it from any supply.
- Every model gets a harness, which is the very one that it would get by itself, and no harness is listed twice.
- No sheet is issued until all the models have their harnesses.

The rest is only tested: reading the design and finding each model's pins, where the splices go, that no wire is thicker than it needs to be, that a good design isn't refused, and writing the harnesses out as sheets. The sheets for 2,000 random designs are compared with a separate, plain implementation. That the folder appears whole or not at all is tested with simulated kills, power cuts and disk failures.
