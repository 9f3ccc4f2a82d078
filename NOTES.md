# Notes

## Open questions
None.

## Rules that must always hold
1. All the pins on a signal are joined, and different signals never are.
2. A model's harness has every pin of its equipment. Each pin that has a signal has a wire, unless it's marked optional and is alone on that signal.
3. No wire is doubled or lies on a loop, and a pin takes one wire at most.
4. A wire's length is its path along the frame plus the stated slack, in whole millimeters.
5. In every model that takes its harness, a wire is rated for everything that it feeds, from any supply, and for all that its signal's fuses can let into it. If it runs along paths with sizes, it's cut from the thickest of them, and never thinner. Where that size isn't rated for it, it's cut thicker and the design isn't refused, since one path may hold both data lines and the battery's wires.
6. A size changes no wire's ends or length, and no thickness of a wire that doesn't run along its path.
7. No fuse has more load than it may carry.
8. Every in-line fuse of an accepted design lies between two pins of its signal.
9. No two items' supplies are joined unless the design says what each may take from the others.
10. Every model gets a harness, and models share one only when their wires, connectors and in-line fuses' ratings match.
11. The factory never gets only a part of the sheets, or sheets for a design that has a mistake in it or a file that's cut in the middle of a line.
12. A design is refused only for a reason that README.md gives, or one below.

## Other rules
**Refusals**
- Each reason that README.md lists under "Refusals" is enough to refuse a design. An item of equipment is checked even if no model has it.
- Only a design's first mistake is reported. In a model, a pin that draws what nothing supplies, optional or not, comes before a pin that's alone. On one signal, the order is a supply that isn't `fused`, a `fused` pin whose wire has too much load, an in-line fuse that no rating carries, and then a fuse current that no gauge is rated for.
- A connector with no pins, or only spares, is always refused, since no equipment can name it.
- Lengths are whole millimeters, and currents and areas have at most three decimals. No number may be above 1,000,000, and none is rounded.
- Nothing may be stated twice: a name, a gauge's area, a rating, a slack, an in-line fuse's signal, point and direction, or an item's draw, supply or fuse on a pin.
- Two names of one kind could be mistaken for each other if they differ only in invisible characters, or in variants of one character, such as `1` and `１`. U+2010 to U+2015, U+2212 and their variants count as `-`. A name is still used and printed just as it was declared.
- A pin's name can't have a dot, and no name can have a control character.

**Wires**
- An optional pin that's alone is charted as empty, and isn't tested. Its connector stays in the harness even if all its cavities are empty.
- A path's size counts even if the path is 0 mm long.
- Apart from the paths' sizes, current alone decides a thickness, so the table's ratings have to allow for voltage drop, heat in a bundle and contacts.
- Each supply feeds every load by itself, and states no limit. A small charger on the battery's signal is wired as if it fed the motor, so give it a signal of its own.

**Fuses**
- An in-line fuse doesn't count in a model where it isn't fitted. If that model has no other fuse on the signal, its supplies needn't be `fused`, its wires have no fuse current, and it adds nothing to `Fuse A`.
- The load on a `fused` pin's wire counts in either direction, so a battery's fuse has to carry its charging current too.
- Each piece of a wire that in-line fuses split has to be longer than 0 mm. A path's slack goes to the piece that runs along that path.
- An in-line fuse on a signal that nothing supplies, such as a data line, gets the lowest rating, and `Fuse A` is 0.
- A rating may say `carries 0A`, and a higher one needn't carry more.

**Sheets**
- Connectors match by name, so two with different names are different even if they have the same point, housing and pins. Names are compared exactly, including their case.
- Harnesses are numbered by the first model that needs each, so an edit to the design can renumber them, and their wires, splices and fuses too.
- A `closed` test goes from a signal's first pin to each of its others. An `open` test goes from that pin to all the other signals' pins.
- The CSV files are UTF-8 with a byte-order mark. In deciding whether a name gets a `'`, wide characters count as narrow ones, as in `１－２`. Dates and times with digits and words are recognized in English and Chinese, as in `MAR12`, `1PM`, `3月5日` and `下午3:00`.
