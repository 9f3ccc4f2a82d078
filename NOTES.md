# Notes

## Open questions
None.

## Rules that must always hold
1. All the pins on a signal are joined.
2. Different signals are never joined.
3. A wire's length is its path along the frame plus the stated slack, in whole millimeters.
4. A wire is thick enough for everything that it feeds.
5. Models share a harness only when their wires, connectors and in-line fuses' ratings match, and every model gets a harness.
6. The factory never gets sheets for a design with a mistake in it, or only a part of the sheets.
7. A model's harness has every pin of its equipment, and is sized for every draw and supply.
8. No wire is doubled or lies on a loop, and a pin takes one wire at most.
9. Every pin that has a signal has a wire, unless it's marked optional and is alone on that signal.
10. No two items' supplies are joined unless the design says what each may take from the others.
11. A design is refused only if it breaks the rules for writing one in README.md, or for a reason below.
12. On a signal that has a fuse, no wire is rated below what the fuses can let into it, in any model that takes its harness.
13. No fuse has more load than it may carry.
14. An accepted design with no `fuse` or `fused` line, and no size, gets the sheets that it got before there were fuses, byte for byte.
15. A wire that runs along paths with sizes is never thinner than any of them. It's cut from the thickest of them, unless that would break rule 4 or 12. Then it's cut thicker, and the design isn't refused, since one path may hold both data lines and the battery's wires.
16. A size changes no wire's ends or length, and no thickness of a wire that doesn't run along its path.
17. An accepted design that names no size gets the sheets that it got before there were sizes, byte for byte.
18. A file that's cut in the middle of a line never gets sheets.
19. Every in-line fuse of an accepted design lies between two pins of its signal.

## Other rules
- A model is refused if a pin draws current that nothing supplies, if no gauge can carry a load, if a wire would be 0 mm long, or if two items of its equipment need the same connector. So is one with no equipment or with an item twice, and so is an item that names no pin, even if no model has it. Only a design's first mistake is reported.
- A model is refused if a pin is alone on its signal and isn't optional. If one of its pins draws what nothing supplies, optional or not, that's reported instead.
- A model is refused if a wired signal has a fuse of either kind and a pin that supplies it isn't `fused`, if the load on a `fused` pin's wire exceeds that fuse, if no rating carries an in-line fuse's load, or if no gauge is rated for a fuse current. On one signal, they're reported in that order.
- A wire on a path with a size is refused if no gauge of that size or more is rated for it, even if a thinner one is.
- An in-line fuse doesn't count in a model where it isn't fitted. If that model has no other fuse on the signal, its supplies needn't be `fused`, its wires have no fuse current, and it adds nothing to `Fuse A`.
- The load on a `fused` pin's wire counts in either direction, so a battery's fuse has to carry its charging current too.
- Each piece of a cut wire has to be longer than 0 mm. A path's slack goes to the piece that runs along that path.
- An in-line fuse on a signal that nothing supplies, such as a data line, gets the lowest rating, and `Fuse A` is 0.
- A rating may say `carries 0A`, and a higher one needn't carry more.
- Any `fuse` or `fused` line brings the `Fuse A` column and the Fuses sheet, even if no model has that fuse. `rating` and `slack fuse` lines alone change nothing.
- An optional pin that's alone gets no wire. It's charted as empty, and isn't tested. Its connector stays in the harness even if all its cavities are empty.
- A connector with no pins, or only spares, is always refused, since no equipment can name it.
- Connectors match by name, so two with different names are different even if they have the same point, housing and pins. Names are compared exactly, including their case.
- A path's size counts even if the path is 0 mm long.
- Apart from the paths' sizes, current alone decides a thickness, so the table's ratings have to allow for voltage drop, heat in a bundle and contacts.
- No model takes thicker wire than it would get by itself. Two models that differ in one wire's thickness get two harnesses.
- Each supply feeds every load by itself, and states no limit. A small charger on the battery's signal is wired as if it fed the motor, so give it a signal of its own.
- Harnesses are numbered by the first model that needs each, so an edit to the design can renumber them, and their wires, splices and fuses too.
- A `closed` test goes from a signal's first pin to each of its others. An `open` test goes from that pin to all the other signals' pins.
- Lengths are whole millimeters, and currents and areas have at most three decimals. No number may be above 1,000,000, and none is rounded.
- Nothing may be stated twice: a name, a gauge's area, a rating, a slack, an in-line fuse's signal, point and direction, or an item's draw, supply or fuse on a pin.
- Two names of one kind may not differ only in invisible characters, or in variants of one character, such as `1` and `１`. U+2010 to U+2015, U+2212 and their variants count as `-`. A name is still used and printed just as it was declared.
- A pin's name can't have a dot, and no name can have a control character.
- The CSV files are UTF-8 with a byte-order mark. A name that a spreadsheet would run as a formula, or change to a number or a date, gets a `'` in front. Wide characters count as narrow ones, as in `１－２`. Dates and times with digits and words are recognized in English and Chinese, as in `MAR12`, `1PM`, `3月5日` and `下午3:00`.
