# Notes

## Open questions
- **Should a signal be refused if it only joins pins that are no use to each other?** Only a pin that's alone is refused. So two brake levers on BRAKE are wired to each other with no warning, even if the controller has no pin on it. Nothing in a design tells a switch from the input that reads it.
- **Do the example's battery and range extender take any current from each other?** example/scooter.txt says `draws 0A` for both, since its sheets had to stay the same. That's right only if something stops one from charging the other.

## Rules that must always hold
1. All the pins on a signal are joined.
2. Different signals are never joined.
3. A wire's length is its path along the frame plus the stated slack, in whole millimeters.
4. A wire is thick enough for everything that it feeds.
5. Models share a harness only when their wires and connectors match, and every model gets a harness.
6. The factory never gets sheets for a design with a mistake in it, or only a part of the sheets.
7. A model's harness has every pin of its equipment, and is sized for every draw and supply.
8. No wire is doubled or lies on a loop, and a pin takes one wire at most.
9. Every pin that has a signal has a wire, unless it's marked optional and is alone on that signal.
10. No two items' supplies are joined unless the design says what each may take from the others.
11. A design is refused only if it breaks the rules for writing one in README.md, or for a reason below.

## Other rules
- A model is refused if a pin draws current that nothing supplies, if no gauge can carry a load, if a wire would be 0 mm long, or if two items of its equipment need the same connector. So is one with no equipment or with an item twice, and so is an item that names no pin, even if no model has it. Only a design's first mistake is reported.
- A model is refused if a pin is alone on its signal and isn't optional. If one of its pins draws what nothing supplies, optional or not, that's reported instead.
- An optional pin that's alone gets no wire. It's charted as empty, and isn't tested. Its connector stays in the harness even if all its cavities are empty.
- A connector with no pins, or only spares, is always refused, since no equipment can name it.
- Connectors match by name, so two with different names are different even if they have the same point, housing and pins. Names are compared exactly, including their case.
- Current alone decides a thickness, so the table's ratings have to allow for voltage drop, heat in a bundle, fuses and contacts.
- No model takes thicker wire than it would get by itself. Two models that differ in one wire's thickness get two harnesses.
- Each supply feeds every load by itself, and states no limit. A small charger on the battery's signal is wired as if it fed the motor, so give it a signal of its own.
- Harnesses are numbered by the first model that needs each, so an edit to the design can renumber them, and their wires and splices too.
- A `closed` test goes from a signal's first pin to each of its others. An `open` test goes from that pin to all the other signals' pins.
- Lengths are whole millimeters, and currents and areas have at most three decimals. No number may be above 1,000,000, and none is rounded.
- Nothing may be stated twice: a name, a gauge's area, a slack, or an item's draw or supply on a pin. Lines end in LF or CR LF.
- A file that's cut short is read as it stands.
- Two names of one kind may not differ only in invisible characters, or in variants of one character, such as `1` and `１`. A name still has to be used just as it was declared.
- A pin's name can't have a dot, and no name can have a control character.
- The CSV files are UTF-8 with a byte-order mark. A name that a spreadsheet would run as a formula, or change to a number or a date, gets a `'` in front. Wide characters count as narrow ones, as in `１－２`. Dates and times with digits and words are recognized in English and Chinese, as in `MAR12`, `1PM`, `3月5日` and `下午3:00`.
