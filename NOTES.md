# Notes

## Open questions
- **Is the current all that decides a thickness?** The spec gives currents and a table, so voltage drop, heat in a bundle, fuse sizes and the ratings of contacts aren't considered. The table's ratings have to allow for them.
- **May a model take a harness with thicker wire than it needs?** The spec says that the wires have to match, so it may not. Two models that differ in one wire's thickness get two harnesses.
- **What does a wire feed when a signal has two supplies, such as two batteries?** Either may be flat or unplugged, so each is taken to feed every load by itself.

## Rules that must always hold
1. All the pins on a signal are joined.
2. Different signals are never joined.
3. A wire's length is its path along the frame plus the stated slack, in whole millimeters.
4. A wire is thick enough for everything that it feeds.
5. Models share a harness only when their wires and connectors match, and every model gets a harness.
6. The factory never gets sheets for a design with a mistake in it, or only a part of the sheets.
