# Reviews

## 2027-01-07, at 2cfc431
**No bug found.**

### What was tried
- 20,000 random designs with fuses, sizes, several supplies, 0 mm paths and unordered tables, against a model written for this review from README.md and NOTES.md. The same 8,185 were refused. In the rest, the groups of models, the splices, the fuses' ratings, and every wire's ends, length, size, load and fuse current agreed, and the pin charts agreed with the cutting lists.
- Odd and malformed sizes, a load at a fuse's exact limit and 1 mA above it, and 73 part numbers that look like numbers, dates, formulas or keywords.
- CR LF, UTF-16, GBK, a byte-order mark in the middle of a file, the same file twice, a link, a pipe, and the program's own output as its input.
- `--out` to a folder that exists, through links, twice at once, and killed while saving. The folder was whole or absent. An interrupted run leaves a hidden partial folder beside it, which the next run to that name removes.
- 65,536 models took 3 s, 32,768 different harnesses took 11 s and 2 GB, and 5,000 signals on 10,000 points took 1 s.

### For the owner to decide
README.md or NOTES.md allows each of these, but each could give the factory a bad harness. All end with exit code 0 and no warning. The worst is first.

1. **A path's size is overridden without a mark.** In example/fused.txt, add `size 0.5mm2` to the folding path and remove the `fuse` line. The display's 0.3 A wire, W3, goes through the fold as 4mm2, because of the battery's 30 A fuse. The ticket says that every wire on that path is cut from the flex-tested size. Should this be refused, or marked? It's the open question in NOTES.md.
2. **A ground wire isn't protected.** In example/fused.txt as it is, W7 is 0.2mm2, rated for 1 A, and joins the battery's negative pole. If it chafes against a BAT+ wire before F1, only the 30 A fuse limits it. Should the sheets point such wires out?
3. **A file that's cut short can lose equipment.** Without the last 12 bytes of example/small.txt, Tour has no tail light, and shares H1 with City and Retro. Should a last line with no line ending be refused?
4. **A load isn't followed through equipment.** In example/scooter.txt, change the 350 W controller's `draws 14A` to `draws 0.1A`. In H3 the battery's wires are then 0.2mm2, though that controller supplies a 2.5 A lamp. Should an item that supplies more than it draws be pointed out? A step-down converter may rightly do so.
5. **Two inputs can be wired only to each other.** In example/scooter.txt, make the controller's BRAKE pin a spare and add a second lever. The two levers get one wire between them, and none to the controller. Should a signal be refused if none of its pins supplies it, unless it's marked?
6. **A model with no battery can be accepted.** In example/fused.txt, give the controller `supplies CTRL.1 CTRL.2` and `fused 30A CTRL.1`, and take the battery out of `standard`, with Basic removed. City gets a harness with no battery connector. Should a supply be able to say that it only regenerates?
