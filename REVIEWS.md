# Reviews

## 2027-01-07, at 2cfc431
**No bug found.**

### What was tried
- 20,000 random designs with fuses, sizes, several supplies, 0 mm paths and unordered tables, against a model written for this review from README.md and NOTES.md. The same 8,185 were refused. In the rest, the groups of models, the splices, the fuses' ratings, and every wire's ends, length, size, load and fuse current agreed, and the pin charts agreed with the cutting lists.
- Odd and malformed sizes, a load at a fuse's exact limit and 1 mA above it, and 73 part numbers that look like numbers, dates, formulas or keywords.
- CR LF, UTF-16, GBK, a byte-order mark in the middle of a file, the same file twice, a link, a pipe, and the program's own output as its input.
- `--out` to a folder that exists, through links, twice at once, and killed while saving. The folder was whole or absent. An interrupted run leaves a hidden partial folder beside it, which the next run to that name removes.
- 65,536 models took 3 s, 32,768 different harnesses took 11 s and 2 GB, and 5,000 signals on 10,000 points took 1 s.

### For the owner to decide
README.md or NOTES.md allows each of these, but each could give the factory a bad harness. All end with exit code 0 and no warning. The worst is first.

1. **A path's size is overridden without a mark.** In example/fused.txt, add `size 0.5mm2` to the folding path and remove the `fuse` line. The display's 0.3 A wire, W3, goes through the fold as 4mm2, because of the battery's 30 A fuse. The ticket says that every wire on that path is cut from the flex-tested size. Should this be refused, or marked? It's the open question in NOTES.md.
2. **A ground wire isn't protected.** In example/fused.txt as it is, W7 is 0.2mm2, rated for 1 A, and joins the battery's negative pole. If it chafes against a BAT+ wire before F1, only the 30 A fuse limits it. Should the sheets point such wires out?
3. **A file that's cut short can lose equipment.** Without the last 12 bytes of example/small.txt, Tour has no tail light, and shares H1 with City and Retro. Should a last line with no line ending be refused?
4. **A load isn't followed through equipment.** In example/scooter.txt, change the 350 W controller's `draws 14A` to `draws 0.1A`. In H3 the battery's wires are then 0.2mm2, though that controller supplies a 2.5 A lamp. Should an item that supplies more than it draws be pointed out? A step-down converter may rightly do so.
5. **Two inputs can be wired only to each other.** In example/scooter.txt, make the controller's BRAKE pin a spare and add a second lever. The two levers get one wire between them, and none to the controller. Should a signal be refused if none of its pins supplies it, unless it's marked?
6. **A model with no battery can be accepted.** In example/fused.txt, give the controller `supplies CTRL.1 CTRL.2` and `fused 30A CTRL.1`, and take the battery out of `standard`, with Basic removed. City gets a harness with no battery connector. Should a supply be able to say that it only regenerates?

## 2027-01-07, at 37f15fb
**One minor bug,** in refusing names. No wire, fuse or grouping was wrong. This review looked where the one above didn't.

### Bug: two names that look the same are both accepted
    printf 'model S-1 led\nmodel S\342\200\2211 halogen tail-light\n' > more.txt
    tmp/main example/small.txt more.txt

The second name has a non-breaking hyphen, U+2011, as one that's pasted from a catalog may.

- **Right answer:** a refusal with exit code 1, as for the wide hyphen U+FF0D. NOTES.md says that two names "may not differ only in invisible characters, or in variants of one character".
- **What it did:** exit code 0, with `S-1` listed under both H1 and H2, so the factory can't tell which harness that model takes.

The hyphen U+2010 does the same. So does a second `City` that ends in U+2800, which prints as a blank. The minus sign U+2212, the en dash U+2013 and a Cyrillic `С` for `C` are accepted too, though it's less clear that the rule covers those.

### What was tried
- 3,000 random designs, each written a second way: from another root, with paths split and unused ones added, in a shuffled order, and in four files. The groups, wires, splices, fuses and pin charts were the same, apart from their numbering and direction. Every CSV row agreed with its printed row.
- The continuity tests of 1,819 of those harnesses, on simulated faults. They caught every broken wire, every wire in an empty cavity, and every swap or short between two signals' wired pins.
- 30,000 copies of the examples with lines or words dropped, moved or replaced, some by numbers beyond 64 bits. None panicked, and each refusal had one line and no sheets.
- About 40 command lines and `--out` paths, umasks, limits on file size and open files, and 636 runs with one failed system call each. The folder was whole or absent, and was whole whenever the exit code was 0. It's also whole, with exit code 3, if only the last sync or printing the summary fails.
- A connector with 20,000 pins, 20,000 gauges, 50,000 items of equipment, a 1 MB name, and 16,389 saved files. Each took about a second or less.

### For the owner to decide
All of these end with exit code 0 and no warning. The worst is first.

1. **A return current isn't compared with its feed.** In example/fused.txt, let the controller draw 25A on CTRL.1 and 0A on CTRL.2. Its return, W5 and W6, is then 0.2mm2, rated for 1 A. Likewise, in example/small.txt, a tail light with both pins on 12V is accepted. Should an item that draws current and has no matching return be pointed out?
2. **A `model` line with no name loses its first item.** In example/small.txt, delete the word `Tour`. The result is a model called `halogen`, whose harness has no headlight. Should a model be refused if it has the name of an item of equipment?
3. **A fuse that's fitted in no model passes unnoticed.** Add `slack fuse 20mm`, `rating 5A carries 4A`, `path deck bay 100mm` and `fuse 12V at deck toward bay` to example/small.txt. No harness has a fuse. With `toward neck`, the design is refused for its unfused battery. The owner has said that an unfitted fuse doesn't count, but should one that no model fits be taken for a slip?
4. **`Fuse A` can show a fuse that a model lacks.** In example/fused.txt, add a second battery with no `fused` line, and make a Basic model with each. They share a harness whose `Fuse A` is 30. Should the sheet name the model that has none?
5. **The continuity tests can't see two wires of one signal swapped.** In example/fused.txt, give CTRL a third pin on BAT- that draws 0A. With its 0.2mm2 wire and pin 2's 4mm2 wire in each other's cavities, every test passes, and the thin one carries 25 A. Should the sheets ask for a check by eye there?
6. **A CSV mark can land inside a name.** `housing XT30,-F` is saved as `XT30,'-F`, in case a spreadsheet splits the cell at the comma. README.md mentions only a `'` in front. Is the changed part number acceptable?
