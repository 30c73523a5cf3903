# Notes

## Open questions
1. **Should a pair's row record the sheets next to it?** With FR-4, pairs are about as accurate as single traces. Where one side has sheets of very different `er`, they can be about 20% off, against 10% for a single trace. The ticket's columns hold one `er` for a side, and two boards with the same row can differ by 15% (README.md has them), so no formula of those columns is right for both. More columns would mend that, but then reordering sheets would solve a pair again where a layer's row is kept. The header and the rule on keeping rows were put first.
2. **Is a file that can't be read "any other file"?** For a board with no classes, an unreadable `NAME.classes.csv` is logged as an error and tried again, since it may be an old table whose rows should go.
3. **May a class share its name with a layer or a region?** "A class name that's already used" is taken to mean one that another class has. A class `ddr` that runs in a region `ddr` is natural, and the table has a column for each.

## Rules that must always hold
"A row" is one of either table. Its region is its layer's in the width table, and its own in the class table.

1. A row's reference on each side is the nearest plane there that isn't split in its region, or none if there's no such plane.
2. If my edit leaves a row's references and dielectrics alone, it stays the same, byte for byte. The only exceptions are under "When a row is solved again".
3. Every width in a table is a whole number of micrometers, and none is below the fabricator's minimum.
4. Once I've saved a stackup, every signal layer has one row in the width table, and every layer, class and region that its classes list has one in the class table. No row is left over from a different geometry.
5. Whenever a row is solved again, the log names what changed.
6. A mistake in a stackup, a half-written file or a crash never damages either table.
7. A row says `no_reference` exactly when it has no unbroken plane on either side.
8. A single-trace class gets just the width, impedance and status that its layer would get with that target and region. Valid classes never change the width table.
9. A pair is never solved wider than a single trace of half its target in the same place, and a wider gap never makes it narrower.

## When a row is solved again
- A row is known by its layer, and in the class table also by its class and region. Reordering only moves rows, and a row that nothing needs is dropped.
- It's solved again if its target, its copper or its gap changes. Gaining or losing a gap is a change.
- It's solved again if the fabricator's minimum rises past its width, or if it was held at a minimum that has since dropped. Every other row is kept when the minimum changes.
- The dielectric on a side with no reference counts as a spacing, so a change to that cover solves the row again.
- A line whose status contradicts its own planes counts as damaged, and is solved again. So you can't type in a width where there's no plane.
- Otherwise a kept row isn't checked against the formulas. A width, an impedance or a status that's edited by hand is believed, so an `at_minimum` row is only kept while its width is the minimum.
- A change to a table starts no refresh, and nor does its removal. To have a row solved again, delete it and save the stackup.

## Other rules
- The spacing to a plane includes the copper of the signal layers and split planes on the way. A cover counts only its dielectric.
- Several sheets on one side count as one, with their series permittivity rounded to three places, and a tie rounded up. An edit that leaves that and the spacing the same keeps the row.
- Layers, planes, classes and regions are known by name. A renamed layer or class gets new rows, and a renamed plane is a changed reference.
- A name is one word, with no comma, `"`, `=` or `#`, and doesn't begin with `+`, `-` or `@`. Case matters, and no two copper layers share a name. Nor do two classes.
- Lengths are above 0 and at most a meter, targets are above 0 and at most 10,000 ohms, and `er` is from 1 to 10,000. A fractional minimum is rounded up. `min_gap_um` isn't, and a gap may equal it.
- A class's unknown layer or narrow gap is only reported once the rest of the file is whole and has no mistake.
- A row whose status isn't `ok` gets a warning at every save.
- All the files are UTF-8, though a stackup's comments may hold other bytes, such as a Latin-1 µ.
- A line of a table that isn't a row, or isn't UTF-8, is dropped, and the log says so unless it's blank. Of two rows that are known by the same names, the first counts.
- A kept row keeps its own line ending, and a new one takes the header's. A byte-order mark stays. A last row with no ending only gets one when another row comes after it.
- A file that has a table's name but not its header is never overwritten, unless it's empty.
- Trouble with one table is logged as an error, and doesn't stop the other. A save ends with one "the table is up to date" line only if both are, and its counts cover both.
- A stackup with no classes gets no class table, and one from before is cut to its header. Any other file of that name is then passed over silently, even an empty one, a link or a folder.
- Removing or renaming a stackup leaves its old tables where they are.
- Files whose names begin with a dot, and everything in `.git`, are ignored. Symbolic links in the folder aren't followed, and a stackup or a table that is one is logged as an error.
- A table is refreshed about 0.1 s after a save, and is only written if it differs. If the disk refuses, it's tried again every 15 s.
- The program exits with 1 if the folder can't be watched, or is moved or removed, and with 2 for a wrong command line. The folder counts as moved once its path leads elsewhere, as when a folder above it is renamed or a link on the way is repointed. That's noticed within a second.
