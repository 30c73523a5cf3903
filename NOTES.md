# Notes

## Open questions
1. **What if a layer's own target impedance or copper thickness changes?** Read strictly, SPEC.md keeps its row, since its references and spacings are the same. But the table would then give a width for a trace that's no longer on the board, and it could go to the fabricator. So that layer is solved again, and the log says why.
2. **What if the fabricator's minimum changes?** Keeping a row and keeping to the minimum can't both hold once the minimum rises past the row's width. The minimum wins, and that row is solved again. So is a row that was held at the old minimum, when a lower one lets it get nearer to its target. Every other row is kept.
3. **Is the dielectric on a side with no reference one of a layer's "spacings"?** It's taken to be. Solder mask or laminate over a trace lowers its impedance by up to a fifth, so a change to that cover solves the layer again.
4. **What if a row's status contradicts its own planes?** A hand edit or a merge can leave `no_reference` beside a plane, or a width where there's no plane. Keeping that would make the log's warnings false, so such a line counts as damaged and not as a row, and its layer is solved again. So you can't type in a width for a layer that has no plane.
5. **Should a kept row be checked against the formulas?** It isn't, since SPEC.md keeps it byte for byte. So a slip that turns 211 um into 2110 stays, beside `49.98,ok`, and the log says that the table is up to date. The alternative is to keep the row and warn at each save, which would also warn of every width that's typed in on purpose.
6. **Should a change to the table start a refresh too?** SPEC.md only names a stackup's save. So `git checkout` of an old table leaves its old widths, with nothing logged, until the next save or start. The alternative is to watch tables too, which would rewrite one while you're editing or merging it.

## Rules that must always hold
1. A layer's reference on each side is the nearest plane there that isn't split in the layer's region, or none if there's no such plane.
2. If my edit leaves a layer's references and dielectrics alone, its row stays the same, byte for byte. Questions 1, 2 and 4 are the only exceptions.
3. Every width in the table is a whole number of micrometers, and none is below the fabricator's minimum.
4. Once I've saved a stackup, every signal layer has one row, and no row is left over from a different geometry.
5. Whenever a layer is solved again, the log names what changed.
6. A mistake in a stackup, a half-written file or a crash never damages the table.
7. A row says `no_reference` exactly when its layer has no unbroken plane on either side.

## Other rules
- The spacing to a plane includes the copper of the signal layers and split planes on the way. A cover counts only its dielectric.
- Several sheets on one side count as one, with their series permittivity rounded to three places, and a tie rounded up. An edit that leaves that and the spacing the same keeps the row.
- Layers and planes are known by name. A renamed layer gets a new row, and a renamed plane is a changed reference.
- A name is one word, with no comma, `"`, `=` or `#`, and doesn't begin with `+`, `-` or `@`. Case matters, and no two copper layers share a name.
- Lengths are above 0 and at most a meter, targets are above 0 and at most 10,000 ohms, and `er` is from 1 to 10,000. A fractional minimum is rounded up.
- A layer whose status isn't `ok` gets a warning at every save.
- A width, an impedance or a status that's edited by hand is believed, apart from question 4, and is kept like any other row's. So an `at_minimum` row is only kept while its width is the minimum. To have a row solved again, delete it and save the stackup. Changing or removing a table does nothing until then.
- Both files are UTF-8, though a stackup's comments may hold other bytes, such as a Latin-1 µ.
- A line of the table that isn't a row, or isn't UTF-8, is dropped, and the log says so unless it's blank. Of two rows for one layer, the first counts.
- A kept row keeps its own line ending, and a new one takes the header's. A byte-order mark stays. A last row with no ending only gets one when another row comes after it.
- A file that has the table's name but not its header is never overwritten, unless it's empty.
- Removing or renaming a stackup leaves its old table where it is.
- Files whose names begin with a dot, and everything in `.git`, are ignored. Symbolic links in the folder aren't followed, and a stackup or a table that is one is logged as an error.
- A table is refreshed about 0.1 s after a save, and is only written if it differs. If the disk refuses, it's tried again every 15 s.
- The program exits with 1 if the folder can't be watched, or is moved or removed, and with 2 for a wrong command line. The folder counts as moved once its path leads elsewhere, as when a folder above it is renamed or a link on the way is repointed. That's noticed within a second.
