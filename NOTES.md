# Notes

## Open questions
1. **Should the program outlive an I/O error in setting up the watch?** Setting it up lists every folder too, at the start and again when an unwatched folder becomes readable. An I/O error there ends the program with 1, as "the folder can't be watched", and so can closing the design folder itself. Only a listing that gets the warning "can't look in a folder" is tried again.

## Rules that must always hold
"A row" is one of either table. Its region is its layer's in the width table, and its own in the class table.

1. A row's reference on each side is the nearest plane there that isn't split in its region, or none if there's no such plane.
2. If my edit leaves a row's references and dielectrics alone, it stays the same, byte for byte. The only exceptions are under "When a row is solved again".
3. Every width in a table is a whole number of micrometers, and none is below the fabricator's minimum.
4. Once I've saved a stackup, every signal layer has one row in the width table, and every layer, class and region that its classes list has one in the class table. No row is left over from a different geometry.
5. Whenever a row is solved again, the log names what changed.
6. A mistake in a stackup, a half-written file or a crash never damages either table.
7. A row says `no_reference` exactly when it has no unbroken plane on either side.
8. A single-trace class gets just the width, impedance and status that its layer would get with that target and region. Valid classes never change the width table.
9. A pair is never solved wider than a single trace of half its target in the same place, and a wider gap never makes it narrower.
10. No row is wider than its layer's `max_width_um`.
11. A newly solved row says `at_maximum` only if, without the limit, it would be wider or `too_wide`. Any other is just what it would be without the limit.
12. While the watcher runs, a changed stackup that it can read has its tables up to date within 20 seconds, if it has no mistake and they can be written.
13. Listing a board's layers from the bottom up changes no newly solved row's width, impedance or status.

## When a row is solved again
- A row is known by its layer, and in the class table also by its class and region. Reordering only moves rows, and a row that nothing needs is dropped.
- It's solved again if its target, its copper or its gap changes. Gaining or losing a gap is a change.
- It's solved again if the fabricator's minimum rises past its width, or if it was held at a minimum that has since dropped. Every other row is kept when the minimum changes.
- It's solved again if it's wider than its layer's limit, if it's `too_wide` and its layer has a limit, or if it's `at_maximum` and its width is no longer the limit. Every other row is kept when the limit changes. The log gives the present limit, rounded down, or says that there's none, and the old width if there was one.
- The dielectric on a side with no reference counts as a spacing, so a change to that cover solves the row again.
- A line whose status contradicts its own planes counts as damaged, and is solved again. So you can't type in a width where there's no plane.
- Otherwise a kept row isn't checked against the formulas. A width, an impedance or a status that's edited by hand is believed, so an `at_minimum` row is only kept while its width is the minimum, and an `at_maximum` row while it's the limit.
- A change to a table starts no refresh, and nor does its removal, so a table that's put back stays until its stackup's next save. If another file had the table's name, removing it doesn't bring the table until then either. To have a row solved again, delete it and save the stackup.

## Other rules
- The spacing to a plane includes the copper of the signal layers and split planes on the way. A cover counts only its dielectric.
- Several sheets on one side count as one, with their series permittivity rounded to three places, and a tie rounded up. An edit that leaves that and the spacing the same keeps the row. That goes for a pair too, whose row has no columns for the sheets next to it.
- Layers, planes, classes and regions are known by name. A renamed layer or class gets new rows, and a renamed plane is a changed reference.
- A name is one word, with no comma, `"`, `=` or `#`, and doesn't begin with `+`, `-` or `@`. Case matters, and no two copper layers share a name. Nor do two classes, but a class may share its name with a layer or a region.
- Lengths are above 0 and at most a meter, targets are above 0 and at most 10,000 ohms, and `er` is from 1 to 10,000. A fractional minimum is rounded up, and a fractional limit down. `min_gap_um` isn't rounded, and a gap may equal it.
- A limit below the minimum, once both are rounded, is a mistake on its `signal` line, even if it's the minimum that was raised or the layer has no reference. So a limit of 88.95 is refused with a minimum of 88.9, and one below 1 always is.
- A class's unknown layer or narrow gap, or a limit below the minimum, is only reported once the rest of the file is whole and has no mistake.
- A row whose status isn't `ok` gets a warning at every save.
- All the files are UTF-8, though a stackup's comments may hold other bytes, such as a Latin-1 µ.
- A line of a table that isn't a row, or isn't UTF-8, is dropped, and the log says so unless it's blank. Of two rows that are known by the same names, the first counts.
- A kept row keeps its own line ending, and a new one takes the header's. A byte-order mark stays. A last row with no ending only gets one when another row comes after it.
- A file that has a table's name but not its header is never overwritten, unless it's empty.
- Trouble with one table is logged as an error, and doesn't stop the other. A save ends with one "the table is up to date" line only if both are, and its counts cover both.
- A stackup with no classes gets no class table, and one from before is cut to its header. Any other file of that name is then passed over silently, even an empty one, a link or a folder. But one that can't be read is logged as an error and tried again, since it may be an old table whose rows should go.
- Removing or renaming a stackup leaves its old tables where they are.
- Files whose names begin with a dot, and everything in `.git`, are ignored. Symbolic links in the folder aren't followed, and a stackup or a table that is one is logged as an error.
- A table is refreshed about 0.1 s after a save, and is only written if it differs. If the disk refuses, it's tried again every 15 s.
- A save that Linux doesn't report, as through another hard link, is found by a sweep of the whole folder every 15 s, and so is one whose report was lost. A stackup counts as saved if it's another file, or its time or its contents differ. Making a link to it doesn't count.
- A folder that can't be listed at the start, or when it arrives, gets one warning. It's tried again every 15 s, and whenever a folder's mode changes, and is watched as usual once it can be listed. A folder that's closed while it's already watched gets no warning.
- While nothing changes, the log gains no lines, apart from an error at each retry of a refused read or write.
- The program exits with 1 if the folder can't be watched, or is moved or removed, and with 2 for a wrong command line. The folder counts as moved once its path leads elsewhere, as when a folder above it is renamed or a link on the way is repointed. That's noticed within a second.
- If a system limit stops the watch, the message names `fs.inotify.max_user_watches` and each other limit that it could be, since the program can't tell which it was.
