# Notes

## Rules that must always hold
"A row" is one of either table. Its region is its layer's in the width table, and its own in the class table.

1. A row's reference on each side is the nearest plane there that isn't split in its region, or none if there's no such plane. It says `no_reference` exactly when it has none on either side.
2. Once a stackup is saved, every signal layer has one row in the width table, and every layer, class and region that its classes list has one in the class table. No row is left over from a different geometry.
3. A row stays the same, byte for byte, unless its references, dielectrics, target, copper or gap have changed, or it no longer suits the minimum or its layer's limit, as README.md sets out. Whenever it's solved again, the log names what changed.
4. Every width is a whole number of micrometers, from the fabricator's minimum up to its layer's limit. A newly solved row says `at_maximum` only if, without the limit, it would be wider or `too_wide`. Any other is just what it would be without the limit.
5. A mistake in a stackup, a half-written file or a crash never damages either table.
6. A single-trace class gets just the width, impedance and status that its layer would get with that target and region. Valid classes never change the width table.
7. A pair is never solved wider than a single trace of half its target in the same place, and a wider gap never makes it narrower.
8. Listing a board's layers from the bottom up changes no newly solved row's width, impedance or status.
9. While the watcher runs, a changed stackup that it can read has its tables up to date within 20 seconds, if it has no mistake and they can be written.

## Other rules
These are the ones that neither SPEC.md nor README.md gives.

### The stackup file
- A name is one word, with no comma, `"`, `=` or `#`, and doesn't begin with `+`, `-` or `@`. Case matters, and a class may share its name with a layer or a region.
- Lengths are above 0 and at most a meter, targets are above 0 and at most 10,000 ohms, and `er` is from 1 to 10,000. `min_gap_um` isn't rounded, and a gap may equal it.
- A fractional minimum is rounded up before a limit is compared with it, so a limit of 88.95 is refused with a minimum of 88.9. That mistake is on the `signal` line, even if it's the minimum that was raised or the layer has no reference.
- Only one mistake is logged at a save. A line's own comes first, then a missing `end` or `fabricator` line, then a class's unknown layer or narrow gap, and last a limit below the minimum.
- All the files are UTF-8, though a stackup's comments may hold other bytes, such as a Latin-1 µ.

### Rows
- A row is known by its layer's name, and in the class table also by its class's and region's. So reordering only moves rows, a renamed layer or class gets new ones, and a row that nothing needs is dropped. Of two rows with the same names, the first counts.
- It counts as a change to a row if its plane is renamed, it gains or loses a gap, or the cover changes on a side with no reference. An edit to the sheets doesn't count if it leaves the side's spacing and `er` the same, where an `er` that's halfway between two thousandths is rounded up.
- When a limit is the cause, the log gives the present limit, rounded down, or says that there's none, and gives the old width if there was one.
- A line of a table is dropped if it isn't a row, isn't UTF-8, or has a status that contradicts its own planes, so you can't type in a width where there's no plane. The log says so unless the line is blank.
- A last row with no line ending only gets one when another row comes after it.

### The tables' files
- A table is only written if it differs. Changing or removing one, or another file that has its name, starts no refresh, so a table that's put back stays until its stackup's next save.
- Trouble with one table is logged as an error, and doesn't stop the other. A save ends with one "the table is up to date" line only if both are, and its counts cover both.
- When a stackup has no classes, a class table from before is cut to its header. Any other file of that name is passed over silently, even an empty one, a link or a folder. But one that can't be read is an error, since it may be an old table whose rows should go.
- Removing or renaming a stackup leaves its old tables where they are.

### Watching
- Files whose names begin with a dot, and everything in `.git`, are ignored. Symbolic links in the folder aren't followed, and a stackup or a table that is one is logged as an error.
- A sweep counts a stackup as saved if it's another file, or its time or its contents differ. Making a link to it doesn't count. When Linux has lost events, a sweep begins at once, and refreshes only the stackups that changed.
- What the disk refuses is tried again every 15 s. A refused read or write is logged as an error each time, and those are the only lines that the log gains while nothing changes. A folder that can't be listed at the start, or when it arrives, gets one warning, and is also tried whenever a folder's mode changes. One that's closed while it's already watched gets no warning.
- The program exits with 1 if the design folder can't be watched, which includes an I/O error in setting up the watch, at the start or later. It does the same if that folder is closed, moved or removed. The folder counts as moved once its path leads elsewhere, as when a folder above it is renamed or a link on the way is repointed, and that's noticed within a second. A wrong command line exits with 2.
- If a system limit stops the watch, the message names each limit that it could be, since the program can't tell which it was.
