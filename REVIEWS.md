# Reviews
Both bugs below have since been fixed. Of the questions, only the two on accuracy are still open.

## 2027-01-07, after width limits (4146dac)
One minor bug, in noticing saves. None was found in the references, the widths or the limits.

### Bug: a stackup that's saved through another hard link keeps its old tables, with no warning
With the watcher running on the folder `d`:

    cp example/board.stackup d/a.stackup
    ln d/a.stackup d/b.stackup    # as `cp -al` does for a new revision
    sleep 1
    sed 's/^plane GND1/& split=rf/; s/^signal TOP/& max_width_um=120/' example/board.stackup > d/a.stackup

- **Right:** b.stackup now has the split and the limit too, so its TOP row should be `TOP,120,120.12,at_maximum,…,PWR,635,4.247`, as a's is. Rules 1, 4 and 10 in NOTES.md call for that, and only symbolic links are excepted there. Those at least get an error.
- **Seen:** 20 s later, b.widths.csv still has `TOP,153,50.03,ok,…,GND1,100,4.1`, which names a split plane and is over the limit. The log says nothing more of b.stackup. A restart then solves five of its rows. A save through a link outside the folder is missed too.

### For the owner to decide
1. **A held row's impedance can be further off than README.md's "about 5%" for FR-4.** That was measured at 28 to 75 ohms, and a held row can be far above those. Take 35 um copper, 1500 um over its plane and under a 100 um cover, all of `er` 4.4, with a limit of 100 um. The row and its warning say 148.12 ohms, where test/field_solver.py finds 138.5, so it's 7% high. The ticket's own 92.68 is about 3% high. Should the survey cover held rows?
2. **An old table that's put back stays until the stackup's next save,** as NOTES.md says. Give TOP `max_width_um=100`, and then restore the earlier width table, as `git restore` would. It says 153 um and `ok`, and the log is silent.
3. **A width that's edited by hand keeps the old impedance and `ok`,** as NOTES.md says. Change TOP's 153 to 290 and save the stackup: the row says 290 um and 50.03 ohms, with no warning.
4. **Raising the minimum past a limit leaves widths that can't be made** (question 1 in NOTES.md). With TOP held at 100 um, `min_width_um=150` logs the mistake, and both tables stay as they were, with TOP at 100 and BOTTOM at 146.

### Tried
- The ticket's edits, about 25 spellings of a limit, odd names, and stackups that are empty, doubled, UTF-16, or have other line endings.
- 6,000 random edits to 150 boards, half of them with extreme numbers, against a separately written model. That checked 63,000 rows for their references, spacings, limits, whether they were kept, and the log's counts. Each was also compared with the same board, solved afresh with no limits.
- 32 boards against the field solver, with held rows, heavy copper, flex, ceramic and air gaps. The worst was 7% off.
- Folders that were nested, swapped, moved out and back, or made and removed 1,500 times. Odd file names, links, read-only tables, tables that were cut short, a git checkout and a merge conflict.
- 80 kills around a refresh, three watchers on nested folders, and a refused write with its retry.
- 3,000 boards in 20,000 folders (6 s), and one board of 200,000 rows (5 s).
- Not tried: unreadable folders, since the review ran as root, a disk that's really full, and network file systems.

## 2027-01-07, second review of the same code (2baaf62)
This looked where the review above didn't: permissions, failing system calls, long runs and the formulas' symmetry. It found one more minor bug in noticing saves. The bug and the questions above are still open.

### Bug: a folder that's made or renamed while its parent is closed isn't watched once the parent opens again
This takes someone with more rights than the watcher, such as a colleague in a shared folder, or `sudo`. It was seen as root, with the watcher started by `setpriv --bounding-set=-dac_override,-dac_read_search`, so that file modes applied to it. With the example at `d/team/rev1/a.stackup`, and the watcher running on `d`:

    chmod 0 d/team
    mv d/team/rev1 d/team/rev2; sleep 1
    chmod 755 d/team; sleep 1
    sed -i 's/^plane GND1/& split=rf/' d/team/rev2/a.stackup

- **Right:** everything can be read and written at the time of the save, so TOP's row should be `TOP,1179,50,ok,…,PWR,635,4.247`. Rules 1 and 4 in NOTES.md call for that. A folder that was itself closed does catch up once it's opened.
- **Seen:** 40 s later, the row is still `TOP,153,50.03,ok,…,GND1,100,4.1`, which names a split plane. The log warned "can't look in a folder" at the `mv`, but says nothing of the save. A restart then solves four rows. A board in a folder that was made meanwhile gets no tables, even when it's saved again, until that folder's own mode is set.

### For the owner to decide
1. **Should a pair get the same width on two layers that mirror each other?** It doesn't when both its planes are equally far away and the two sides differ in `er`. Take 18 um copper, a 90 ohm pair with a 100 um gap, and 508 um to each plane, of `er` 2.2 on one side and 4.4 on the other. It's 220 um with the 2.2 above, and 238 um with it below, while a single trace is 573 um both ways. Making the upper sheet 508.001 um also takes the 220 to 238. With FR-4 alone the difference was 2 um at most. It isn't counted as a bug, since the field solver finds 91.8 and 86.9 ohms, which is within README.md's accuracy.
2. **A folder that can't be listed for a moment at the start isn't tried again.** With one injected I/O error, the log warned once, and a stackup that had been edited while the watcher was stopped still had its old tables 18 s later. A failed read of the stackup itself is retried after 15 s. Should a listing be too?
3. **Running out of inotify watches is reported as "too many files are open".** The exit with 1 is as NOTES.md says, but those words point to `ulimit -n`, and the limit to raise is `fs.inotify.max_user_watches`. This was injected too.
4. **High targets are further off than "about 5%", even in an `ok` row.** This adds to question 1 of the review above. Take a 150 ohm trace of 35 um copper under a 20 um mask (`er` 3.5), over sheets of 200 um (4.4), 508 um (3.9) and 75 um (4.2). The row says 58 um and 150.13 ohms, where the field solver finds 138.2, so it's 8.6% high. README.md only measured up to 75 ohms.

### Tried
- Folders that can't be read, entered or written, read-only tables and an unreadable stackup, each opened again afterward.
- 62 failures injected by strace into reads, writes, syncs, renames, locks, listings and watches, including a full disk. No table was damaged, and every failed read or save of a file was made good by the retry.
- 27,000 random folder operations (nested moves, swaps, removals, and moves into and out of `.git`), half of the batches with the watcher paused. Every table caught up, and later saves were noticed.
- 60,000 folders moved in, renamed and removed (a few seconds each), a slow disk, and folders 1,500 deep. A board whose path is 6,000 bytes long is silently missed until a restart, but no real project has one.
- 45 odd file names, 13 odd command lines, and a log that's blocked, full, closed or inside the folder. A blocked log holds the watcher up, and loses no line.
- 10,000 boards through one run: memory stayed near 3 MB, and no descriptor or watch leaked.
- 24,000 rows at the corners of the allowed numbers, with no panic.
- 350 boards against the field solver. Pairs held at a limit were within 5%, and sheets of 25 to 60 um within 3%. The worst was 8.9%, for a pair held at the minimum at over 200 ohms.
- Not tried: real second accounts, a disk that's really full, and network file systems. As the issue asked, README.md's list of what's proved wasn't checked again.
