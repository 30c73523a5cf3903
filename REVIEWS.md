# Reviews

## 2027-01-07, after width limits (4146dac)
One minor bug, in noticing saves. None was found in the references, the widths or the limits.

### Bug: a stackup that's saved through another hard link keeps its old tables, with no warning
With the watcher running on the folder `d`:

    cp example/board.stackup d/a.stackup
    ln d/a.stackup d/b.stackup    # as `cp -al` does for a new revision
    sleep 1
    sed 's/^plane GND1/& split=rf/; s/^signal TOP/& max_width_um=120/' example/board.stackup > d/a.stackup

- **Right:** b.stackup now has the split and the limit too, so its TOP row should be `TOP,120,120.12,at_maximum,…,PWR,635,4.247`, as a's is. Rules 1, 4 and 10 in NOTES.md call for that, and only symbolic links are excepted there. Those at least get an error.
- **Seen:** 20 s later, b.widths.csv still has `TOP,153,50.03,ok,…,GND1,100,4.1`, which names a split plane and is over the limit. The log says nothing more of b.stackup. A restart then solves five of its rows. A save through a link outside the folder is missed too.

### For the owner to decide
1. **A held row's impedance can be further off than README.md's "about 5%" for FR-4.** That was measured at 28 to 75 ohms, and a held row can be far above those. Take 35 um copper, 1500 um over its plane and under a 100 um cover, all of `er` 4.4, with a limit of 100 um. The row and its warning say 148.12 ohms, where test/field_solver.py finds 138.5, so it's 7% high. The ticket's own 92.68 is about 3% high. Should the survey cover held rows?
2. **An old table that's put back stays until the stackup's next save,** as NOTES.md says. Give TOP `max_width_um=100`, and then restore the earlier width table, as `git restore` would. It says 153 um and `ok`, and the log is silent.
3. **A width that's edited by hand keeps the old impedance and `ok`,** as NOTES.md says. Change TOP's 153 to 290 and save the stackup: the row says 290 um and 50.03 ohms, with no warning.
4. **Raising the minimum past a limit leaves widths that can't be made** (question 1 in NOTES.md). With TOP held at 100 um, `min_width_um=150` logs the mistake, and both tables stay as they were, with TOP at 100 and BOTTOM at 146.

### Tried
- The ticket's edits, about 25 spellings of a limit, odd names, and stackups that are empty, doubled, UTF-16, or have other line endings.
- 6,000 random edits to 150 boards, half of them with extreme numbers, against a separately written model. That checked 63,000 rows for their references, spacings, limits, whether they were kept, and the log's counts. Each was also compared with the same board, solved afresh with no limits.
- 32 boards against the field solver, with held rows, heavy copper, flex, ceramic and air gaps. The worst was 7% off.
- Folders that were nested, swapped, moved out and back, or made and removed 1,500 times. Odd file names, links, read-only tables, tables that were cut short, a git checkout and a merge conflict.
- 80 kills around a refresh, three watchers on nested folders, and a refused write with its retry.
- 3,000 boards in 20,000 folders (6 s), and one board of 200,000 rows (5 s).
- Not tried: unreadable folders, since the review ran as root, a disk that's really full, and network file systems.
