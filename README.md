# Stackup Folder Watcher
This is a Linux program for people who design circuit boards. It works out how wide each trace has to be to meet its target impedance, and keeps those widths up to date as you revise the board's stackup, which is its list of copper and dielectric layers.

You leave it running beside your design folder. When you save a `NAME.stackup` anywhere in that folder, it finds the signal layers whose reference planes or dielectrics have changed, and solves new widths for just those. A layer's reference planes are the nearest ones above and below it that aren't split under its region. The widths go in `NAME.widths.csv`, beside the stackup, and the log says why each one changed. If the stackup lists net classes or differential pairs, their widths go in `NAME.classes.csv`.

It's proved that those planes are chosen correctly, and that every width is a whole number of micrometers, between the fabricator's minimum and any limit that you give its layer. It's also proved that a row is kept byte for byte while its inputs are unchanged and it still suits those bounds. The impedance formulas, reading the stackup's numbers and noticing saves are only tested. The widths are [estimates](#how-accurate-the-widths-are), so have the fabricator confirm any that matter. [The last sections](#whats-proved) say exactly what's proved and what isn't.

## Trying it
From the top of this project, build the program, and start it on a copy of the example:

    stet release -o out/stackup-watch
    mkdir demo
    cp example/board.stackup demo/
    out/stackup-watch demo

It logs the board's ten rows on standard error, writes them to two tables in `demo`, and then waits until you press Ctrl-C. The width table, `demo/board.widths.csv`, looks like this:

    layer,width_um,impedance_ohm,status,target_ohm,copper_um,plane_above,spacing_above_um,er_above,plane_below,spacing_below_um,er_below
    TOP,153,50.03,ok,50,35,,20,3.5,GND1,100,4.1
    IN1,248,49.97,ok,50,17.5,GND1,200,4.4,GND2,1017.5,4.338
    BOTTOM,146,55.01,ok,55,35,GND2,100,4.1,,0,1

In another terminal, in the same folder, split the plane under the top layer:

    sed -i 's/^plane GND1/& split=rf/' demo/board.stackup

That changes four rows, and the log names the cause for each:

    info: solved layer="TOP" width_um=1179 because="plane below changed from GND1 to PWR (passing over GND1, split in rf); spacing below to PWR changed from 100 to 635 um; er below to PWR changed from 4.1 to 4.247" file="board.stackup"
    info: solved layer="TOP" class="ddr" region="rf" width_um=1699 because="plane below changed from GND1 to PWR (passing over GND1, split in rf); spacing below to PWR changed from 100 to 635 um; er below to PWR changed from 4.1 to 4.247" file="board.stackup"
    info: solved layer="TOP" class="usb" region="rf" width_um=394 because="plane below changed from GND1 to PWR (passing over GND1, split in rf); spacing below to PWR changed from 100 to 635 um; er below to PWR changed from 4.1 to 4.247" file="board.stackup"
    info: solved layer="IN1" class="ddr" region="rf" width_um=689 because="plane above changed from GND1 to none (passing over GND1, split in rf); spacing above to the surface changed from 200 to 320 um; er above to the surface changed from 4.4 to 4.235" file="board.stackup"
    info: the table is up to date solved=4 kept=6 file="board.stackup"

A trace of 1179 um won't fit between the pads, so say how much room the layer has:

    sed -i 's/^signal TOP/& max_width_um=300/' demo/board.stackup

The layer's three rows that were wider are now held at 300 um. They miss their targets, so each gets a warning at every save:

    info: solved layer="TOP" width_um=300 because="width limit is now 300 um, and the width was 1179 um" file="board.stackup"
    warn: the target needs a trace above the layer's width limit layer="TOP" impedance_ohm="92.68" file="board.stackup"
    info: solved layer="TOP" class="ddr" region="rf" width_um=300 because="width limit is now 300 um, and the width was 1699 um" file="board.stackup"
    warn: the target needs a trace above the layer's width limit layer="TOP" class="ddr" region="rf" impedance_ohm="92.68" file="board.stackup"
    info: solved layer="TOP" class="usb" region="rf" width_um=300 because="width limit is now 300 um, and the width was 394 um" file="board.stackup"
    warn: the target needs a trace above the layer's width limit layer="TOP" class="usb" region="rf" impedance_ohm="96.4" file="board.stackup"
    info: the table is up to date solved=3 kept=7 file="board.stackup"

## Using it on your own boards
Write a stackup file for each board, as the next section describes, and run `out/stackup-watch FOLDER` on the folder that holds them. It brings every stackup's tables up to date when it starts, so edits that you made while it was stopped are handled like any others.

A save is normally handled in about 0.1 s. Linux doesn't report every one, such as a save through another hard link, so the watcher also sweeps the whole folder every 15 s, and those tables are up to date within 20 s. A folder that it can't list is tried again in each sweep, and watched as usual once it can be.

Each folder takes one inotify watch. If there are none left, the program exits with 1, and the limit to raise is `fs.inotify.max_user_watches`.

## The stackup file
List the layers from the top of the board down, as [example/board.stackup](example/board.stackup) does. Lengths are in micrometers, numbers may have three decimal places, and `#` begins a comment. Put a space before a comment that follows a region's name, or a layer's name in a class.

| Line | Meaning |
|-|-|
| `fabricator min_width_um=75 min_gap_um=100` | The narrowest trace that can be made, and optionally the narrowest gap in a pair |
| `regions cpu rf` | The routing regions, which come before the layers and classes that name them |
| `signal TOP copper_um=35 target_ohm=50 region=rf max_width_um=300` | A signal layer, with its single-ended target, its region, and optionally the widest trace that it has room for |
| `plane PWR copper_um=17.5 split=cpu,rf` | A plane, and the regions that it's split under, if any |
| `dielectric thickness_um=100 er=4.1` | A sheet of core, prepreg or solder mask. Two copper layers need at least one between them |
| `class usb target_ohm=90 gap_um=150 layers=TOP,IN1 regions=cpu,rf` | A net class, on those signal layers. It takes no room in the stack, and may name layers further down |
| `end` | The last line, which shows that the file is whole |

A class with `gap_um` is a pair of equal traces, that far apart edge to edge. Its target and impedance are differential, and its width is each trace's. Without `gap_um` it's a single trace, and without `regions` it runs in each layer's own region.

A layer's `max_width_um` is rounded down to a whole micrometer. It limits the layer's own row and all its class rows, in every region, and for a pair it's each trace's width. A limit below the narrowest whole width that can be made is a mistake.

A mistake is logged with its line, and leaves both tables as they were. A class's mistakes include another class's name, an unknown region, a layer that isn't a signal layer, a list that's empty or repeats a name, and a gap below `min_gap_um`.

## The tables
The width table has a row for each signal layer. Each row has a `width_um`, the `impedance_ohm` that this width gives, and a `status`. The other columns are what it was solved from. A row whose status isn't `ok` gets a warning at every save.

| Status | Meaning |
|-|-|
| `ok` | The width is the whole micrometer that comes nearest to the target |
| `at_minimum` | The target needs a narrower trace than can be made, so the width is the minimum |
| `at_maximum` | The target needs a wider trace than the layer has room for, so the width is the layer's limit |
| `no_reference` | There's no unbroken plane on either side, so there's no width |
| `too_wide` | The target needs a trace over a meter wide, and the layer has no limit, so there's no width |

The class table has a row for each layer, class and region: layers from the top down, then classes in the file's order, then regions as the class lists them. A stackup with no classes doesn't get one. The example's begins like this, before the split:

    layer,class,region,width_um,gap_um,impedance_ohm,status,target_ohm,copper_um,plane_above,spacing_above_um,er_above,plane_below,spacing_below_um,er_below
    TOP,ddr,cpu,235,,40,ok,40,35,,20,3.5,GND1,100,4.1
    TOP,ddr,rf,235,,40,ok,40,35,,20,3.5,GND1,100,4.1
    TOP,usb,rf,126,150,90,ok,90,35,,20,3.5,GND1,100,4.1
    IN1,ddr,cpu,383,,40.01,ok,40,17.5,GND1,200,4.4,GND2,1017.5,4.338

A row is solved again when something that it was solved from changes, or when it no longer suits the minimum or its layer's limit. Otherwise it stays as it is, even if you've edited its width by hand. To have a row solved again, delete it and save the stackup. [NOTES.md](NOTES.md) has the finer rules on names, rows and files.

## How accurate the widths are
Impedances come from Hammerstad and Jensen's microstrip formula and Wheeler's stripline formula, with fitted terms for covered and off-center traces, and for the coupling in a pair. They're estimates, which leave out etch taper, roughness and frequency. The figures below are the worst seen against the field solver in test/, and not guarantees.

**For targets of 28 to 75 ohms, a single trace can be about 5% off its target with FR-4 alone, and about 10% with mixed materials.** It can be further off outside that range, or when its width is held. With FR-4 alone, the worst seen was 8.9% for `ok` rows of 90 to 150 ohms, and the `impedance_ohm` of a held row was up to 9.4% off at the minimum, and 7.3% at a limit.

The figures for 28 to 75 ohms come from boards drawn at random:

| Sheets | Boards | Within 2% | Worst |
|-|-:|-:|-:|
| FR-4 alone, `er` 3.9 to 4.6 | 479 | 92% | 5.2% |
| Mixed materials, `er` 2.2 to 4.6 | 483 | 77% | 8.5% |

Those boards have 18 to 70 um of copper, and up to three sheets of 75 to 710 um on a side. `slow/accuracy_survey.py out/stackup-watch` measures them again. A separate draw of 200 boards found one of mixed materials that was **9.7%** off.

The formulas take each side for one material, though the sheet beside the trace counts for most. For example, take a 75 ohm trace of 18 um copper, with sheets of 508 um (`er` 4.4) and 254 um (2.2) down to a plane, and 127 um (4.6), 127 um (3.48) and 75 um (4.4) up to one. The table gives 169 um and 75.05 ohms, where the field solver finds 70.8.

**A pair can be about 6% off with FR-4 alone, and about 20% with mixed materials.** The same survey draws pairs with targets of 80 to 120 ohms and gaps of 75 to 500 um, on the same copper and sheets. A far plane has at least three times the near one's thickness of sheets.

| Pair | FR-4 alone: boards | Within 2% | Worst | Mixed: boards | Within 2% | Worst |
|-|-:|-:|-:|-:|-:|-:|
| Bare | 68 | 79% | 5.5% | 69 | 68% | 9.1% |
| Masked | 60 | 93% | 2.9% | 63 | 70% | 9.7% |
| Buried | 51 | 84% | 5.0% | 57 | 56% | 13.3% |
| Centered | 46 | 80% | 4.0% | 53 | 42% | 19.1% |
| One plane far off | 50 | 90% | 4.2% | 57 | 47% | 18.8% |

A separate draw, of about 1,600 pairs of each family, found one of FR-4 that was 5.8% off, and one of mixed materials that was **21%** off.

A pair's field stays closer to it than a single trace's, so unlike sheets on one side hurt it more, and a row doesn't record their order. For example, take a bare 100 ohm pair of 18 um copper and a 150 um gap, over sheets of 100 um (`er` 2.2) and 710 um (4.4). The table gives 509 um whichever is on top, where the field solver finds 110.2 ohms with the thin one on top, and 95.0 with the thick one.

**A pair's width has a step where it's midway between two planes, if `er` differs on its two sides.** The formula gives more weight to the side with the nearer plane, and exactly midway, to the side with the lower `er`. Take a 90 ohm pair of 18 um copper and a 100 um gap, with 508 um of `er` 2.2 on one side and 508 um of 4.4 on the other. It's 220 um, and 238 um if the 2.2 sheet is 508.001 um, which is a step of 8%. The field solver finds 91.8 and 86.9 ohms for those widths. Over the survey's targets, gaps and copper, the largest step seen was 3% between `er` 3.9 and 4.6, and 11.5% between 2.2 and 4.6.

## What's proved
These hold for any board that the stackup's reader returns, and any old tables. A row is one of either table.

**References and spacings**
- A row's reference on each side is the nearest plane that isn't split in its region, or none if there's no such plane.
- The spacing is the sum of the sheets on the way, and of the copper on the way if it ends at a plane.
- The `er` is that of those sheets in series, to the nearest thousandth, except that a value within 0.0000001 below halfway may round up. Reordering the sheets, or listing one as two, doesn't change it.
- No edit elsewhere on the board changes a side whose plane and layers on the way are the same.

**The tables**
- A saved width table is the header and one row for each signal layer, in order. A saved class table is the header and a row for each layer, class and region that the classes list, in the order above. Each row's cells hold its present references, spacings, permittivities, target, gap and copper.
- If none of those changed, and the row still suits the minimum and its layer's limit, it keeps its old line byte for byte. A line that had no ending may gain one. A row no longer suits them if:
  - its width is below the minimum or above the limit,
  - it's `at_minimum` or `at_maximum`, and its width is no longer that minimum or limit, or
  - it's `too_wide`, and its layer has a limit.
- Any other row is new. It's solved from the values in its cells, the minimum and its layer's limit.
- Classes make no difference to the width table's rows. A single-trace class is solved to the width, impedance and status that its layer would be, with that target and region.
- Every width, kept or new, is a whole number of micrometers, no less than the minimum and no more than its layer's `max_width_um`.
- A new row says `at_maximum` exactly when its layer has a limit, and without that it would be wider or `too_wide`. Its width is then the limit, rounded down. Any other new row is just what it would be without the limit.
- A row says `no_reference` exactly when it has no plane on either side.
- Listing the board's layers from the bottom up changes no new row's width, impedance or status.
- By the formulas, a new `ok` width is the nearer of two neighbors that the target lies between. A new row only says `too_wide` if a meter isn't wide enough. It only says `at_minimum` if the nearest whole width is below the minimum, or even 1 um is too wide.

**The log**
- A solved row's causes are exactly what changed: each value that differs from its old row, and a minimum or a limit that the old row no longer suits. If there was no old row, that's the cause.
- The planes that a row passes over on a side are just those on the way, and each is split in its region.
- Each solved row is logged with its names and an explanation before its table is saved. That the explanation gives those causes and planes is only tested.

**The files**
- A stackup is only accepted if it has an `end` line, no two copper layers share a name, none touch, every layer that a class lists is a signal layer, and no limit is below the minimum once both are rounded.
- A refresh changes no file but that stackup's two tables. It saves each at most once, after the stackup and that table have been read and understood. A table whose first line isn't its header is refused, and an empty one counts as having no rows.
- A refresh only logs that it's up to date once each new table has been saved, or was there already. That trouble with one table doesn't stop the other is only tested.
- A board with no classes only has its class table written if that file is already there, with its header.

## What's checked as it runs
- A new row's text reads back as its values. If it didn't, the program would stop before saving.

## What's only tested
Tests try each of these, but nothing proves them.

- The stackup's reader accepts a good file, and gets its names and numbers right, limits included. It refuses a class's other mistakes, such as a repeated name or a narrow gap.
- A pair is never wider than a single trace of half its target, and never narrower for a wider gap. The formula is built that way, and is tried on boards of every magnitude.
- A well-formed line of the old table is taken for a row, and not dropped. A new row gets the header's line ending, and a byte-order mark stays.
- The formulas and the `impedance_ohm` column come near a field solver's answers, as described above.
- Impedance falls as a trace widens, which makes the nearer neighbor the best of all widths. A new minimum only rewrites a row to change its width.
- The log has the right words, warnings and counts. src/model.tests compares them and both tables with a plain model, over random edits.
- No stackup makes the program panic.
- Tables catch up within 20 s of a save that isn't reported, a closed folder's opening or a failed listing, and the log is quiet while nothing changes. src/watcher.tests tries random saves, links, moves and modes, and a failure of each call at the start.
- The program finds stackups, names their tables, passes over the right files when there are no classes, retries what the disk refuses, and notices saves and a moved folder.
- It exits if it runs out of watches. Two watchers at once, a kill, a full disk and a power cut all leave the tables whole.

Nothing checks a kept row's width, impedance or status against the formulas, so a hand edit to those is believed, within the minimum and the layer's limit.

To check all of this yourself, run `stet prove --thorough`, and then `stet test --thorough --scripts`.
