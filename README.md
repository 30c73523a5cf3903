# Stackup Folder Watcher
Watches a board project's folder on Linux. When you save a `NAME.stackup` anywhere in it, it finds the signal layers whose reference planes or dielectrics changed, solves new trace widths for just those, and rewrites their rows in `NAME.widths.csv`, beside the stackup. Planes that are split in a layer's region are passed over.

    stet release -o out/stackup-watch
    out/stackup-watch example

It runs until you press Ctrl-C. In another terminal, split a plane under the top layer:

    sed -i 's/^plane GND1/& split=rf/' example/board.stackup

The log, on standard error, names the cause:

    info: solved layer="TOP" width_um=1179 because="plane below changed from GND1 to PWR (passing over GND1, split in rf); spacing below to PWR changed from 100 to 635 um; er below to PWR changed from 4.1 to 4.247" file="board.stackup"
    info: the table is up to date solved=1 kept=2 file="board.stackup"

## The stackup file
List the layers from the top of the board down, as [example/board.stackup](example/board.stackup) does. Lengths are in micrometers, numbers may have three decimal places, and `#` begins a comment.

| Line | Meaning |
|-|-|
| `fabricator min_width_um=75` | The narrowest trace that can be made |
| `regions cpu rf` | The routing regions, which come before the layers that name them |
| `signal TOP copper_um=35 target_ohm=50 region=rf` | A signal layer, with its single-ended target and its region |
| `plane PWR copper_um=17.5 split=cpu,rf` | A plane, and the regions that it's split under, if any |
| `dielectric thickness_um=100 er=4.1` | A sheet of core, prepreg or solder mask. Two copper layers need at least one between them |
| `end` | The last line, which shows that the file is whole |

A mistake is logged with its line, and leaves the table as it was.

## The width table
Each row has a layer's `width_um`, the `impedance_ohm` that this width gives, and a `status`. The other columns are what it was solved from, so edits that you make while the watcher is stopped are handled in the same way when it starts. NOTES.md says exactly when a row changes.

| Status | Meaning |
|-|-|
| `ok` | The width is the whole micrometer that comes nearest to the target |
| `at_minimum` | The target needs a narrower trace than can be made, so the width is the minimum |
| `no_reference` | There's no unbroken plane on either side, so there's no width |
| `too_wide` | The target needs a trace over a meter wide, so there's no width |

Impedances come from Hammerstad and Jensen's microstrip formula and Wheeler's stripline formula, with fitted terms for covered and off-center traces. They're estimates, which leave out etch taper, roughness and frequency.

## How accurate the widths are
**A width can be about 5% off its target impedance with FR-4 alone, and about 10% with mixed materials.** Those are the worst seen, and not guarantees, so have the fabricator confirm a width that matters. They were measured with the field solver in test/, on boards drawn at random:

| Sheets | Boards | Within 2% | Worst |
|-|-:|-:|-:|
| FR-4 alone, `er` 3.9 to 4.6 | 479 | 92% | 5.2% |
| Mixed materials, `er` 2.2 to 4.6 | 483 | 77% | 8.5% |

Those boards have targets of 28 to 75 ohms, 18 to 70 um of copper, and up to three sheets of 75 to 710 um on a side. `slow/accuracy_survey.py out/stackup-watch` measures them again. A separate draw of 200 boards found one of mixed materials that was **9.7%** off.

The formulas take each side for one material, though the sheet beside the trace counts for most. For example, take a 75 ohm trace of 18 um copper, with sheets of 508 um (`er` 4.4) and 254 um (2.2) down to a plane, and 127 um (4.6), 127 um (3.48) and 75 um (4.4) up to one. The table gives 169 um and 75.05 ohms, where the field solver finds 70.8.

## What's proved
- A layer's reference on each side is the nearest plane that isn't split in its region, or none if there's no such plane.
- Every signal layer gets one row, in order, which records its present references, spacings, target and copper.
- If none of those changed, the layer keeps its row's text, unless the width is below the minimum or was held at a minimum that has since dropped. Any other row is solved afresh, and has a recorded cause.
- Every width, kept or new, is a whole number of micrometers, and no less than the minimum.
- A table is only saved after the stackup and the old table have been read without failure.

That a new row's text reads back as its values is checked each time one is made.

## What's only tested
- Reading the stackup, and measuring spacings and permittivities.
- Getting the old rows out of the table's file, and the new ones into it.
- The formulas, and finding the nearest width. See above for how far off they can be.
- The log's words, noticing saves, two watchers at once, a full disk and a power cut.
