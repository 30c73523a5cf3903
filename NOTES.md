# Notes

## Open questions
1. **What if a layer's own target impedance or copper thickness changes?** Read strictly, SPEC.md keeps its row, since its references and spacings are the same. But the table would then give a width for a trace that's no longer on the board, and it could go to the fabricator. So that layer is solved again, and the log says why.
2. **What if the fabricator's minimum changes?** Keeping a row and keeping to the minimum can't both hold once the minimum rises past the row's width. The minimum wins, and that row is solved again. So is a row that was held at the old minimum, when a lower one lets it get nearer to its target. Every other row is kept.
3. **Is the dielectric on a side with no reference one of a layer's "spacings"?** It's taken to be. Solder mask or laminate over a trace lowers its impedance by up to a fifth, so a change to that cover solves the layer again.

## Rules that must always hold
1. A layer's reference on each side is the nearest plane there that isn't split in the layer's region, or none if there's no such plane.
2. If my edit leaves a layer's references and dielectrics alone, its row stays the same, byte for byte. Questions 1 and 2 are the only exceptions.
3. Every width in the table is a whole number of micrometers, and none is below the fabricator's minimum.
4. Once I've saved a stackup, every signal layer has one row, and no row is left over from a different geometry.
5. Whenever a layer is solved again, the log names what changed.
6. A mistake in a stackup, a half-written file or a crash never damages the table.
