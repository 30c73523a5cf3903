#!/usr/bin/env python3
"""Measures how far the written widths are from their targets, on drawn boards.

It takes about half an hour, and fails if a board is further off than README.md says.

    slow/accuracy_survey.py out/stackup-watch
"""
import multiprocessing
import os
import random
import sys
import tempfile

sys.path.insert(0, os.path.join(os.path.dirname(os.path.abspath(__file__)), "..", "test"))
from field_solver import PLANE, error, written_rows

COUNT = 500
PAIRS_PER_SHAPE = 70
THICKNESSES = [75, 100, 127, 200, 254, 360, 508, 710]
FR4 = [3.9, 4.1, 4.2, 4.4, 4.6]

SHAPES = ["bare", "masked", "buried", "centered", "one plane far off"]

# Each family's permittivities, and the worst errors that README.md gives for its single traces and
# its pairs, in percent.
FAMILIES = {
    "FR-4 alone": (FR4, 5.2, 5.5),
    "mixed materials": (FR4 + [2.2, 3.0, 3.48, 3.66], 8.5, 19.1),
}


def draw_sheets(rng, materials):
    return [(rng.choice(THICKNESSES), rng.choice(materials)) for _ in range(rng.randint(1, 3))]


def draw_board(rng, materials):
    """Returns a bare, masked or buried trace over one plane, or a trace between two."""
    def sheets():
        return draw_sheets(rng, materials)

    above = rng.choice([[], [(20, 3.5)], sheets(), sheets() + [PLANE], sheets() + [PLANE]])
    return rng.choice([28, 40, 50, 60, 75]), rng.choice([18, 35, 70]), sheets() + [PLANE], above


def draw_pair(rng, materials, shape):
    def thickness(sheets):
        return sum(sheet[0] for sheet in sheets)

    below, other = draw_sheets(rng, materials), draw_sheets(rng, materials)
    while shape == "one plane far off" and thickness(other) < 3 * thickness(below):
        below, other = draw_sheets(rng, materials), draw_sheets(rng, materials)

    above = [[], [(20, 3.5)], other, below + [PLANE], other + [PLANE]][SHAPES.index(shape)]
    target, copper = rng.choice([80, 85, 90, 100, 110, 120]), rng.choice([18, 35, 70])
    return target, copper, below + [PLANE], above, rng.choice([75, 100, 125, 150, 200, 300, 500])


def survey(title, drawn):
    """Prints the errors of the boards that can meet their targets, and returns the worst."""
    boards = {f"board{index}": board for index, board in enumerate(drawn)}
    with tempfile.TemporaryDirectory() as folder:
        os.chdir(folder)
        rows = written_rows(boards)
        os.chdir("/")

    cases = [(boards[name], row) for name, row in rows.items() if row["status"] == "ok"]
    with multiprocessing.Pool() as pool:
        errors = [100 * abs(off) for off in pool.starmap(error, cases, chunksize=1)]

    worst = max(errors)
    print(f"{title}: of {len(errors)} boards, {sum(off <= 2 for off in errors)} are within 2%.")
    print(f"  The worst is {worst:.1f}% off: {cases[errors.index(worst)][0]}", flush=True)
    return round(worst, 1)


def main():
    passed = True
    for family, (materials, single_limit, pair_limit) in FAMILIES.items():
        rng = random.Random(1)
        passed &= survey(family, [draw_board(rng, materials) for _ in range(COUNT)]) <= single_limit
        for shape in SHAPES:
            pairs = [draw_pair(rng, materials, shape) for _ in range(PAIRS_PER_SHAPE)]
            passed &= survey(f"{family}, pairs, {shape}", pairs) <= pair_limit
    return passed


if __name__ == "__main__":
    os.environ["PROGRAM"] = os.path.abspath(sys.argv[1])
    sys.exit(not main())
