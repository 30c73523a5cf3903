#!/usr/bin/env python3
"""Measures how far the written widths are from their targets, on drawn boards.

It takes about a quarter of an hour, and fails if a board is further off than README.md says.

    slow/accuracy_survey.py out/stackup-watch
"""
import multiprocessing
import os
import random
import sys
import tempfile

sys.path.insert(0, os.path.join(os.path.dirname(os.path.abspath(__file__)), "..", "test"))
from field_solver import PLANE, error, written_rows

COUNT = 500
THICKNESSES = [75, 100, 127, 200, 254, 360, 508, 710]
FR4 = [3.9, 4.1, 4.2, 4.4, 4.6]

# Each family's permittivities, and the worst error that README.md gives for it, in percent.
FAMILIES = {
    "FR-4 alone": (FR4, 5.2),
    "mixed materials": (FR4 + [2.2, 3.0, 3.48, 3.66], 8.5),
}


def draw_board(rng, materials):
    """Returns a bare, masked or buried trace over one plane, or a trace between two."""
    def sheets():
        return [(rng.choice(THICKNESSES), rng.choice(materials)) for _ in range(rng.randint(1, 3))]

    above = rng.choice([[], [(20, 3.5)], sheets(), sheets() + [PLANE], sheets() + [PLANE]])
    return rng.choice([28, 40, 50, 60, 75]), rng.choice([18, 35, 70]), sheets() + [PLANE], above


def survey(family, materials):
    """Prints the errors of the boards that can meet their targets, and returns the worst."""
    rng = random.Random(1)
    boards = {f"board{index}": draw_board(rng, materials) for index in range(COUNT)}
    with tempfile.TemporaryDirectory() as folder:
        os.chdir(folder)
        rows = written_rows(boards)
        os.chdir("/")

    cases = [(boards[name], row) for name, row in rows.items() if row["status"] == "ok"]
    with multiprocessing.Pool() as pool:
        errors = [100 * abs(off) for off in pool.starmap(error, cases, chunksize=1)]

    worst = max(errors)
    print(f"{family}: of {len(errors)} boards, {sum(off <= 2 for off in errors)} are within 2%.")
    print(f"  The worst is {worst:.1f}% off: {cases[errors.index(worst)][0]}", flush=True)
    return round(worst, 1)


if __name__ == "__main__":
    os.environ["PROGRAM"] = os.path.abspath(sys.argv[1])
    passed = [survey(family, materials) <= limit for family, (materials, limit) in FAMILIES.items()]
    sys.exit(not all(passed))
