#!/usr/bin/env python3
"""Checks the widths that the built program writes against a finite-difference field solver.

The solver shares no formula with the program, and models each sheet of dielectric separately.
"""
import csv
import math
import multiprocessing
import os
import subprocess

TOLERANCE = 0.02

# Each board has one trace: its target, its copper, what's below it and what's above it. A side
# lists (thickness, er) sheets from the trace outward, and ends in PLANE if there's one there. A
# pair's board also has its gap.
PLANE = "plane"
BOARDS = {
    "bare": (50, 35, [(100, 4.2), PLANE], []),
    "thick": (50, 35, [(1600, 4.4), PLANE], []),
    "ptfe": (75, 18, [(508, 2.2), PLANE], []),
    "masked": (50, 35, [(100, 4.1), PLANE], [(20, 3.5)]),
    "two_sheets": (50, 35, [(100, 3.7), (300, 4.5), PLANE], [(20, 3.5)]),
    "buried": (60, 18, [(200, 4.4), PLANE], [(100, 4.1), (20, 3.5)]),
    "centered": (50, 18, [(200, 4.2), PLANE], [(200, 4.2), PLANE]),
    "heavy": (40, 70, [(150, 4.2), PLANE], [(250, 4.2), PLANE]),
    "hybrid": (50, 18, [(100, 3.0), PLANE], [(400, 4.5), PLANE]),
    "far_plane": (50, 18, [(200, 4.4), PLANE], [(300, 4.2), (700, 4.4), PLANE]),
    "wide": (25, 18, [(100, 4.2), PLANE], [(600, 4.2), PLANE]),
    "bare_pair": (90, 35, [(100, 4.1), PLANE], [], 150),
    "thick_pair": (100, 35, [(1600, 4.4), PLANE], [], 200),
    "masked_pair": (80, 35, [(100, 4.1), PLANE], [(20, 3.5)], 75),
    "buried_pair": (120, 18, [(200, 4.4), PLANE], [(100, 4.1), (20, 3.5)], 500),
    "centered_pair": (100, 18, [(200, 4.2), PLANE], [(200, 4.2), PLANE], 125),
    "far_plane_pair": (90, 18, [(200, 4.4), PLANE], [(300, 4.2), (700, 4.4), PLANE], 150),
}

# The formulas take each side for one material, so they're further off where its sheets differ.
# These are the boards that README.md quotes, each with its distance from the target in percent.
KNOWN_ERRORS = {
    "mixed": (5.5, (75, 18, [(508, 4.4), (254, 2.2), PLANE],
                    [(127, 4.6), (127, 3.48), (75, 4.4), PLANE])),
    "low_er_near_pair": (10.2, (100, 18, [(100, 2.2), (710, 4.4), PLANE], [], 150)),
    "low_er_far_pair": (5.0, (100, 18, [(710, 4.4), (100, 2.2), PLANE], [], 150)),
}


def stackup(target, copper, below, above, gap=None):
    def lines(side, plane_name):
        return [
            f"plane {plane_name} copper_um=18" if part == PLANE
            else f"dielectric thickness_um={part[0]} er={part[1]}"
            for part in side
        ]

    return "\n".join([
        "fabricator min_width_um=50",
        "regions all",
        *reversed(lines(above, "UPPER")),
        f"signal TRACE copper_um={copper} target_ohm={target} region=all",
        *lines(below, "LOWER"),
        f"class pair target_ohm={target} gap_um={gap} layers=TRACE" if gap else "",
        "end",
    ])


def grid(marks, finest):
    """Returns grid lines through the marks, which are closest together near each mark."""
    points = [marks[0]]
    for start, end in zip(marks, marks[1:]):
        half = (end - start) / 2
        offsets, step = [0.0], finest
        while offsets[-1] < half:
            offsets.append(offsets[-1] + step)
            step *= 1.45
        offsets = [offset * half / offsets[-1] for offset in offsets]
        points += [start + offset for offset in offsets[1:]]
        points += [end - offset for offset in reversed(offsets[:-1])]
    return points


def capacitance(xs, ys, er_at, fixed_volts):
    """Solves Laplace's equation on the right half of the section, and returns the whole one's C
    over epsilon 0."""
    band = len(xs)
    links = []
    for j in range(len(ys) - 1):
        er = er_at((ys[j] + ys[j + 1]) / 2)
        for i in range(band - 1):
            aspect = (ys[j + 1] - ys[j]) / (xs[i + 1] - xs[i])
            node = j * band + i
            links += [(a, a + 1, er * aspect / 2) for a in (node, node + band)]
            links += [(a, a + band, er / aspect / 2) for a in (node, node + 1)]

    # rows[n][d] is the symmetric matrix's entry at (n, n + d).
    volts = [fixed_volts(x, y) for y in ys for x in xs]
    rows = [[0.0] * (band + 1) for _ in volts]
    sources = [0.0] * len(volts)
    for a, b, weight in links:
        for node, other in ((a, b), (b, a)):
            if volts[node] is None:
                rows[node][0] += weight
                if volts[other] is not None:
                    sources[node] += weight * volts[other]
                elif other > node:
                    rows[node][other - node] -= weight

    free = [node for node, value in enumerate(volts) if value is None]
    for node in free:
        row = rows[node]
        for d in range(1, band + 1):
            if row[d]:
                factor, later = row[d] / row[0], rows[node + d]
                later[:band + 1 - d] = [a - factor * b for a, b in zip(later, row[d:])]
                sources[node + d] -= factor * sources[node]
    for node in reversed(free):
        known = sum(a * b for a, b in zip(rows[node][1:], volts[node + 1:node + 1 + band]))
        volts[node] = (sources[node] - known) / rows[node][0]

    return 2 * sum(weight * (volts[a] - volts[b]) ** 2 for a, b, weight in links)


def impedance(width, copper, below, above, gap=None):
    """With a gap, returns the differential impedance of a pair."""
    # From the lower plane upward. The trace is sunk in the sheet above it, or is in the air.
    lower = below[-2::-1]
    upper = [part for part in above if part != PLANE]
    height = sum(thickness for thickness, _ in lower)
    far = 15 * (height + width + (gap or 0))
    sheets = lower + [(copper, upper[0][1] if upper else 1)] + upper
    if PLANE not in above:
        sheets.append((far, 1))

    marks = [0]
    for thickness, _ in sheets:
        marks.append(marks[-1] + thickness)
    finest = min(width, copper) / 15
    left, right = (gap / 2, gap / 2 + width) if gap else (0, width / 2)
    xs, ys = grid(sorted({0, left, right, right + far}), finest), grid(marks, finest)

    def er_at(y):
        return next(er for (_, er), top in zip(sheets, marks[1:]) if y < top)

    def fixed_volts(x, y):
        if left <= x <= right and height <= y <= height + copper:
            return 1.0
        if gap and x == 0:
            return 0.0  # This is midway between two opposite voltages.
        return 0.0 if y == 0 or (y == ys[-1] and PLANE in above) else None

    loaded = capacitance(xs, ys, er_at, fixed_volts)
    in_air = capacitance(xs, ys, lambda y: 1, fixed_volts)

    # A pair's two traces were counted side by side, but a differential signal sees them in series.
    return (4 if gap else 1) * 376.730 / math.sqrt(loaded * in_air)


def written_rows(boards):
    """Runs the built program on the boards, and returns each one's row."""
    os.mkdir("design")
    for name, board in boards.items():
        with open(f"design/{name}.stackup", "w") as file:
            file.write(stackup(*board))

    watcher = subprocess.Popen([os.environ["PROGRAM"], "design"], stderr=subprocess.PIPE, text=True)
    try:
        finished = 0
        while finished < len(boards):
            line = watcher.stderr.readline()
            assert line.startswith(("info:", "warn: the target needs")), line
            finished += "the table is up to date" in line
    finally:
        watcher.kill()
        watcher.wait()

    rows = {}
    for name, board in boards.items():
        kind = "classes" if len(board) == 5 else "widths"
        with open(f"design/{name}.{kind}.csv") as file:
            [rows[name]] = csv.DictReader(file)
    return rows


def error(board, row):
    """Returns how far the row's width puts the trace from its target, as a fraction of that."""
    assert row["status"] == "ok", row
    target, *section = board
    return impedance(int(row["width_um"]), *section) / target - 1


def main():
    boards = BOARDS | {name: board for name, (_, board) in KNOWN_ERRORS.items()}
    rows = written_rows(boards)
    with multiprocessing.Pool() as pool:
        errors = pool.starmap(error, zip(boards.values(), rows.values()), chunksize=1)

    for (name, row), off in zip(rows.items(), errors):
        print(f"{name}: {row['width_um']} um is {off:+.1%} off")
        if name in KNOWN_ERRORS:
            assert round(100 * abs(off), 1) == KNOWN_ERRORS[name][0]
        else:
            assert abs(off) <= TOLERANCE


if __name__ == "__main__":
    main()
