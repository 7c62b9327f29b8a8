#!/usr/bin/env python3
# Has the built program, $PROGRAM, turn three blocks half way round in every count up to 128, and
# checks how far the dancers walk.
import math
import os
import subprocess


def longest_walk(places, distance, decimals, counts):
    lines = ["speed 0.75", f"distance {distance}", f"decimals {decimals}", "stage -50 -50 to 50 50"]
    lines += [f"dancer D{n} at {x} {y}" for n, (x, y) in enumerate(places)]
    lines.append(f"formation Turn in {counts} counts")
    lines += [f"spot {x} {y} for D{n}" for n, (x, y) in enumerate(reversed(places))]
    sheets = subprocess.check_output([os.environ["PROGRAM"], "-"], input="\n".join(lines), text=True)
    paths = [
        [[float(cell) for cell in row.split()[1:3]] for row in sheet.splitlines()[2:]]
        for sheet in sheets.split("\n\n")
    ]
    return max(sum(map(math.dist, path, path[1:])) for path in paths)


def check(columns, rows, spacing, distance, fewest_counts, limit):
    places = [(x * spacing, y * spacing) for y in range(rows) for x in range(columns)]
    for decimals in 1, 2, 3:
        for counts in range(fewest_counts, 129):
            walk = longest_walk(places, distance, decimals, counts)
            assert walk <= limit, f"a walk of {walk:.1f} in {counts} counts, with decimals {decimals}"


check(2, 1, spacing=1, distance=1, fewest_counts=4, limit=4)
check(3, 3, spacing=1, distance=0.8, fewest_counts=12, limit=10)
check(6, 4, spacing=1.5, distance=0.8, fewest_counts=16, limit=16)
