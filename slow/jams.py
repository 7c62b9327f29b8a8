#!/usr/bin/env python3
# Draws crowds that are apt to jam, and expects an answer for each within a minute. This takes
# several minutes, so the gate doesn't run it. Set PROGRAM to the built program.
import os
import random
import sys

sys.path.append(os.path.join(os.path.dirname(__file__), "..", "test"))
from program import block, own_spots, run, show_text

rng = random.Random(1)
for _ in range(12):
    columns, rows = rng.choice([(40, 25), (100, 10), (25, 20), (20, 15)])
    starts = block(columns, rows, 1)
    spots = rng.choice([block(rows, columns, 1), starts[::-1], rng.sample(starts, len(starts))])
    limits = f"speed {rng.choice([1, 1.5, 3])}, distance 1, decimals {rng.choice([0, 1, 3])}"
    counts = rng.choice([128, 256])
    kept = own_spots(len(starts)) if rng.random() < 0.7 else {}

    # With a formation after it, the search comes to the jam by more than one way.
    formations = [(counts, spots), (1, spots)]
    text = show_text(f"{limits}, stage -99 -99 to 99 99", starts, formations, kept)
    result, taken = run(text, 60)
    print(f"{columns} by {rows}, {limits}: exit code {result.returncode} in {taken:.0f} seconds")
