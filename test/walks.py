#!/usr/bin/env python3
# Has the built program, $PROGRAM, turn three blocks half way round in every count up to 128, and
# checks how far the dancers walk.
import math

from program import own_spots, planned_paths, show_text


def longest_walk(places, distance, decimals, counts):
    limits = f"speed 0.75, distance {distance}, decimals {decimals}, stage -50 -50 to 50 50"
    text = show_text(limits, places, [(counts, places[::-1])], own_spots(len(places)))
    return max(sum(map(math.dist, path, path[1:])) for path in planned_paths(text, decimals)) / 1000


def check(columns, rows, spacing, distance, fewest_counts, limit):
    places = [(x * spacing, y * spacing) for y in range(rows) for x in range(columns)]
    for decimals in 1, 2, 3:
        for counts in range(fewest_counts, 129):
            walk = longest_walk(places, distance, decimals, counts)
            assert walk <= limit, f"a walk of {walk:.1f} in {counts} counts, with decimals {decimals}"


check(2, 1, spacing=1, distance=1, fewest_counts=4, limit=4)
check(3, 3, spacing=1, distance=0.8, fewest_counts=12, limit=10)
check(6, 4, spacing=1.5, distance=0.8, fewest_counts=16, limit=16)
