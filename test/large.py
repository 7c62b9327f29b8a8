#!/usr/bin/env python3
# Runs large shows through the built program, $PROGRAM, and checks their sheets in exact arithmetic,
# or the names in their refusals. Lengths here are in thousandths.
from collections import defaultdict
from fractions import Fraction
from itertools import product

from program import planned_paths, run, show_text

DISTANCE = 1000


def block(columns, rows, spacing):
    return [
        ((2 * column - columns) * spacing // 2, (2 * row - rows) * spacing // 2)
        for row, column in product(range(rows), range(columns))
    ]


def nearest_squared(a_from, a_to, b_from, b_to):
    x, y = a_from[0] - b_from[0], a_from[1] - b_from[1]
    dx, dy = a_to[0] - b_to[0] - x, a_to[1] - b_to[1] - y
    closing, drift = -(x * dx + y * dy), dx * dx + dy * dy
    time = 0 if closing <= 0 else 1 if closing >= drift else Fraction(closing, drift)
    return (x + dx * time) ** 2 + (y + dy * time) ** 2


def check_count(before, after, speed):
    # Two dancers who start more than a cell apart can't meet within the count.
    cell = DISTANCE + 2 * speed
    seen = defaultdict(list)
    for start, end in zip(before, after):
        assert (start[0] - end[0]) ** 2 + (start[1] - end[1]) ** 2 <= speed**2, (start, end)
        column, row = start[0] // cell, start[1] // cell
        for near in product(range(column - 1, column + 2), range(row - 1, row + 2)):
            for other in seen[near]:
                assert nearest_squared(start, end, *other) >= DISTANCE**2, (start, end, other)
        seen[column, row].append((start, end))


def in_units(places):
    return [(x / 1000, y / 1000) for x, y in places]


# `kept` has the dancer for each place that's kept in the last formation.
def file_of(speed, starts, formations, kept, decimals=3):
    limits = f"speed {speed / 1000}, distance {DISTANCE / 1000}, stage -50 -50 to 50 50"
    if decimals != 3:
        limits += f", decimals {decimals}"
    last, (_, last_spots) = len(formations) - 1, formations[-1]
    return show_text(
        limits,
        in_units(starts),
        [(counts, in_units(spots)) for counts, spots in formations],
        {(last, last_spots.index(place)): dancer for place, dancer in kept.items()},
    )


def check_refusal(speed, starts, formations, in_trouble, kept={}):
    result, _ = run(file_of(speed, starts, formations, kept))
    assert (result.returncode, result.stdout) == (1, "")
    *others, last = [f"D{n}" for n in in_trouble]
    assert result.stderr.splitlines()[1] == f"Dancers in trouble: {', '.join(others)} and {last}"


def check_show(speed, starts, formations, kept={}, decimals=3):
    paths = planned_paths(file_of(speed, starts, formations, kept, decimals), decimals)
    frames = list(zip(*paths, strict=True))
    assert list(frames[0]) == starts
    arrival = 0
    for counts, spots in formations:
        arrival += counts
        assert sorted(frames[arrival]) == sorted(spots)
    assert len(frames) == arrival + 1
    assert all(frames[-1][dancer] == place for place, dancer in kept.items())
    assert all(abs(x) <= 50_000 and abs(y) <= 50_000 for frame in frames for x, y in frame)
    for before, after in zip(frames, frames[1:]):
        check_count(before, after, speed)


# A thousand dancers, who end up packed at exactly the least distance.
check_show(800, block(40, 25, 1500), [(32, block(25, 40, 1200)), (32, block(40, 25, 1000))])

# The longest transition.
check_show(10, block(4, 3, 1000), [(10_000, block(2, 6, 1000))])

# Shows like those two with fewer decimal places. In the long one, a step is at most a hundredth.
packing = [(32, block(25, 40, 1200)), (32, block(40, 25, 1000))]
check_show(800, block(40, 25, 1600), packing, decimals=1)
check_show(10, block(4, 3, 1000), [(10_000, block(2, 6, 1000))], decimals=2)

# A thousand dancers are all named if none can reach a spot, but two far spots name just two.
company = block(40, 25, 1000)
check_refusal(800, company, [(4, [(x, y + 30_000) for x, y in company])], range(1000))
far_corners = [(-50_000, -50_000), *company[1:-1], (50_000, 50_000)]
check_refusal(800, company, [(32, far_corners)], [0, 999])

# One of a thousand goes from corner to corner, which is too far for one transition.
wide = block(40, 25, 2200)
check_show(800, block(40, 25, 1500), [(64, block(25, 40, 2200)), (64, wide)], {wide[-1]: 0})

# Two of two hundred can't get to each other's corners, and nobody else is named.
troupe = block(20, 10, 2000)
check_refusal(800, troupe, [(8, troupe)] * 3, [0, 199], {troupe[-1]: 0, troupe[0]: 199})
