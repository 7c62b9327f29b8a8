#!/usr/bin/env python3
# Times the refusal of a long show with one wrong count.
import random

from program import run, show_text


# A band that shuffles back and forth, while a soloist goes from corner to corner. `counts` has those
# of the formations that don't take 32.
def band(size, formations, counts={}):
    starts = [(n % 20 * 2, n // 20 * 2) for n in range(size)]
    moves, kept = [], {}
    for f in range(1, formations + 1):
        moves.append((counts.get(f, 32), [(x + f % 2, y + f % 2) for x, y in starts]))
        if f % 3 == 0:
            corner = size - 1 if f % 2 else 0
            kept[f - 1, corner] = 0
    return show_text("speed 0.75, distance 0.8, stage -9 -9 to 60 60", starts, moves, kept)


def time_to_plan(text):
    result, taken = run(text, 120)
    assert result.returncode == 0
    return taken


# One wrong count at the end of a long show.
refused, _ = run(band(300, 90, {90: 1}), 2 * time_to_plan(band(300, 90)))
assert refused.stderr.splitlines()[:4] == [
    "No safe plan exists for transition 90, from F89 to F90.",
    f"Dancers in trouble: {', '.join(f'D{n}' for n in range(299))} and D299",
    "  D0 from (13, 9) can reach no spot in 1 count, of those that they may take.",
    "  The nearest miss is D0 from (13, 9), who needs 22 counts to reach spot 1 (0, 0) kept for D0.",
]

# Wherever the wrong count is, the show is gone through just twice: as a whole, and up to there. The
# limit is double that, as times vary.
planning = time_to_plan(band(200, 60))
for wrong in [1, *random.Random(1).sample(range(2, 59), 3), 59]:
    refused, _ = run(band(200, 60, {wrong: 1}), 4 * planning)
    assert refused.stderr.startswith(f"No safe plan exists for transition {wrong}, ")
