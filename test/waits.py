#!/usr/bin/env python3
# Times the refusal of a long show with one wrong count.
import random

from timed import run


# A band that shuffles back and forth, while a soloist goes from corner to corner. `counts` has those
# of the formations that don't take 32.
def band(size, formations, counts={}):
    lines = ["speed 0.75", "distance 0.8", "stage -9 -9 to 60 60"]
    lines += [f"dancer D{n} at {n % 20 * 2} {n // 20 * 2}" for n in range(size)]
    for f in range(1, formations + 1):
        lines.append(f"formation F{f} in {counts.get(f, 32)} counts")
        for n in range(size):
            kept = " for D0" if (f % 6, n) in [(3, size - 1), (0, 0)] else ""
            lines.append(f"spot {n % 20 * 2 + f % 2} {n // 20 * 2 + f % 2}{kept}")
    return "\n".join(lines)


def time_to_plan(text):
    result, taken = run(text, 120)
    assert result.returncode == 0
    return taken


# One wrong count at the end of a long show.
refused, _ = run(band(300, 90, {90: 1}), 2 * time_to_plan(band(300, 90)))
assert refused.stderr.splitlines()[:4] == [
    "No safe plan exists for transition 90, from F89 to F90.",
    f"Dancers in trouble: {', '.join(f'D{n}' for n in range(299))} and D299",
    "  D0 from (13, 9) can reach no spot in 1 count, of those that they may take.",
    "  The nearest miss is D0 from (13, 9), who needs 22 counts to reach spot 1 (0, 0) kept for D0.",
]

# Wherever the wrong count is, the show is gone through just twice: as a whole, and up to there. The
# limit is double that, as times vary.
planning = time_to_plan(band(200, 60))
for wrong in [1, *random.Random(1).sample(range(2, 59), 3), 59]:
    refused, _ = run(band(200, 60, {wrong: 1}), 4 * planning)
    assert refused.stderr.startswith(f"No safe plan exists for transition {wrong}, ")
