#!/usr/bin/env python3
# A crowd gets sheets or a refusal within a minute. slow/jams.py has more of them.
from program import block, own_spots, run, show_text

STAGE = "stage -99 -99 to 99 99"

# A thousand dancers turn their block in whole numbers.
whole = f"speed 1.5, distance 1, decimals 0, {STAGE}"
run(show_text(whole, block(40, 25, 1), [(64, block(25, 40, 1))]), 60)

# A thousand make a half turn in tenths.
tenths = f"speed 0.75, distance 0.8, decimals 1, {STAGE}"
wide = block(40, 25, 1.5)
run(show_text(tenths, wide, [(128, wide[::-1])], own_spots(1000)), 60)
