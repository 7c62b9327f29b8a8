#!/usr/bin/env python3
# A crowd gets sheets or a refusal within a minute. slow/jams.py has more of them.
from timed import block, crowd, run

# A thousand dancers turn their block in whole numbers, and a thousand make a half turn in tenths.
whole = "speed 1.5, distance 1, decimals 0"
run(crowd(whole, block(40, 25, 1), 64, block(25, 40, 1), is_kept=False), 60)
wide = block(40, 25, 1.5)
run(crowd("speed 0.75, distance 0.8, decimals 1", wide, 128, wide[::-1], is_kept=True), 60)
