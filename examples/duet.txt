# A quarter turn, in meters.
speed 0.6                 # the longest step in one count
distance 1                # the least distance between two dancers
stage -2 -2 to 2 2        # two opposite corners

dancer Ann at -0.5 0
dancer Mary Jo at 0.5 0

formation Column in 2 counts
spot 0 -0.5
spot 0 0.5
