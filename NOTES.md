# Notes

## Open questions
- The spec gives no stage size, but a detour mustn't lead into the pit. So the file may give a
  stage. If it doesn't, nobody leaves the smallest rectangle around the places in the file.
- The spec doesn't say whether a formation may have spare spots, or too few. Either is taken for a
  slip of the pen, and refused.
- The spec gives no ranges. Exact arithmetic and a row for every count need some, so a length is at
  most 100,000 with three decimal places, and a transition is at most 10,000 counts.

## What must always hold
1. Nobody is asked to move faster than the top speed.
2. No two dancers are ever closer than the least distance, on a count or between counts.
3. Everyone begins at their own starting place, and on a formation's last count each of its spots
   has exactly one dancer.
4. Nobody is sent off the stage.
5. The sheets show exactly the plan that was checked, with a place for every count.
6. Without a safe plan for the whole show, no sheet is printed, and the message names the
   transition and the dancers in trouble.
