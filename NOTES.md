# Notes

## Open questions
- The spec gives no stage size, but a detour mustn't lead into the pit. So the file may give a
  stage. If it doesn't, nobody leaves the smallest rectangle around the places in the file.
- The spec doesn't say whether a formation may have spare spots, or too few. Either is taken for a
  slip of the pen, and refused.
- The spec gives no ranges. Exact arithmetic and a row for every count need some, so a length is at
  most 100,000 with three decimal places, and a transition is at most 10,000 counts.

## What must always hold
1. Nobody is asked to move faster than the top speed.
2. No two dancers are ever closer than the least distance, on a count or between counts.
3. Everyone begins at their own starting place, and on a formation's last count each of its spots
   has exactly one dancer.
4. Nobody is sent off the stage.
5. The sheets show exactly the plan that was checked, with a place for every count.
6. Without a safe plan for the whole show, no sheet is printed, and the message names the
   transition and the dancers in trouble.

## Other rules
- Exactly the top speed, exactly the least distance and the very edge of the stage are all allowed.
- A place on a sheet is a whole number of thousandths. So a slanting walk that needs the top speed
  to within about a thousandth on every count may be refused.
- A number with a fourth decimal place is refused, and never rounded.
- A sheet's `step` is rounded down. Its `x` and `y` are exact.
- A dancer who's already on a spot may be asked to step aside, or to take another.
- Only the first transition in trouble is reported, as nobody's place is known after it. Starting
  places that are too close count as trouble in transition 1.
- A refusal names every dancer in trouble, but gives at most ten lines of detail.
- A show needs a dancer and a formation, and a speed and a distance above 0.
- Dancers' names have to differ by more than case, but formations' names may repeat. No name can
  have a control character or a `#`, which begins a comment.
- The same file always gives the same sheets.
