# Notes

## Open questions
- The spec gives no stage size, but a detour mustn't lead into the pit. So the file may give a
  stage. If it doesn't, nobody leaves the smallest rectangle around the places in the file.
- The spec doesn't say whether a formation may have spare spots, or too few. Either is taken for a
  slip of the pen, and refused.
- The spec gives no ranges. Exact arithmetic and a row for every count need some, so a length is at
  most 100,000 with three decimal places, and a transition is at most 10,000 counts.
- If naming a far spot's nearest dancer still leaves others short of a spot, who else is in trouble?
  Any one of those others would do, but none is more to blame. So all of them are named, which can
  be the whole company, as when two far spots have the same nearest dancer.
- Are a far dancer and a far spot one shortage, or two? They're taken for one, as moving that dancer
  to that spot would do. So with no stage line, and both `Ann at -35 6` and `spot 15 3.5` in the
  octet, only Ann is named, and the spot comes up on the next run. Telling of both would also name
  the spot's nearest dancer, who may have no part in it.
- Should a move that the search gives up on be tried in fewer counts, with a hold for the rest? It
  isn't. With speed 1, distance 1 and no stage line, a 10 by 10 block at that distance becomes 20 by
  5 in 8 counts, but is refused in 1,000. Trying would make such dancers hurry and then wait, and
  giving up would take longer.
- Should the counts that a dancer "needs" allow for rounding to thousandths? They don't. At speed
  0.5, a walk from (0, 0) to (5, 12) is said to need 26 counts, but is refused in 26 and planned in
  27. Adding a count to every such walk would overstate it for those that do fit.

## What must always hold
1. Nobody is asked to move faster than the top speed.
2. No two dancers are ever closer than the least distance, on a count or between counts.
3. Everyone begins at their own starting place, and on a formation's last count each of its spots
   has exactly one dancer.
4. Nobody is sent off the stage.
5. The sheets show exactly the plan that was checked, with a place for every count, and that plan
   is for the numbers in the file.
6. Without a safe plan for the whole show, no sheet is printed, and the message names the
   transition and the dancers in trouble.
7. When spots are out of reach, everyone whom the refusal doesn't name could have a spot of their
   own in reach.
8. Every line of a refusal is true.

## Other rules
- Exactly the top speed, exactly the least distance and the very edge of the stage are all allowed.
- A place on a sheet is a whole number of thousandths. So a slanting walk that needs the top speed
  to within about a thousandth on every count may be refused.
- A number that isn't a whole number of thousandths is refused, and never rounded. Any exact
  spelling will do, such as `1.2500` or `125e-2`.
- A sheet's `step` is rounded down. Its `x` and `y` are exact.
- A dancer who's already on a spot may be asked to step aside, or to take another.
- Only the first transition in trouble is reported, as nobody's place is known after it. Starting
  places that are too close count as trouble in transition 1.
- A refusal gives one kind of trouble. Starting places that are too close come before spots that
  are out of reach, and those come before spots that are too close.
- A refusal names every dancer in trouble, once each and in the file's order. It gives at most ten
  lines of detail, and then says how many more lines there are.
- Separate shortages of spots are all reported, each as it would be if it were the only one, in the
  order of their first dancers. A dancer who can reach no spot is a shortage of their own.
- A shortage is told as dancers who can reach too few spots, or as spots that too few dancers can
  reach if that's the smaller group. So a far spot names just its nearest dancer, if that's enough.
- A show needs a dancer and a formation, and a speed and a distance above 0.
- Dancers' names have to differ by more than case, but formations' names may repeat. No name can
  have a control character or a `#`, which begins a comment.
- A line ends with LF or CR LF. Any other line break inside a line, such as a lone CR, is refused,
  even in a comment.
- The same file always gives the same sheets.
