# Notes

## Open questions
- Which transition is named if a kept spot can only be reached by way of an earlier move that the
  search can't make safe? The kept spot's, as the show cut off before it has a plan. But the lines
  tell of that earlier move, with its own counts, since reach isn't what's wrong.
- Must a refusal say "exists" whenever no earlier choice would help? That can take trying every
  choice, so it's said in the cases that README.md lists. Other shortages get "was found", as when
  two soloists both need the same earlier spot.

## What must always hold
1. Nobody is asked to move faster than the top speed.
2. No two dancers are ever closer than the least distance, on a count or between counts.
3. Everyone begins at their own starting place, and on a formation's last count each of its spots
   has exactly one dancer.
4. Nobody is sent off the stage.
5. The sheets show exactly the plan that was checked, with a place for every count, and that plan
   is for the numbers in the file.
6. Without a safe plan for the whole show, no sheet is printed, and the message names the
   transition and the dancers in trouble.
7. When spots are out of reach, everyone whom the refusal doesn't name could have a spot of their
   own that they may take, in reach.
8. Every line of a refusal is true.
9. On a formation's last count, each kept spot has the dancer it's kept for, or a member of its
   group.
10. "No safe plan exists" is never said of a show that has one.
11. If spots are kept for just one dancer, a show is never refused for reach when its spots can be
    shared out with every walk in reach.

## Other rules
- Exactly the top speed, exactly the least distance and the very edge of the stage are all allowed.
- A place on a sheet is a whole number of thousandths. So a slanting walk that needs the top speed
  to within about a thousandth on every count may be refused.
- A number that isn't a whole number of thousandths is refused, and never rounded. Any exact
  spelling will do, such as `1.2500` or `125e-2`.
- A sheet's `step` is rounded down. Its `x` and `y` are exact.
- A dancer who's already on a spot may be asked to step aside, or to take another.
- A refusal names the first transition at which the show, cut off there, couldn't be planned.
  Starting places that are too close count as trouble in transition 1.
- A shortage after the first transition is told from where the best try left the dancers.
- A move that the search gives up on isn't tried in fewer counts.
- The counts that a dancer "needs" don't allow for rounding to thousandths.
- A refusal gives one kind of trouble. Starting places that are too close come before spots that
  are out of reach, and those come before spots that are too close.
- A refusal names every dancer in trouble, once each and in the file's order. It gives at most ten
  lines of detail, and then says how many more lines there are.
- Separate shortages of spots are all reported, each as it would be if it were the only one, in the
  order of their first dancers. A dancer who can reach no spot is a shortage of their own.
- A shortage is told as dancers who can reach too few spots, or as spots that too few dancers can
  reach if that's the smaller group. So a far spot names just its nearest dancer, if that's enough.
  If it isn't, all who are still short of a spot are named.
- A length is at most 100,000, and a transition is at most 10,000 counts.
- A show needs a dancer and a formation, and a speed and a distance above 0.
- The names of dancers and groups all have to differ by more than case, and the later line of two
  is the mistake. Formations' names may repeat. No name can have a control character or a `#`, which
  begins a comment.
- Other lines may come between a `group` and its `member` lines. A group needn't have a spot.
- A refusal spells a dancer's or a group's name as it was declared.
- A line ends with LF or CR LF. Any other line break inside a line, such as a lone CR, is refused,
  even in a comment.
- The same file always gives the same sheets.
