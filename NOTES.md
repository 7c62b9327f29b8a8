# Notes

## What must always hold
1. Nobody is asked to move faster than the top speed.
2. No two dancers are ever closer than the least distance, on a count or between counts.
3. Everyone begins at their own starting place. On a formation's last count, each of its spots has
   exactly one dancer, and a kept spot has the dancer it's kept for, or a member of its group.
4. Nobody is sent off the stage.
5. The sheets show exactly the plan that was checked, and that plan is for the numbers in the file.
   Every count has a place, whose `x` and `y` have exactly the decimal places that the file asks for.
6. Without a safe plan for the whole show, no sheet is printed, and the refusal names the transition
   and the dancers in trouble. When spots are out of reach, everyone whom it doesn't name could have
   a spot of their own that they may take, in reach.
7. Every line of a refusal is true, so "No safe plan exists" is never said of a show that has one.
8. If spots are kept for just one dancer, a show is never refused for reach when its spots can be
   shared out with every walk in reach.
9. The same file always gets the same answer, so the search is limited by its work and never by a
   clock. A file with no `decimals` line gets the same answer as with `decimals 3`.

## Other rules

### The file
- A length is at most 100,000, and a transition is at most 10,000 counts.
- A show needs a dancer and a formation, and a speed and a distance above 0.
- A length is never rounded, and any exact spelling will do, such as `1.2500` or `125e-2`. Counts and
  `decimals` are spelled as whole numbers, so `decimals 1.0` is a mistake.
- The names of dancers and groups all have to differ by more than case, and the later line of two
  is the mistake. Formations' names may repeat. No name can have a control character or a `#`.
- Other lines may come between a `group` and its `member` lines. A group needn't have a spot.
- A line ends with LF or CR LF. Any other line break inside a line, such as a lone CR, is refused,
  even in a comment.

### The paths
- Exactly the top speed, exactly the least distance and the very edge of the stage are all allowed.
  But a walk that needs the top speed to within the last decimal place on every count may be refused.
- If everyone can safely walk evenly by the nearest places that can be printed, they do. Otherwise a
  place is rounded from the bends on either side of it, which are rounded too.
- A dancer who's already on a spot may be asked to step aside, or to take another.
- Other spots are tried before a move that failed is tried on a leash. If a leash takes fewer counts,
  everyone in the move arrives early and holds, even those who walk straight.

### The wait
- A thousand dancers get sheets or a refusal for a transition within a minute.
- If a wrong count puts a long show's last formation out of reach, the refusal takes at most twice
  as long as planning the corrected show.
- A show of over 1,000 spots in all, whose kept spots can't be planned as a whole, doesn't start over
  from its first formation. That could find a plan by luck, but a quick refusal comes first.

### Refusals
- A refusal gives one kind of trouble. Starting places that are too close come first, as trouble in
  transition 1. Then come spots that are sure to be out of reach, and then spots that are too close.
  Last is anything that the search gave up on, which includes a shortage that another earlier choice
  might have avoided.
- When several tries find no safe paths, the one that got furthest into the show is told. A move that
  fails on a leash too is told of as it was tried in all its counts.
- If spots that are too close couldn't all be reached, dancers are named for the nearest that they
  may take.
- Reach goes by the speed alone, whatever the `decimals`.
- A shortage after the first transition is told from where the best try left the dancers. If that
  try stopped short of a formation with kept spots, it's told from where they were heading.
- Separate shortages are each told as they would be alone, in the order of their first dancers. A
  dancer who can reach no spot is a shortage of their own.
- A shortage is told as dancers who can reach too few spots, or as spots that too few dancers can
  reach if that's the smaller group. So a far spot names just its nearest dancer, if that's enough.
  If it isn't, all who are still short of a spot are named.
- A refusal gives at most ten lines of detail, and then "And N more". The line about `decimals` isn't
  one of the ten and comes last, and a "too fast" that's left out doesn't bring it.
- A refusal spells a dancer's or a group's name as it was declared.
