# Notes

## Open questions
- Does rule 15 outrank a quick refusal? A show of over 1,000 spots in all, whose kept spots can't be
  planned as a whole, no longer starts over from its first formation, as that took minutes. Starting
  over could find a plan by luck, so such a show might now get other sheets, or none. Tried on small
  shows, the shortcut lost 1 plan in 25,000, and changed no straight one.

## What must always hold
1. Nobody is asked to move faster than the top speed.
2. No two dancers are ever closer than the least distance, on a count or between counts.
3. Everyone begins at their own starting place, and on a formation's last count each of its spots
   has exactly one dancer.
4. Nobody is sent off the stage.
5. The sheets show exactly the plan that was checked, with a place for every count, and that plan
   is for the numbers in the file.
6. Without a safe plan for the whole show, no sheet is printed, and the message names the
   transition and the dancers in trouble.
7. When spots are out of reach, everyone whom the refusal doesn't name could have a spot of their
   own that they may take, in reach.
8. Every line of a refusal is true.
9. On a formation's last count, each kept spot has the dancer it's kept for, or a member of its
   group.
10. "No safe plan exists" is never said of a show that has one.
11. If spots are kept for just one dancer, a show is never refused for reach when its spots can be
    shared out with every walk in reach.
12. Every `x` and `y` on a sheet has exactly the decimal places that the file asks for.
13. A show with no `decimals` line gets the same sheets or refusal as with `decimals 3`.
14. The same file always gets the same answer.
15. A change to the search may move bent paths. But a show in which everyone walks straight keeps its
    sheets, and ordinary shows are refused no more often.

## Other rules
- Exactly the top speed, exactly the least distance and the very edge of the stage are all allowed.
- Paths are planned in the sheets' own decimal places, so rules 1 to 5 hold of the printed numbers.
  A show that has a plan in thousandths may be refused with fewer places.
- A walk that needs the top speed to within the last decimal place on every count may be refused.
- If everyone can safely walk evenly by the nearest places that can be printed, they do. Otherwise a
  place is rounded from the bends on either side of it, which are rounded too.
- `decimals` takes a whole number, spelled as counts are, so `decimals 1.0` is a mistake.
- A number that isn't a whole number of thousandths is refused, and never rounded. Any exact
  spelling will do, such as `1.2500` or `125e-2`.
- A sheet's `step` is rounded down. Its `x` and `y` are exact.
- A dancer who's already on a spot may be asked to step aside, or to take another.
- Starting places that are too close count as trouble in transition 1.
- If a wrong count puts a long show's last formation out of reach, the refusal takes at most twice
  as long as planning the corrected show.
- A thousand dancers get sheets or a refusal for a transition within a minute. The search is limited
  by its work, and never by a clock.
- A shortage after the first transition is told from where the best try left the dancers. If that
  try stopped short of a formation with kept spots, it's told from where they were heading.
- When several tries find no safe paths, the one that got furthest into the show is told.
- Other spots are tried before a move that failed is tried on a leash.
- When a move is tried again in fewer counts, everyone in it arrives early and holds, even those who
  walk straight. If that fails too, the refusal tells of the try in all its counts.
- Reach, and the counts that a dancer "needs", go by the speed alone, whatever the `decimals`.
- The line about `decimals` isn't one of the ten lines of detail, and follows "And N more". A "too
  fast" that's among those left out doesn't bring it.
- A refusal gives one kind of trouble. Starting places that are too close come before spots that
  are sure to be out of reach. Spots that are too close come next, before anything that the search
  gave up on, which includes a shortage that another earlier choice might have avoided.
- If spots that are too close couldn't all be reached, dancers are named for the nearest that they
  may take.
- A refusal names every dancer in trouble, once each and in the file's order. It gives at most ten
  lines of detail, and then says how many more lines there are.
- Separate shortages of spots are all reported, each as it would be if it were the only one, in the
  order of their first dancers. A dancer who can reach no spot is a shortage of their own.
- A shortage is told as dancers who can reach too few spots, or as spots that too few dancers can
  reach if that's the smaller group. So a far spot names just its nearest dancer, if that's enough.
  If it isn't, all who are still short of a spot are named.
- A length is at most 100,000, and a transition is at most 10,000 counts.
- A show needs a dancer and a formation, and a speed and a distance above 0.
- The names of dancers and groups all have to differ by more than case, and the later line of two
  is the mistake. Formations' names may repeat. No name can have a control character or a `#`, which
  begins a comment.
- Other lines may come between a `group` and its `member` lines. A group needn't have a spot.
- A refusal spells a dancer's or a group's name as it was declared.
- A line ends with LF or CR LF. Any other line break inside a line, such as a lone CR, is refused,
  even in a comment.
