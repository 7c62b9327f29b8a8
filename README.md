# Formation Transition Planner

`formations` is a command for choreographers. You give it a file with your dancers and a series of
formations. It decides who takes which spot, and prints a path sheet for each dancer that says where
to be on every count. Nobody goes over your top speed, and everyone keeps their distance at every
instant. If it can't find a safe plan, it says who is in trouble and prints no sheets.

## Plan a show

The file examples/duet.txt has two dancers who make a quarter turn:

    # A quarter turn, in meters.
    speed 0.6                 # the longest step in one count
    distance 1                # the least distance between two dancers
    stage -2 -2 to 2 2        # two opposite corners

    dancer Ann at -0.5 0
    dancer Mary Jo at 0.5 0

    formation Column in 2 counts
    spot 0 -0.5
    spot 0 0.5

From this folder, build the program with Stet, and then run it on that file:

    stet release -o out/formations
    out/formations examples/duet.txt

It prints these sheets:

    Ann
    count       x       y   step
        0  -0.500   0.000         start
        1  -0.500  -0.501  0.501
        2   0.000  -0.500  0.500  Column, spot 1

    Mary Jo
    count      x      y   step
        0  0.500  0.000         start
        1  0.500  0.501  0.501
        2  0.000  0.500  0.500  Column, spot 2

Between two rows, a dancer moves in a straight line at an even pace. `step` is how far that is,
rounded down, or `hold` for standing still. `x` and `y` are exact, and spots are numbered as they're
listed. A larger show is in examples/octet.txt. To read a show from standard input, give `-` as the
file.

The exit code is 0 with sheets, 1 with no safe plan, 2 for a mistake in the file or the command, and
3 if the sheets couldn't be written.

## If your show is refused

A refusal names a transition, which is the move into a formation, and the dancers in trouble. Its
first line says which of two kinds it is.

### "No safe plan exists"

The show has to change, because places are too close together or spots are out of reach. The duet
gets this refusal with `in 1 count`:

    No safe plan exists for transition 1, from the start to Column.
    Dancers in trouble: Ann and Mary Jo
      Ann from (-0.5, 0) can reach no spot in 1 count.
      The nearest miss is Ann from (-0.5, 0), who needs 2 counts to reach spot 1 (0, -0.5).
      Mary Jo from (0.5, 0) can reach no spot in 1 count.
      The nearest miss is Mary Jo from (0.5, 0), who needs 2 counts to reach spot 1 (0, -0.5).

- **If places are too close,** move them apart or lower the `distance`.
- **If spots are out of reach,** give the move at least the counts that the nearest miss needs, raise
  the `speed`, or move the spot. Only the spots that a dancer may take are counted, so it can also
  help to keep fewer spots.

The refusal tells of each shortage of spots, and everyone whom it doesn't name could have a spot of
their own in reach. A far dancer and a far spot can count as one shortage, so you may only hear of
the spot once you've moved the dancer.

### "No safe plan was found"

The search gave up, and there may be a plan all the same. With `speed 2` and `in 1 count`, the duet
would be far enough apart on both counts, but not between them:

    No safe plan was found for transition 1, from the start to Column.
    Dancers in trouble: Ann and Mary Jo
      In the best try, Ann from (-0.5, 0) and Mary Jo from (0.5, 0) come too close between counts 0 and 1.

Try these, in order:
1. **Give a larger `stage`, or slightly wider spacing.** The search misses most when dancers stand at
   exactly the least distance against the stage's edge, which is where a file with no `stage` line
   puts them. If such a file's places are all in one row, nobody has room to pass.
2. **Give more counts or more speed.** That usually helps, though a large tangle that's planned in a
   few counts can be refused in many.
3. **Ask for more decimal places,** if you asked for fewer than three.
4. **Look at the other dancers, and at earlier moves.** Those who are named are in trouble in the best
   try, but they may not be the cause. If the formation's kept spots call for an earlier move that
   couldn't be made safe, the lines tell of that move.

### In either kind

The transition that's named is the first at which the show, cut off there, couldn't be planned. In a
show of more than 1,000 spots in all, those that the try at the whole show got through are passed
over.

With `decimals` 0, 1 or 2, a refusal that shows a "needs" or a "too fast" ends with a line like one of
these:

    With decimals 1, walks may take more counts. A step along an axis is at most 0.7.
    With decimals 0, nobody can move at this speed.

## Write your own show

Use any unit, with up to three decimal places. List as many formations as you like, in order, each
with one spot for every dancer. A `#` begins a comment. The `stage` line is optional. Without it,
dancers stay inside the smallest rectangle around the file's places, which may leave less room for
detours than you have.

A spot can be kept for a dancer or a group:

    group Reds
    member Ann
    member Bo

    formation Bow in 8 counts
    spot 0 0 for Mary Jo      # she takes this one, and no other
    spot 2 0 for Reds         # any member
    spot 4 0                  # anyone

A `member` joins the latest `group`, and a dancer may be in several. Names match regardless of case,
and may be used before they're declared. It's a mistake if a formation's kept spots can't all go to
different dancers.

The sheets have three decimal places, unless a line anywhere in the file asks for fewer:

    decimals 1                # 0, 1, 2 or 3

An even walk from 0 to 1 in three counts then reads 0.0, 0.3, 0.7, 1.0. It's a mistake if a starting
place or a spot needs more decimal places than that. The speed, the distance and the stage may still
have three. The limits hold for the numbers as they're printed, so **fewer places can take more counts
or more room**. At `speed 0.75` in tenths, a step along an axis is at most 0.7, and in whole numbers
nobody could move at all.

## How it searches

Dancers get the spots in reach that make the squares of their distances add up to the least, and go
straight there. If that isn't safe, paths may bend half way, then at the quarters, and so on down to
every count, while those who come too close are pushed apart. If that fails, the dancers in trouble
try other spots.

Pushing can send dancers far away when they have counts to spare. So if a detour adds more than twice
the least distance to anyone's walk, or no safe paths were found, the move is tried again with
everyone on a leash around their straight line, in only as many counts as that calls for. They then
hold until the formation's count. The leash begins at the least distance, and grows by half until the
paths are safe.

With kept spots, the search first shares out the spots of all the formations together, for the least
sum of squares that it can find with every walk in reach. If spots are kept for just one dancer, it's
sure to find a way in reach if there is one. With more dancers or groups, they trade stretches of
their routes. If spots are still out of reach, the refusal says "exists" only when they would be even
were none kept, or even if each dancer had their pick of the earlier spots that they may take.

In the code, src/planner.stet has the order of the tries, src/verdict.stet chooses which trouble to
tell, and src/effort.stet has every limit on how long the search goes on.

## Limits

**Waiting.** A thousand dancers take a few seconds for each transition. The work on one is limited,
so a crowd that jams is refused in about 20 seconds, even if more pushing might free it. With kept
spots, a thousand dancers take several times as long, and about a minute to be refused after two
transitions.

**Many kept spots.** The search gives up after 1,000 rounds of trading, or sooner in a large show,
where it makes about 2,500 trades for 100 dancers, and 4 for 1,000. If dancers then can't get past
each other, it shares the spots out again up to 150 times, or until it has tested 60 million steps.

**Few decimal places.** Paths only ever go by places that the sheets can show. The search gives up
more often where those are about as far apart as a step or the least distance, as for a crowd with
`decimals 0` in meters.

**Detours.** These aren't the shortest there are. But the limits below hold in any counts up to 128,
at `speed 0.75` and with `decimals` 1, 2 or 3:

| Move | From | No walk is over |
|-|-|-|
| Two neighbors 1 apart trade places, at `distance 1` | 4 counts | 4 |
| A 3 by 3 block, spaced 1, makes a half turn, at `distance 0.8` | 12 counts | 10 |
| A 6 by 4 block, spaced 1.5, does the same | 16 counts | 16 |

With up to eight dancers and time and room to spare, expect no detour to add more than ten times the
least distance, or somewhat more with `decimals 0`.

**Large tangles.** The leashes get a few seconds' work for each transition. If none succeeds, the far
detour stays, and only the top speed and the stage limit it. Leashes still help a hundred dancers who
all cross in a half turn, but not two hundred, who may walk 80 out of their way. Give such a move
fewer counts, and add a formation that holds.

## What's proved, and what's tested

Stet's prover checks a rule for every possible file, while a test only tries some.

**These are proved of the sheets,** from the bytes that are read to the bytes that are printed:
- The plan is for the file's own speed, distance, stage, decimals, dancers and formations, and no
  line of the file is passed over. What a number's spelling means is left to the standard library.
- A spot is kept exactly when its line says so, and for nobody but the dancer or the group's members
  that it names. Which spellings are the same name is left to the standard library too.
- No step is longer than the top speed.
- No two dancers are ever closer than the least distance, on a count or at any fraction of one.
- Everyone begins at their starting place, and has a place on the stage for every count.
- On a formation's last count, each of its spots has exactly one dancer. A kept spot has the dancer
  it's kept for, or a member of its group.
- Each sheet has its dancer's name, and then a row for every count, which begins with that count and
  the plan's exact `x` and `y`, with just the decimal places that the file asks for.
- Nothing is printed until the whole show has been planned, and for a show, the exit code is 0 just
  when its sheets were written.

The plan also goes through one last check on every run (src/plan.stet). It's proved to accept just
the plans that keep those rules, and the search is proved to find none that it would refuse.

**These are proved of a refusal:**
- It comes with no sheets, and names someone. The trouble that was found is in the transition whose
  number it gives, or if the search gave up, perhaps in an earlier one.
- If it says that no safe plan **exists**, then no safe paths get as far as that formation, even with
  three decimal places, and however the spots are shared out among those who may take them.
- It names just the dancers in the trouble that was found, once each and in the file's order.
- Places that are found too close are so, and no such pair is left out. If the formation that's named
  has spots too close together, the refusal says that no safe plan exists.
- A shortage is real: its dancers can reach too few spots, or its spots can be reached by too few
  dancers. Its nearest miss is the nearest. Only spots that a dancer may take are counted.
- The counts that a dancer "needs" are the fewest that cover the distance at the top speed. Keeping
  to the sheets' decimal places may take more.
- When spots are out of reach, everyone who isn't named could have a spot of their own in reach, and
  one that they may take.
- If the search gave up, its faults are those of one try, and nobody at fault in it is left out.

Three things behind a refusal aren't proved:
- It's only tested that everyone who's listed in a group is taken for a member of it. "Exists" and
  the shortages rely on that.
- The dancers might not be able to get to the places that they're said to come from. After the first
  transition, it's only proved that each is on a different spot of the formation before.
- It's only tested that the indented lines, and the line about `decimals`, say what was found.

**These are only tested:**
- A good file is accepted, and the right thing is said of a bad one.
- `decimals 3` gets the same answer as no `decimals` line, and an even walk goes by the nearest places.
- An odd line break, such as a lone CR, can't hide a line. The proofs only know LF and CR LF.
- The search finds a plan, prefers near spots, and ends without a crash. Its arithmetic is checked as
  it runs, so an overflow would stop it before any sheet is printed.
- One dancer's kept spots are never refused for reach when there's a way, and "exists" is said when a
  dancer can't get to their own spot by any earlier ones. Both are tested on small shows against
  trying every way.
- Dancers can trade places, reverse a line and cross a ring, in thousandths and in tenths.
- Detours are no longer than this page says. The three moves above are tried in every count, and
  small moves at random.
- A refusal comes in good time, for a long show with a wrong count and for crowds that jam.
- In small shows, a typo far from the kept spots gets only the dancers near it named.
- A sheet's `step` column is right, and so are the formation and spot that are named beside it.
- A refusal has the right names for the formations and for whom a spot is kept. It tells of the right
  transition and kind of trouble first, tells a shortage from its smaller side, and reports two wings
  of the stage just as it would each alone.

The tests read the sheets and refusals of random shows, from thousandths to the largest stage, and
judge them with code of their own. That uses whole numbers, and finds the very instant when two
dancers are nearest. A script judges the paths of a thousand dancers exactly too.

To check a change, run `stet prove --thorough` and then `stet test --thorough --scripts`. To time more
crowds than those have time for, run `PROGRAM=out/formations slow/jams.py`.
