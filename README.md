# Formation Transition Planner

`formations` decides which dancer takes which spot in each formation, and prints a path sheet for
every dancer. Nobody goes over the top speed, and everyone keeps their distance at every instant.

    stet release -o out/formations       # builds it
    out/formations examples/octet.txt    # or - for standard input

## The file

    # A quarter turn, in meters.
    speed 0.6                 # the longest step in one count
    distance 1                # the least distance between two dancers
    stage -2 -2 to 2 2        # two opposite corners

    dancer Ann at -0.5 0
    dancer Mary Jo at 0.5 0

    formation Column in 2 counts
    spot 0 -0.5
    spot 0 0.5

Use any unit, with up to three decimal places. List as many formations as you like, in order, each
with one spot for every dancer. The `stage` line is optional. Without it, dancers stay inside the
smallest rectangle around the file's places, which may leave less room for detours than you have.

## The sheets

    Ann
    count       x       y   step
        0  -0.500   0.000         start
        1  -0.500  -0.501  0.501
        2   0.000  -0.500  0.500  Column, spot 1

    Mary Jo
    count      x      y   step
        0  0.500  0.000         start
        1  0.500  0.501  0.501
        2  0.000  0.500  0.500  Column, spot 2

Between two rows, a dancer moves in a straight line at an even pace. `step` is how far that is, or
`hold` for standing still. Spots are numbered as they're listed.

If there's no safe plan, no sheets are printed. With `speed 2` and `in 1 count`, the pair above would
be far enough apart on both counts, but not between them:

    No safe plan was found for transition 1, from the start to Column.
    Dancers in trouble: Ann and Mary Jo
      In the best try, Ann from (-0.5, 0) and Mary Jo from (0.5, 0) come too close between counts 0 and 1.

If spots are out of reach, the refusal tells of each shortage and its nearest miss. Everyone whom it
doesn't name could have a spot of their own in reach.

The exit code is 0 with sheets, 1 with no safe plan, 2 for a mistake in the file or the command, and
3 if the sheets couldn't be written.

## How it searches

Dancers get the spots in reach that make the squares of their distances add up to the least, and go
straight there. If that isn't safe, paths may bend half way, then at the quarters, and so on down to
every count, while those who come too close are pushed apart. If that fails, the dancers in trouble
try other spots. A thousand dancers take a few seconds for each transition, and longer to give up.

"No safe plan **exists**" means that places are too close together or out of reach. "No safe plan
**was found**" means that the search gave up, and it can miss a plan that's very tight. More counts,
more speed or a larger stage usually help.

## What's proved, and what's tested

**Proved:** the test of two dancers' steps says that they're safe exactly when they're at least the
least distance apart at every fraction of the count. The test of a step's length is exact too.

**Checked on every run,** by a check that's proved to accept just the plans that keep these rules
(src/plan.stet). Sheets can only be made from a plan that has passed it.
- No step is longer than the top speed.
- No two dancers are ever closer than the least distance, on a count or between counts.
- Everyone begins at their starting place, and has a place on the stage for every count.
- On a formation's last count, each of its spots has exactly one dancer.

It's also proved that no sheet is printed until the whole show has been planned.

**Only tested:** reading the file, that the sheets show the plan's numbers, that the search finds a
plan, and what a refusal says, including that no plan exists. The tests read the printed sheets back
and judge them with code of their own, for random shows and for one of a thousand dancers. They
read random refusals for spots out of reach too, and check that each line is true, that nobody is
left out, and that two wings are reported just as each is alone.
