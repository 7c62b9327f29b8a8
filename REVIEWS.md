# Reviews

## 2027-01-06, of c6f34a2

Two bugs. No sheet broke a safety rule, and nothing panicked.

### Bug 1: neighbors who trade places are sent far across the stage at top speed

    speed 0.75
    distance 1
    stage -50 -50 to 50 50
    dancer Ann at 0 0
    dancer Bo at 1 0
    formation Swap in 32 counts
    spot 0 0 for Bo
    spot 1 0 for Ann

**Right answer:** they step around each other. Given 4 counts, the program does that itself, with
walks of under 3, and those paths are safe here too if both then hold. The spec allows detours, but
the owner asked to "prefer less walking", and no choreographer could hand out these sheets.

**What it did:** exit 0, with no warning. On count 16, Ann is at (0.770, 11.937) and Bo at
(0.230, -11.937). Each walks 23.9 to move by 1. In 64 counts, each walks 47.9.
- On `stage -6 -6 to 6 6`, they go to opposite edges and back.
- It's much the same with `decimals 1` or `2`, and it was so before there was a `decimals` line.
- One kept spot is enough. In a line of eight, spaced 1, keeping the fourth spot for the fifth
  dancer gives a walk of 23.9 too. With `distance 0.95`, the longest walk is 3.2.
- With fewer decimal places, the same swap is often refused instead. Try `decimals 2` in 64 counts,
  or `decimals 1` in 80: "Bo from (1, 0) has to move too fast". Of the counts from 8 to 128, 53 are
  refused in hundredths, 44 in tenths and none in thousandths. README.md allows the search to miss,
  but its advice of more counts makes this worse.

Mending this changes sheets of shows with no `decimals` line, which rule 13 in NOTES.md forbids as
it's worded now.

### Bug 2: a thousand dancers in whole numbers take six minutes to be refused

    print("speed 1.5\ndistance 1\ndecimals 0\nstage -99 -99 to 99 99")
    for n in range(1000): print(f"dancer D{n} at {n % 40 - 20} {n // 40 - 12}")
    print("formation F1 in 64 counts")
    for n in range(1000): print(f"spot {n % 25 - 12} {n // 25 - 20}")

**Right answer:** sheets or a refusal within about a minute, the longest wait that README.md tells
of. With `decimals 1` or `3`, the show that this Python prints is planned in 3 seconds.

**What it did:** nothing for 373 seconds, and then "No safe plan was found". That's one run of
`stet build`'s program. README.md warns that such a crowd may be refused, but not of such a wait.

### Known gaps, for the owner to decide

- **Should "needs N counts" allow for `decimals`?** This is the open question in NOTES.md. At
  `speed 0.75` with `decimals 0`, a walk of 1 in 1 count "needs 2 counts", but no number of counts
  would do. Given 100, the dancer "has to move too fast". Neither refusal mentions `decimals`.
- **Should a lone walk near the top speed always be planned?** At `speed 0.5` in tenths, (0, 0) to
  (5.6, 5.6) in 16 counts is refused. Steps of (0.3, 0.4) and (0.4, 0.3) in turn would do it.
- **Should a refusal always mention a spot that nobody can reach?** You settled that a far dancer may
  hide a far spot, but the dancer needn't be misplaced. At `speed 0.75`, three dancers stand at 0, 2
  and 4 on the x axis, and hold that line for two formations of 4 counts. The second keeps its middle
  spot for the third dancer. Mistype its first spot as `0 50`, and the refusal never mentions that
  spot. It says that the first dancer "needs 6 counts to reach spot 3 (4, 0)". The mistyped spot went
  unmentioned in 209 of 796 such shows.

### What else was tried, and held

- 12,000 random shows of up to five dancers, with every `decimals`, kept spots, groups, and stages up
  to the largest. A separate exact judge checked the safety rules and every column of the sheets.
  Refusals were checked against the show cut short, and shortages against trying every sharing-out.
- 8,000 shows in tenths with at most one soloist and a tiny distance. The search gave up on none
  whose walks could all be made in tenths.
- The four crossings that the kept-spots ticket requires, turned and with their dancers shuffled,
  6,000 times in tenths and hundredths. All were planned, as were 2,000 lone walks in whole numbers.
- 400 shows gave the same bytes with no `decimals` line, with `decimals 3`, and from a8f5722.
- Bad, repeated and late `decimals` lines, odd spellings of numbers, names that look like keywords,
  accents, a BOM, CR LF, an empty or doubled file, a folder, a full disk, and sheets piped back in.
- 10,000 counts, and bands of up to 192 dancers and 60 formations, were answered within 40 seconds.

## 2027-01-07, of 4e38660

Two new bugs, both in refusals of shows with kept spots, and more inputs for the two above. No sheet
that was judged broke a safety rule, and nothing panicked. Times are of `stet build`'s program.

### Bug 3: a refusal blames a soloist, and leaves out the dancers who cause the trouble

The last line repeats the spot before it, and should have been `spot 17 0`.

    speed 1
    distance 1
    stage -20 -20 to 20 20
    dancer Ann at 0 0
    dancer Bo at 4 0
    dancer Cy at 3 1
    dancer Dee at 15 0
    dancer Eli at 17 0
    formation Open in 4 counts
    spot 0 2
    spot 2 1
    spot 4 0
    spot 15 0
    spot 17 0
    formation Bow in 4 counts
    spot 5 2 for Ann
    spot 0 0
    spot 0 2
    spot 15 0
    spot 15 0

**Right answer:** "No safe plan exists", as Dee and Eli "would be 0 apart". The spec says to name the
"dancers causing trouble". Ann causes none: correct the last line alone, and the show is planned, with
Ann on her spot and no step of hers over 0.8. Without `for Ann`, the program gives that very refusal.

**What it did:** it named neither Dee, Eli nor the repeated spot, and sent the user to change a move
that needs no change.

    No safe plan was found for transition 2, from Open to Bow.
    Dancers in trouble: Ann
      In the best try, Ann from (0, 0) has to move too fast between counts 0 and 1.

- README.md allows the lines to tell of an earlier move "that couldn't be made safe", which a kept
  spot calls for. Ann's spot doesn't call for that move, as the corrected show's sheets prove.
- The same words hide other trouble. Put Eli and both of his spots at `19 0`, keep Open's `15 0` for
  Dee, and in Bow keep `15 0` for Eli and `19 0` for Dee. Those two have no time to get past each
  other, and only Ann is named.
- With `spot 17 10` as the last line, Eli is rightly named, but so is Ann, who "can reach no spot".
- Of 3,820 random shows that were planned, repeating a spot in a far wing got 21 refusals that named
  only dancers outside that wing. A spot out of reach there got 43 that named such dancers as well.

### Bug 4: one wrong count at the end of a band's show takes over two minutes to be refused

    print("speed 0.75\ndistance 0.8\nstage -9 -9 to 60 60")
    for n in range(300): print(f"dancer D{n} at {n % 20 * 2} {n // 20 * 2}")
    for f in range(1, 91):
        print(f"formation F{f} in {1 if f == 90 else 32} counts")
        for n in range(300):
            kept = " for D0" if (f % 6, n) in [(3, 299), (0, 0)] else ""
            print(f"spot {n % 20 * 2 + f % 2} {n // 20 * 2 + f % 2}{kept}")

**Right answer:** the refusal, in seconds. Nobody can reach any spot of F90 in 1 count, whoever stood
where. With 32 counts there, the whole show is planned in 9 seconds. With no `for`, it's refused in 2.
README.md tells of "up to a minute" for a thousand dancers in two transitions, and this is 300 with
one soloist.

**What it did:** nothing for 141 seconds, and then the right refusal. A like show of 200 dancers and
60 formations is planned in 3 seconds, and refused in 29.

### More inputs for bugs 1 and 2

Both of these have `speed 0.75`, `distance 0.8`, and a block that makes a half turn: each spot is a
starting place, kept for the dancer opposite.
- **Far detours don't need dancers at exactly the least distance,** which is the case that README.md
  gives. Nine dancers stand 3 by 3, spaced 1, on `stage -50 -50 to 50 50`. In 12 counts, nobody walks
  more than 8.1. In 64, the dancer from (0, 0) goes to (2, 2) by way of (-16.689, 16.964), and walks
  47.8. Even spaced 1.5, a block of 6 by 4 has a walk of 46.3 in 64 counts, where 12 does in 16.
- **Slow refusals don't need `decimals 0`.** A block of 40 by 25, spaced 1.5, on
  `stage -99 -99 to 99 99`, with 128 counts and `decimals 1`, took 158 seconds to be refused.

### Known gaps, for the owner to decide

- **Should a refusal say when there's no `stage` line?** If all of a file's places are in one row,
  the stage has no depth, so nobody can pass. The kept-spots ticket's own pair, who trade places 4
  apart in 8 counts, then "come too close", and nothing in the refusal points to the stage. With
  `stage 0 -1 to 4 1`, they're planned.

### What else was tried, and held

- 2,000 shows of 6 to 32 dancers in lines, blocks, rings and vees, with up to ten formations, and
  spots kept for nobody, a soloist, three dancers, a group or everyone. A separate exact judge checked
  each set of sheets for speed, distance, the stage and who's on which spot.
- 3,000 shows of up to 40 dancers and 12 formations, built around a known safe plan, and judged the
  same way. None was told that no plan exists, or refused for reach. The search gave up on 12.
- 600 shows with no `for`, half with no `stage` line, gave the same bytes as 9df34a1, from before
  there were kept spots. Keeping every spot for a group of everyone changed no exit code.
- Up to 1,000 dancers with a known way in reach to spots kept four formations ahead. The search gave
  up only when 500 or all of the 1,000 had spots, within 10 seconds.
- Names with no-break spaces, `ß`, Greek and Persian letters, digits, or `for` in them. A file cut
  short at every byte, one in UTF-16, and one read through a link or a pipe.
