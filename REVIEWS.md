# Reviews

## 2027-01-06, of c6f34a2

Two bugs. No sheet broke a safety rule, and nothing panicked.

### Bug 1: neighbors who trade places are sent far across the stage at top speed

    speed 0.75
    distance 1
    stage -50 -50 to 50 50
    dancer Ann at 0 0
    dancer Bo at 1 0
    formation Swap in 32 counts
    spot 0 0 for Bo
    spot 1 0 for Ann

**Right answer:** they step around each other. Given 4 counts, the program does that itself, with
walks of under 3, and those paths are safe here too if both then hold. The spec allows detours, but
the owner asked to "prefer less walking", and no choreographer could hand out these sheets.

**What it did:** exit 0, with no warning. On count 16, Ann is at (0.770, 11.937) and Bo at
(0.230, -11.937). Each walks 23.9 to move by 1. In 64 counts, each walks 47.9.
- On `stage -6 -6 to 6 6`, they go to opposite edges and back.
- It's much the same with `decimals 1` or `2`, and it was so before there was a `decimals` line.
- One kept spot is enough. In a line of eight, spaced 1, keeping the fourth spot for the fifth
  dancer gives a walk of 23.9 too. With `distance 0.95`, the longest walk is 3.2.
- With fewer decimal places, the same swap is often refused instead. Try `decimals 2` in 64 counts,
  or `decimals 1` in 80: "Bo from (1, 0) has to move too fast". Of the counts from 8 to 128, 53 are
  refused in hundredths, 44 in tenths and none in thousandths. README.md allows the search to miss,
  but its advice of more counts makes this worse.

Mending this changes sheets of shows with no `decimals` line, which rule 13 in NOTES.md forbids as
it's worded now.

### Bug 2: a thousand dancers in whole numbers take six minutes to be refused

    print("speed 1.5\ndistance 1\ndecimals 0\nstage -99 -99 to 99 99")
    for n in range(1000): print(f"dancer D{n} at {n % 40 - 20} {n // 40 - 12}")
    print("formation F1 in 64 counts")
    for n in range(1000): print(f"spot {n % 25 - 12} {n // 25 - 20}")

**Right answer:** sheets or a refusal within about a minute, the longest wait that README.md tells
of. With `decimals 1` or `3`, the show that this Python prints is planned in 3 seconds.

**What it did:** nothing for 373 seconds, and then "No safe plan was found". That's one run of
`stet build`'s program. README.md warns that such a crowd may be refused, but not of such a wait.

### Known gaps, for the owner to decide

- **Should "needs N counts" allow for `decimals`?** This is the open question in NOTES.md. At
  `speed 0.75` with `decimals 0`, a walk of 1 in 1 count "needs 2 counts", but no number of counts
  would do. Given 100, the dancer "has to move too fast". Neither refusal mentions `decimals`.
- **Should a lone walk near the top speed always be planned?** At `speed 0.5` in tenths, (0, 0) to
  (5.6, 5.6) in 16 counts is refused. Steps of (0.3, 0.4) and (0.4, 0.3) in turn would do it.
- **Should a refusal always mention a spot that nobody can reach?** You settled that a far dancer may
  hide a far spot, but the dancer needn't be misplaced. At `speed 0.75`, three dancers stand at 0, 2
  and 4 on the x axis, and hold that line for two formations of 4 counts. The second keeps its middle
  spot for the third dancer. Mistype its first spot as `0 50`, and the refusal never mentions that
  spot. It says that the first dancer "needs 6 counts to reach spot 3 (4, 0)". The mistyped spot went
  unmentioned in 209 of 796 such shows.

### What else was tried, and held

- 12,000 random shows of up to five dancers, with every `decimals`, kept spots, groups, and stages up
  to the largest. A separate exact judge checked the safety rules and every column of the sheets.
  Refusals were checked against the show cut short, and shortages against trying every sharing-out.
- 8,000 shows in tenths with at most one soloist and a tiny distance. The search gave up on none
  whose walks could all be made in tenths.
- The four crossings that the kept-spots ticket requires, turned and with their dancers shuffled,
  6,000 times in tenths and hundredths. All were planned, as were 2,000 lone walks in whole numbers.
- 400 shows gave the same bytes with no `decimals` line, with `decimals 3`, and from a8f5722.
- Bad, repeated and late `decimals` lines, odd spellings of numbers, names that look like keywords,
  accents, a BOM, CR LF, an empty or doubled file, a folder, a full disk, and sheets piped back in.
- 10,000 counts, and bands of up to 192 dancers and 60 formations, were answered within 40 seconds.
