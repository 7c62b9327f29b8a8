// Lays out everyone's path through one transition, once it's known who goes where.
//
// Paths begin as straight lines. If those aren't safe, each may bend half way, then at the
// quarters, and so on down to every count, so dancers get no more bends than the search needs.
import random
import ./effort
import ./faults { Fault, is_fault_of, leave_nobody_out }
import ./geometry { Point }
import ./grid { Decimals }
import ./nudge { Leg }
import ./plan { Frame, can_be_printed, is_on_grid, is_on_stage, obeys_limits }
import ./show { Counts, Limits }

// A frame for each count from 0, and what's still wrong with them. `work` is how many times a
// dancer's step was tested along the way. In a jam, mending takes longer, so the dancers in each
// breach are counted instead.
pub data Attempt { frames: List<Frame>, faults: List<Fault>, work: Int }

// Keeps each dancer's bends within `length` of their place in `homes`, which has a frame for every
// count.
pub data Leash { homes: List<Frame>, length: Int }

// A count on which paths may bend, and where everyone is then.
type Bend { count: Int, frame: Frame }

// Whether the attempt leaves `from` in time to arrive on the last count, and owns up to its faults.
pub spec fn Attempt.is_honest(self, limits: Limits, from: Frame, counts: Counts) -> Bool {
  @frames.size == counts + 1
    and @frames[0] == from
    and (every frame in @frames { frame.size == from.size })
    and can_be_printed(limits, @frames)
    and @faults.is_empty() == obeys_limits(limits, @frames)
    and leave_nobody_out(@faults, limits, @frames)
    and every fault in @faults { is_fault_of(fault, limits, @frames) }
}

spec fn are_in_order(bends: [Bend]) -> Bool {
  bends.size >= 2
    and bends[0].count == 0
    and every end in 1..bends.size { bends[end - 1].count < bends[end].count }
}

spec fn has_everyone(limits: Limits, dancers: Int, frame: [Point]) -> Bool {
  frame.size == dancers and is_on_stage(limits, frame) and is_on_grid(limits.decimals, frame)
}

// Pushing stops once the work is over `work_limit`.
pub fn lay_out(
  limits: Limits,
  from: Frame,
  to: Frame,
  counts: Counts,
  work_limit: Int,
  leash: Leash? = none,
) -> Attempt {
  proved require from.size == to.size, is_on_stage(limits, from), is_on_stage(limits, to)
  proved require is_on_grid(limits.decimals, from), is_on_grid(limits.decimals, to)
  claim result.is_honest(limits, from, counts) and result.frames[counts] == to

  var bends: List<Bend> = [Bend { count: 0, frame: from }, Bend { count: counts, frame: to }]
  var work = 0
  loop {
    invariant every bend in bends { has_everyone(limits, from.size, bend.frame) }

    frames = fill_in(limits.decimals, bends)
    found = faults.find(limits, frames)
    work += counts * from.size
    if found.is_empty() or bends.size == frames.size {
      return Attempt { frames, faults: found, work }
    }

    bends = halve_legs(bends, frames)
    limit = if bends.size == frames.size {
      work_limit
    } else {
      work + (work_limit - work) / effort.early_share
    }

    settle(limits, edit bends, leash, limit, edit work)
  }
}

// Returns a frame for every count, with everyone going straight at an even pace.
pub fn even_walks(decimals: Decimals, from: Frame, to: Frame, counts: Counts) -> List<Frame> {
  proved require from.size == to.size, is_on_grid(decimals, from), is_on_grid(decimals, to)

  fill_in(decimals, [Bend { count: 0, frame: from }, Bend { count: counts, frame: to }])
}

fn halve_legs(bends: [Bend], frames: [Frame]) -> List<Bend> {
  proved require are_in_order(bends)
  claim are_in_order(result) and result[result.size - 1].count == bends[bends.size - 1].count
  claim every bend in result {
    0 <= bend.count < frames.size and bend.frame == frames[bend.count]
  }

  var counts: List<Int> = [0]
  for end in 1..bends.size {
    invariant counts.size >= end
      and counts[0] == 0
      and counts[counts.size - 1] == bends[end - 1].count >= 0
    invariant every i in 1..counts.size { counts[i - 1] < counts[i] }

    middle = (bends[end - 1].count + bends[end].count) / 2
    if middle > bends[end - 1].count { counts.push(middle) }
    counts.push(bends[end].count)
  }

  counts.map(count => Bend { count, frame: frames[count] })
}

// Whether just the places at the inner bends have changed, and none has left the stage or the grid.
spec fn are_nudged(limits: Limits, was: [Bend], now: [Bend]) -> Bool {
  now.size == was.size > 0
    and now[0] == was[0]
    and now[now.size - 1] == was[now.size - 1]
    and every i in 0..now.size {
      now[i].count == was[i].count
        and now[i].frame.size == was[i].frame.size
        and (if is_on_stage(limits, was[i].frame) { is_on_stage(limits, now[i].frame) })
        and if is_on_grid(limits.decimals, was[i].frame) {
          is_on_grid(limits.decimals, now[i].frame)
        }
    }
}

// Mends breaches until there are none, or the rounds or the work run out. Mending one may cause
// others.
fn settle(limits: Limits, edit bends: [Bend], leash: Leash?, work_limit: Int, edit work: Int) {
  proved require bends.size >= 2
  claim are_nudged(limits, old bends, bends)

  // Each leg goes by the index of the bend that ends it.
  last = bends.size - 1
  var is_due = List.filled_by(bends.size, end => end > 0)

  // The seed is fixed, so that a file always gives the same sheets.
  var rng = random.new(1)
  for _ in 0..effort.max_pushing_rounds {
    if not is_due.has(true) or work > work_limit { return }
    for end in 1..=last {
      if not is_due[end] { continue }
      counts = bends[end].count - bends[end - 1].count
      leg = Leg { counts, is_start_free: end > 1, is_end_free: end < last }
      breaches = faults.breaches(limits, bends[end - 1].frame, bends[end].frame, counts)
      work += max(bends[end].frame.size, 2 * breaches.size)
      for breach in breaches {
        nudge.mend(limits, leg, breach, edit bends[end - 1].frame, edit bends[end].frame, edit rng)
      }

      if leash is some(held) and not breaches.is_empty() {
        for moved in max(end - 1, 1)..=min(end, last - 1) {
          nudge.rein_in(
            limits,
            held.homes[bends[moved].count],
            held.length,
            edit bends[moved].frame,
          )
        }
      }

      if breaches.is_empty() {
        is_due[end] = false
      } else {
        for moved in max(end - 1, 1)..=min(end + 1, last) { is_due[moved] = true }
      }
    }
  }
}

// Returns a frame for every count, going from each bend to the next at an even pace.
fn fill_in(decimals: Decimals, bends: [Bend]) -> List<Frame> {
  proved require are_in_order(bends), every bend in bends { bend.frame.size == bends[0].frame.size }
  proved require every bend in bends { is_on_grid(decimals, bend.frame) }
  spec last = bends[bends.size - 1]
  claim result.size == last.count + 1
    and result[0] == bends[0].frame
    and result[last.count] == last.frame
  claim every frame in result {
    frame.size == last.frame.size and is_on_grid(decimals, frame)
  }

  claim every limits: Limits {
    if every bend in bends { is_on_stage(limits, bend.frame) } {
      every frame in result { is_on_stage(limits, frame) }
    }
  }

  var frames: List<Frame> = [bends[0].frame]
  for end in 1..bends.size {
    counts = bends[end].count - bends[end - 1].count
    for count in 1..=counts {
      frames.push(between(decimals, bends[end - 1].frame, bends[end].frame, count, counts))
    }
  }

  frames
}

// This rounds how far each dancer has come, and not where they are, so that dancers who move in
// parallel keep exactly their spacing.
fn between(decimals: Decimals, from: [Point], to: [Point], count: Int, counts: Int) -> Frame {
  proved require from.size == to.size, 1 <= count <= counts
  proved require is_on_grid(decimals, from), is_on_grid(decimals, to)
  claim is_on_grid(decimals, result)
  claim result.size == from.size and (count < counts or result == to)
  claim every limits: Limits {
    if is_on_stage(limits, from) and is_on_stage(limits, to) { is_on_stage(limits, result) }
  }

  List.filled_by(from.size, dancer => Point {
    x: from[dancer].x + share(decimals, to[dancer].x - from[dancer].x, count, counts),
    y: from[dancer].y + share(decimals, to[dancer].y - from[dancer].y, count, counts),
  })
}

fn share(decimals: Decimals, length: Int, count: Int, counts: Int) -> Int {
  proved require 1 <= count <= counts, grid.fits(decimals, length)
  claim grid.fits(decimals, result)
  claim min(length, 0) <= result <= max(length, 0) and (count < counts or result == length)

  unit = grid.spacing(decimals)
  spaces = (length / unit).mul_div(count, counts, :half_even)
    else panic("a share is no more than the whole")
  spaces * unit
}
