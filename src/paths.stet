// Lays out everyone's path through one transition, once it's known who goes where.
//
// Paths begin as straight lines. If those aren't safe, each may bend half way, then at the
// quarters, and so on down to every count, so dancers get no more bends than the search needs.
import ./faults { Fault }
import ./geometry { Point }
import ./nudge { Leg }
import ./plan { Frame }
import ./show { Limits }

// How many rounds of pushing to try, before allowing more bends.
const max_rounds = 1000

// A frame for each count from 0, and what's still wrong with them. `work` is how many times a
// dancer's step was tested along the way.
pub data Attempt { frames: List<Frame>, faults: List<Fault>, work: Int }

// A count on which paths may bend, and where everyone is then.
type Bend { count: Int, frame: Frame }

pub fn lay_out(limits: Limits, from: Frame, to: Frame, counts: Int) -> Attempt {
  var bends: List<Bend> = [Bend { count: 0, frame: from }, Bend { count: counts, frame: to }]
  var work = 0
  loop {
    frames = fill_in(bends)
    found = faults.find(limits, frames)
    work += counts * from.size
    if found.is_empty() or bends.size == frames.size {
      return Attempt { frames, faults: found, work }
    }

    bends = halve_legs(bends, frames)
    settle(limits, edit bends, edit work)
  }
}

fn halve_legs(bends: [Bend], frames: [Frame]) -> List<Bend> {
  var counts: List<Int> = [0]
  for end in 1..bends.size {
    counts.push((bends[end - 1].count + bends[end].count) / 2)
    counts.push(bends[end].count)
  }

  counts.dedup()
  counts.map(count => Bend { count, frame: frames[count] })
}

// Mends breaches until there are none, or the rounds run out. Mending one may cause others.
fn settle(limits: Limits, edit bends: [Bend], edit work: Int) {
  // Each leg goes by the index of the bend that ends it.
  last = bends.size - 1
  var is_due = List.filled_by(bends.size, end => end > 0)
  for _ in 0..max_rounds {
    if not is_due.has(true) { return }
    for end in 1..=last {
      if not is_due[end] { continue }
      counts = bends[end].count - bends[end - 1].count
      leg = Leg { counts, is_start_free: end > 1, is_end_free: end < last }
      breaches = faults.breaches(limits, bends[end - 1].frame, bends[end].frame, counts)
      work += bends[end].frame.size
      for breach in breaches {
        nudge.mend(limits, leg, breach, edit bends[end - 1].frame, edit bends[end].frame)
      }

      if breaches.is_empty() {
        is_due[end] = false
      } else {
        for moved in max(end - 1, 1)..=min(end + 1, last) { is_due[moved] = true }
      }
    }
  }
}

// Returns a frame for every count, going from each bend to the next at an even pace.
fn fill_in(bends: [Bend]) -> List<Frame> {
  var frames: List<Frame> = [bends[0].frame]
  for end in 1..bends.size {
    counts = bends[end].count - bends[end - 1].count
    for count in 1..=counts {
      frames.push(between(bends[end - 1].frame, bends[end].frame, count, counts))
    }
  }

  frames
}

// This rounds how far each dancer has come, and not where they are, so that dancers who move in
// parallel keep exactly their spacing.
fn between(from: [Point], to: [Point], count: Int, counts: Int) -> Frame {
  List.filled_by(from.size, dancer => Point {
    x: from[dancer].x + share(to[dancer].x - from[dancer].x, count, counts),
    y: from[dancer].y + share(to[dancer].y - from[dancer].y, count, counts),
  })
}

fn share(length: Int, count: Int, counts: Int) -> Int {
  length.mul_div(count, counts, :half_even) else panic("a share is no more than the whole")
}
