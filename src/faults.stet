// Finds who breaks a limit, for the search to mend and for messages to name. This has to be quick,
// so it skips pairs that are far apart. `Plan.check` has the last word, and skips none.
import ./geometry { Length, Point, Step, keep_apart }
import ./plan { Frame, step_of }
import ./show { Limits }

// The dancers of a pair are in the show's order.
pub type Breach = too_fast(Int) | too_close(Int, Int)

// A breach on the way to `count` from the count before.
pub data Fault { count: Int, breach: Breach }

pub fn Breach.dancers(self) -> List<Int> {
  match self {
    :too_fast(dancer) => [dancer]
    :too_close(a, b) => [a, b]
  }
}

// Returns each breach once, with the count on which it first happens.
pub fn find(limits: Limits, frames: [Frame]) -> List<Fault> {
  var faults = List<Fault>(), seen = Set<Breach>()
  for count in 1..frames.size {
    for breach in breaches(limits, frames[count - 1], frames[count], 1) {
      if seen.add(breach) { faults.push(Fault { count, breach }) }
    }
  }

  faults
}

// Returns the breaches if everyone goes straight from `before` to `after` in so many counts.
pub fn breaches(limits: Limits, before: [Point], after: [Point], counts: Int) -> List<Breach> {
  var found = List<Breach>()
  for dancer in 0..before.size {
    if not limits.can_reach(before[dancer], after[dancer], counts) { found.push(:too_fast(dancer)) }
  }

  for (a, b) in close_pairs(limits.distance, before, after) { found.push(:too_close(a, b)) }
  found
}

// The rectangle around a dancer's step.
type Extent { dancer: Int, left: Int, right: Int, bottom: Int, top: Int }

fn Extent.new(dancer: Int, step: Step) -> Extent {
  Extent {
    dancer,
    left: min(step.from.x, step.to.x),
    right: max(step.from.x, step.to.x),
    bottom: min(step.from.y, step.to.y),
    top: max(step.from.y, step.to.y),
  }
}

// Returns the pairs, sorted, who come closer than `least` on the way from `before` to `after`.
pub fn close_pairs(least: Length, before: [Point], after: [Point]) -> List<(Int, Int)> {
  var extents =
    List.filled_by(before.size, dancer => Extent(dancer, step_of(before, after, dancer)))
  extents.sort_by_int(extent => extent.left)

  var pairs = List<(Int, Int)>()
  for index, one in extents {
    for other in extents[index + 1..] {
      if other.left - one.right >= least { break }
      if other.bottom - one.top >= least or one.bottom - other.top >= least { continue }
      (a, b) = (min(one.dancer, other.dancer), max(one.dancer, other.dancer))
      if not keep_apart(step_of(before, after, a), step_of(before, after, b), least) {
        pairs.push((a, b))
      }
    }
  }

  pairs.sort()
  pairs
}
