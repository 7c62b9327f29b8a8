// Finds who breaks a limit, for the search to mend and for messages to name. This has to be quick,
// so it skips pairs that are far apart. It's proved to find just what `Plan.check` would refuse.
import ./geometry { Length, Point, Step, are_always_apart, is_no_longer_than, keep_apart }
import ./plan { Frame, is_safe_count, step_at, step_of }
import ./show { Limits }

part proofs/faults

// The dancers of a pair are in the show's order.
pub type Breach = too_fast(Int) | too_close(Int, Int)

// A breach on the way to `count` from the count before.
pub data Fault { count: Int, breach: Breach }

pub spec fn Breach.names(self, dancer: Int) -> Bool {
  self is :too_fast(one) and dancer == one
    or self is :too_close(a, b) and (dancer == a or dancer == b)
}

pub fn Breach.dancers(self) -> List<Int> {
  claim every dancer: Int { result.has(dancer) == @names(dancer) }

  match self {
    :too_fast(dancer) => [dancer]
    :too_close(a, b) => [a, b]
  }
}

pub spec fn come_too_close(least: Int, before: [Point], after: [Point], a: Int, b: Int) -> Bool {
  0 <= a < b < before.size
    and before.size == after.size
    and not are_always_apart(step_at(before, after, a), step_at(before, after, b), least)
}

// Whether the breach happens if everyone goes straight from `before` to `after` in so many counts.
pub spec fn happens(
  breach: Breach,
  limits: Limits,
  before: [Point],
  after: [Point],
  counts: Int,
) -> Bool {
  match breach {
    :too_fast(dancer) => 0 <= dancer < before.size
      and before.size == after.size
      and not is_no_longer_than(step_at(before, after, dancer), limits.speed * counts)
    :too_close(a, b) => come_too_close(limits.distance, before, after, a, b)
  }
}

pub spec fn is_fault_of(fault: Fault, limits: Limits, frames: [Frame]) -> Bool {
  1 <= fault.count < frames.size
    and happens(fault.breach, limits, frames[fault.count - 1], frames[fault.count], 1)
}

// Whether everyone who breaks a limit, on any count, is named in one of the faults.
pub spec fn leave_nobody_out(faults: [Fault], limits: Limits, frames: [Frame]) -> Bool {
  every count in 1..frames.size {
    every breach: Breach {
      if happens(breach, limits, frames[count - 1], frames[count], 1) {
        any fault in faults { fault.breach == breach }
      }
    }
  }
}

// Returns each breach once, with the count on which it first happens.
pub fn find(limits: Limits, frames: [Frame]) -> List<Fault> {
  require every frame in frames { frame.size == frames[0].size }
  claim result.is_empty()
    == every count in 1..frames.size { is_safe_count(limits, frames[count - 1], frames[count]) }
  claim every fault in result { is_fault_of(fault, limits, frames) }
  claim leave_nobody_out(result, limits, frames)

  var faults = List<Fault>(), seen = Set<Breach>()
  for count in 1..frames.size {
    invariant faults.is_empty() == seen.is_empty()
    invariant every fault in faults { is_fault_of(fault, limits, frames) }
    invariant every breach in seen {
      any fault in faults { fault.breach == breach }
    }

    invariant every done in 1..count {
      every breach: Breach {
        if happens(breach, limits, frames[done - 1], frames[done], 1) { seen.has(breach) }
      }
    }

    spec was_safe = faults.is_empty()
    spec was_seen = seen
    found = breaches(limits, frames[count - 1], frames[count], 1)
    for index, breach in found {
      invariant every each in seen {
        any fault in faults { fault.breach == each }
      }

      invariant every each in was_seen { seen.has(each) }
      invariant every each in found[..index] { seen.has(each) }
      invariant faults.is_empty() == (was_safe and index == 0)

      if seen.add(breach) { faults.push(Fault { count, breach }) }
    }
  }

  faults
}

// Returns the breaches if everyone goes straight from `before` to `after` in so many counts.
pub fn breaches(limits: Limits, before: [Point], after: [Point], counts: Int) -> List<Breach> {
  require before.size == after.size
  claim every breach in result { happens(breach, limits, before, after, counts) }
  claim every breach: Breach {
    if happens(breach, limits, before, after, counts) { result.has(breach) }
  }

  claim if counts == 1 { result.is_empty() == is_safe_count(limits, before, after) }

  var found = List<Breach>()
  for dancer in 0..before.size {
    invariant every done in 0..dancer {
      if happens(:too_fast(done), limits, before, after, counts) { found.has(:too_fast(done)) }
    }

    if not limits.can_reach(before[dancer], after[dancer], counts) { found.push(:too_fast(dancer)) }
  }

  pairs = close_pairs(limits.distance, before, after)
  spec speeding = found
  for index, (a, b) in pairs {
    invariant every breach in speeding { found.has(breach) }
    invariant every pair in pairs[..index] { found.has(:too_close(pair.0, pair.1)) }

    found.push(:too_close(a, b))
  }

  prove every breach: Breach {
    if happens(breach, limits, before, after, counts) { found.has(breach) }
  } by {
    match breach {
      :too_fast(dancer) => {}
      :too_close(a, b) => {
        prove is_listed(pairs, limits.distance, before, after, a, b) and pairs.has((a, b))
      }
    }
  }

  prove pairs.is_empty() == every b in 0..before.size {
    every a in 0..b { not come_too_close(limits.distance, before, after, a, b) }
  }

  prove every b in 0..before.size {
    every a in 0..b {
      come_too_close(limits.distance, before, after, a, b)
        != are_always_apart(step_at(before, after, b), step_at(before, after, a), limits.distance)
    }
  } by {
    geometry.apart_either_way(step_at(before, after, a), step_at(before, after, b), limits.distance)
  }

  found
}

// The rectangle around a dancer's step.
type Extent { dancer: Int, left: Int, right: Int, bottom: Int, top: Int }

fn Extent.new(dancer: Int, step: Step) -> Extent {
  Extent {
    dancer,
    left: min(step.from.x, step.to.x),
    right: max(step.from.x, step.to.x),
    bottom: min(step.from.y, step.to.y),
    top: max(step.from.y, step.to.y),
  }
}

// Returns the pairs, sorted, who come closer than `least` on the way from `before` to `after`.
pub fn close_pairs(least: Length, before: [Point], after: [Point]) -> List<(Int, Int)> {
  require before.size == after.size
  claim every pair in result { come_too_close(least, before, after, pair.0, pair.1) }
  claim every b in 0..before.size {
    every a in 0..b { is_listed(result, least, before, after, a, b) }
  }

  var extents =
    List.filled_by(before.size, dancer => Extent(dancer, step_of(before, after, dancer)))
  spec unsorted = extents
  extents.sort_by_int(extent => extent.left)

  var pairs = List<(Int, Int)>()
  for index, one in extents {
    invariant every i in 0..index {
      every j in i + 1..extents.size {
        is_listed(pairs, least, before, after, extents[i].dancer, extents[j].dancer)
      }
    }

    others = extents[index + 1..]
    for at, other in others {
      invariant every pair in pairs { come_too_close(least, before, after, pair.0, pair.1) }

      if other.left - one.right >= least {
        prove every i in at..others.size {
          is_listed(pairs, least, before, after, one.dancer, others[i].dancer)
        } by {
          far_extents(least, before, after, one, others[i])
        }

        break
      }

      proof far_extents(least, before, after, one, other)
      if other.bottom - one.top >= least or one.bottom - other.top >= least { continue }
      (a, b) = (min(one.dancer, other.dancer), max(one.dancer, other.dancer))
      if not keep_apart(step_of(before, after, a), step_of(before, after, b), least) {
        pairs.push((a, b))
      }
    }
  }

  spec found = pairs
  prove every b in 0..before.size {
    every a in 0..b { is_listed(found, least, before, after, a, b) }
  } by {
    spec i = extents.find(unsorted[a]) else 0
    spec j = extents.find(unsorted[b]) else 0
    prove extents[i].dancer == a and extents[j].dancer == b
  }

  pairs.sort()
  pairs
}

// Whether the list has these two dancers, if they come too close.
spec fn is_listed(
  pairs: [(Int, Int)],
  least: Int,
  before: [Point],
  after: [Point],
  a: Int,
  b: Int,
) -> Bool {
  if come_too_close(least, before, after, min(a, b), max(a, b)) {
    pairs.has((min(a, b), max(a, b)))
  }
}
