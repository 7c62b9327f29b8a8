// Moves in which the dancers have to get past each other.
import random
import server/scenarios
import ./helpers { letter }
import ./judge { Asked, Place }
import ./random_shows { expect_safe }

// Each dancer has to go where `to` says, whatever their order in the file.
fn expect_crossing(
  seed: u64,
  decimals: Int?,
  take starts: List<Place>,
  counts: Int,
  to: fn(Place) -> Place,
) {
  var rng = random.new(seed)
  rng.shuffle(edit starts)
  expect_safe(Asked {
    speed: 750,
    distance: 800,
    low: -50_000,
    high: 50_000,
    starts,
    formations: [(counts, starts.map(to))],
    kept: Map.of_pairs(List.filled_by(starts.size, dancer => ((0, dancer), letter(dancer)))),
    decimals,
  })
}

test "two dancers trade places, and so do two rows of eight" (seed: u64) with scenarios {
  set_time_limit(120s)
  rows = List.filled_by(each(2, 16), dancer => (dancer / 2 * 2000, dancer % 2 * 4000))
  expect_crossing(seed, each(none, 1), rows, 8, ((x, y)) => (x, 4000 - y))
}

test "a line of eight reverses" (seed: u64) with scenarios {
  set_time_limit(120s)
  expect_crossing(
    seed,
    each(none, 1),
    List.filled_by(8, dancer => (dancer * 1000, 0)),
    16,
    ((x, y)) => (7000 - x, y),
  )
}

test "a ring of twelve crosses to the opposite spots" (seed: u64) with scenarios {
  set_time_limit(120s)
  decimals: Int? = each(none, 1)
  far = if decimals is none { 2598 } else { 2600 }
  quarter: List<Place> = [(3000, 0), (far, 1500), (1500, far)]
  ring = quarter.flat_map(((x, y)) => [(x, y), (-y, x), (-x, -y), (y, -x)])
  expect_crossing(seed, decimals, ring, 16, ((x, y)) => (-x, -y))
}
