// Moves with counts to spare, judged by how far the dancers walk. test/walks.py tries every count.
import random
import ./helpers { letter }
import ./judge { Asked, Place, squared_gap }
import ./planner
import ./sheets
import ./show_file

fn block(columns: Int, rows: Int, spacing: Int) -> List<Place> {
  List.filled_by(columns * rows, cell => (cell % columns * spacing, cell / columns * spacing))
}

// Each dancer has to go to their own place in `to`, on a large stage.
fn move(from: [Place], to: [Place], counts: Int, distance: Int, decimals: Int) -> Asked {
  Asked {
    speed: 750,
    distance,
    low: -50_000,
    high: 50_000,
    starts: from,
    formations: [(counts, to)],
    kept: Map.of_pairs(List.filled_by(from.size, dancer => ((0, dancer), letter(dancer)))),
    decimals,
  }
}

fn length(from: Place, to: Place) -> F64 { F64(squared_gap(from, to)).sqrt() }

// Returns how far each dancer walks, by sheets that have to keep every rule.
fn walks(asked: Asked) -> List<F64> {
  plan = planner.plan_show(show_file.parse(asked.file()))
  expect asked.check_sheets(sheets.all_sheets(plan)) succeeds
  List.filled_by(asked.starts.size, dancer => {
    path = plan.frames.map(frame => (Int(frame[dancer].x), Int(frame[dancer].y)))
    List.filled_by(path.size - 1, count => length(path[count], path[count + 1])).sum()
  })
}

fn expect_half_turn(places: [Place], counts: Int, distance: Int, longest: F64) {
  for walk in walks(move(places, places.reversed(), counts, distance, each(1, 2, 3))) {
    expect walk <= longest
  }
}

test "neighbors who trade places step around each other, however many counts they have" {
  set_time_limit(120s)
  expect_half_turn(block(2, 1, 1000), each(4, 32, 64, 80, 128), 1000, 4000.0)
}

test "a block of nine keeps together in a slow half turn" {
  set_time_limit(120s)
  expect_half_turn(block(3, 3, 1000), each(12, 64), 800, 10_000.0)
}

test "so does a block of twenty-four" {
  set_time_limit(120s)
  expect_half_turn(block(6, 4, 1500), each(16, 64), 800, 16_000.0)
}

// Neither a high speed, nor a dancer who needs most of the counts, may excuse a far detour.
test "when up to eight dancers change places at leisure, none goes far out of their way" (
  seed: u64,
) {
  set_time_limit(120s)
  var rng = random.new(seed)
  floor = if rng.below(2) == 0 { block(4, 3, 1000) } else { block(8, 1, 1000) }
  (size, counts) = (rng.between(2, 8), rng.between(32, 128))
  var from = rng.sample(floor, size), to = rng.sample(floor, size)
  if rng.below(3) == 0 {
    from.push((-20_000, 30_000))
    to.push((-20_000 + 500 * counts, 30_000))
  }

  speed = [750, 2000, 5000][rng.below(3)]
  asked = Asked { ..move(from, to, counts, 1000, rng.between(1, 3)), speed }
  for dancer, walk in walks(asked) {
    expect walk <= length(from[dancer], to[dancer]) + 10.0 * F64(asked.distance)
  }
}
