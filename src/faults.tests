import random
import ./show { Stage }

fn scatter(edit rng: random.Rng, size: Size) -> Frame {
  List.filled_by(size, _ => Point { x: rng.between(-9, 9), y: rng.between(-9, 9) })
}

test "skipping far pairs misses nobody" (seed: u64) {
  var rng = random.new(seed)
  size = rng.between(0, 12)
  least = rng.between(1, 6)
  before = scatter(edit rng, size)
  after = if rng.chance(0.3) { before } else { scatter(edit rng, size) }

  var expected = List<(Int, Int)>()
  for a in 0..size {
    for b in a + 1..size {
      if not keep_apart(step_of(before, after, a), step_of(before, after, b), least) {
        expected.push((a, b))
      }
    }
  }

  expect close_pairs(least, before, after) == expected
}

test "each breach is reported once, at its first count" {
  stage = Stage { low: Point { x: 0, y: 0 }, high: Point { x: 99, y: 0 } }
  frames: List<Frame> = [0, 10, 21, 29, 40].map(x => [Point { x, y: 0 }, Point { x: 30, y: 0 }])
  expect find(Limits { speed: 10, distance: 5, stage }, frames)
    == [Fault { count: 2, breach: :too_fast(0) }, Fault { count: 3, breach: :too_close(0, 1) }]
}
