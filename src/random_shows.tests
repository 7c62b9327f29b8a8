// Random shows, judged by what's printed alone. Lengths are in thousandths.
import random
import server/scenarios { run_command }
import ./judge { Asked, Place }
import ./main { with_tool }
import ./refusal_judge { expect_true_refusal }

// Picks places from a 4 by 4 grid. At a spacing of 1000, neighbors are as close as they may be.
fn random_places(edit rng: random.Rng, dancers: Size) -> List<Place> {
  spacing = 1000 + 125 * rng.below(3)
  shift = 250 * rng.below(4)
  cells = rng.sample(List.filled_by(16, cell => cell), dancers)
  cells.map(cell => (cell % 4 * spacing - shift, cell / 4 * spacing + shift))
}

fn random_show(edit rng: random.Rng, speed: Int, least_counts: Int, low: Int, high: Int) -> Asked {
  dancers = rng.between(1, 7)
  starts = random_places(edit rng, dancers)
  formations = List.filled_by(rng.between(1, 3), _ => {
    (least_counts + rng.below(5), random_places(edit rng, dancers))
  })

  Asked { speed, distance: 1000, low, high, starts, formations }
}

pub fn expect_safe(asked: Asked) {
  with_tool(() => {
    result = run_command("-", input: asked.file())
    expect result.exit_code == 0
    expect asked.check_sheets(result.stdout) succeeds
  })
}

fn expect_safe_or_refused(asked: Asked) {
  with_tool(() => {
    result = run_command("-", input: asked.file())
    if result.exit_code == 0 {
      expect asked.check_sheets(result.stdout) succeeds
    } else {
      expect result.exit_code == 1 and result.stdout == ""
      expect_true_refusal(asked, result.stderr)
    }
  })
}

test "a hurried show gets safe sheets, or none and the names of those in trouble" (seed: u64)
    with scenarios {
  set_time_limit(120s)
  var rng = random.new(seed)
  speed = 250 * rng.between(3, 12)
  expect_safe_or_refused(random_show(edit rng, speed, 1, -750, 4500))
}

test "a show with time and room to spare always gets safe sheets" (seed: u64) with scenarios {
  set_time_limit(120s)
  var rng = random.new(seed)
  expect_safe(random_show(edit rng, 1500, 6, -3000, 7000))
}

// On the smallest stage rounding decides everything, and on the largest, overflow might. Places
// fall anywhere, so some are too close.
test "a show of any scale gets safe sheets, or is refused" (seed: u64) with scenarios {
  set_time_limit(120s)
  var rng = random.new(seed)
  edge = [6, 50, 7919, 100_000_000][rng.below(4)]
  dancers = rng.between(1, 4)
  frames = List.filled_by(rng.between(2, 3), _ => {
    List.filled_by(dancers, _ => (rng.between(-edge, edge), rng.between(-edge, edge)))
  })

  expect_safe_or_refused(Asked {
    speed: rng.between(edge / 3, edge),
    distance: rng.between(1, edge),
    low: -edge,
    high: edge,
    starts: frames[0],
    formations: frames[1..].map(spots => (rng.between(1, 6), spots)),
  })
}

// The limits fall between the grid's lines, and are just a few of its spaces, so a path that was
// rounded after it was checked would break them.
test "with any decimal places, the sheets are safe as printed, or there are none" (seed: u64)
    with scenarios {
  set_time_limit(120s)
  var rng = random.new(seed)
  (decimals, unit) = each((0, 1000), (1, 100), (2, 10))
  (edge, dancers) = (rng.between(2, 8), rng.between(1, 5))
  frames = List.filled_by(rng.between(2, 3), _ => {
    List.filled_by(dancers, _ => (rng.between(-edge, edge) * unit, rng.between(-edge, edge) * unit))
  })

  expect_safe_or_refused(Asked {
    speed: rng.between(unit / 2, 4 * unit),
    distance: rng.between(1, 3 * unit),
    low: -edge * unit - rng.below(unit),
    high: edge * unit + rng.below(unit),
    starts: frames[0],
    formations: frames[1..].map(spots => (rng.between(1, 8), spots)),
    decimals,
  })
}

test "a show with `decimals 3` gets the same answer as with no such line" (seed: u64)
    with scenarios {
  set_time_limit(120s)
  var rng = random.new(seed)
  asked = random_show(edit rng, 1500, 1, -750, 4500)
  with_tool(() => {
    expect run_command("-", input: Asked { ..asked, decimals: 3 }.file())
      == run_command("-", input: asked.file())
  })
}
