// These tests run the real main on a simulated machine.
import random
import server/scenarios { CommandResult, run_command, start_command }
import ./helpers { letter, show_text }
import ./judge { Asked, Place }
import ./refusal_judge { expect_true_refusal }

fn solo() -> Text { show_text("speed 1, distance 1", "0 0", [(2, "1 0")]) }

const solo_sheet = """
  A
  count      x      y   step
      0  0.000  0.000         start
      1  0.500  0.000  0.500
      2  1.000  0.000  0.500  F1, spot 1

  """

fn with_tool(scene: fn()) {
  scenarios.run(main, autostart: false, files: [("solo", solo())], scene)
}

test "prints the sheets for a file, or for standard input" with scenarios {
  with_tool(() => {
    expect run_command("solo") == CommandResult { stdout: solo_sheet }
    expect run_command("-", input: solo()) == CommandResult { stdout: solo_sheet }
  })
}

test "trouble in a later transition leaves no sheets at all" with scenarios {
  input = show_text("speed 1, distance 1", "0 0", [(2, "1 0"), (2, "4 0")])
  stderr = """
    No safe plan exists for transition 2, from F1 to F2.
    Dancers in trouble: A
      A from (1, 0) can reach no spot in 2 counts.
      The nearest miss is A from (1, 0), who needs 3 counts to reach spot 1 (4, 0).

    """

  with_tool(() => {
    expect run_command("-", input: input) == CommandResult { exit_code: 1, stderr }
  })
}

const octet: [u8] = embed "../examples/octet.txt"

test "the example gets eight sheets, and the same ones each time" with scenarios {
  with_tool(() => {
    result = run_command("-", input: octet)
    expect result.exit_code == 0 and result.stdout.count(" start\n") == 8
    expect run_command("-", input: octet) == result
  })
}

test "a ring that nobody can reach names all eight dancers" with scenarios {
  input = octet.replace("Ring in 8 counts", "Ring in 1 count")
  with_tool(() => {
    result = run_command("-", input: input)
    expect result.exit_code == 1 and result.stdout == ""
    expect result.stderr.lines()[1] == "Dancers in trouble: Ann, Bo, Cy, Dee, Eli, Fay, Gus and Hal"
  })
}

fn refusal(message: Str) -> CommandResult {
  CommandResult { exit_code: 2, stderr: "formations: {message}\n" }
}

test "input that can't be read exits with 2" with scenarios {
  with_tool(() => {
    expect run_command("x") == refusal("x: no such file or folder")
    expect run_command("-", input: [0xff]) == refusal("the file isn't UTF-8 text")
    expect run_command("-", input: "\nspeed") == refusal(`line 2: expected "speed LENGTH"`)
    expect run_command("-") == refusal(`there's no "speed LENGTH" line`)
    expect run_command("").exit_code == 2
    expect run_command("--help").stdout.contains("usage")
  })
}

test "sheets that can't be written exit with 3" with scenarios {
  with_tool(() => {
    process = start_command("solo")
    process.close_output()
    expect process.wait_for_exit(1m) == 3
  })
}

// Random shows, judged by what's printed alone. Lengths are in thousandths.

// Picks places from a 4 by 4 grid. At a spacing of 1000, neighbors are as close as they may be.
fn random_places(edit rng: random.Rng, dancers: Size) -> List<Place> {
  spacing = 1000 + 125 * rng.below(3)
  shift = 250 * rng.below(4)
  cells = rng.sample(List.filled_by(16, cell => cell), dancers)
  cells.map(cell => (cell % 4 * spacing - shift, cell / 4 * spacing + shift))
}

fn random_show(edit rng: random.Rng, speed: Int, least_counts: Int, low: Int, high: Int) -> Asked {
  dancers = rng.between(1, 7)
  starts = random_places(edit rng, dancers)
  formations = List.filled_by(rng.between(1, 3), _ => {
    (least_counts + rng.below(5), random_places(edit rng, dancers))
  })

  Asked { speed, distance: 1000, low, high, starts, formations }
}

fn expect_safe(asked: Asked) {
  with_tool(() => {
    result = run_command("-", input: asked.file())
    expect result.exit_code == 0
    expect asked.check_sheets(result.stdout) succeeds
  })
}

fn expect_safe_or_refused(asked: Asked) {
  with_tool(() => {
    result = run_command("-", input: asked.file())
    if result.exit_code == 0 {
      expect asked.check_sheets(result.stdout) succeeds
    } else {
      expect result.exit_code == 1 and result.stdout == ""
      expect_true_refusal(asked, result.stderr)
    }
  })
}

test "a hurried show gets safe sheets, or none and the names of those in trouble" (seed: u64)
    with scenarios {
  set_time_limit(120s)
  var rng = random.new(seed)
  speed = 250 * rng.between(3, 12)
  expect_safe_or_refused(random_show(edit rng, speed, 1, -750, 4500))
}

test "a show with time and room to spare always gets safe sheets" (seed: u64) with scenarios {
  set_time_limit(120s)
  var rng = random.new(seed)
  expect_safe(random_show(edit rng, 1500, 6, -3000, 7000))
}

// On the smallest stage rounding decides everything, and on the largest, overflow might. Places
// fall anywhere, so some are too close.
test "a show of any scale gets safe sheets, or is refused" (seed: u64) with scenarios {
  set_time_limit(120s)
  var rng = random.new(seed)
  edge = [6, 50, 7919, 100_000_000][rng.below(4)]
  dancers = rng.between(1, 4)
  frames = List.filled_by(rng.between(2, 3), _ => {
    List.filled_by(dancers, _ => (rng.between(-edge, edge), rng.between(-edge, edge)))
  })

  expect_safe_or_refused(Asked {
    speed: rng.between(edge / 3, edge),
    distance: rng.between(1, edge),
    low: -edge,
    high: edge,
    starts: frames[0],
    formations: frames[1..].map(spots => (rng.between(1, 6), spots)),
  })
}

// Each dancer has to go where `to` says, whatever their order in the file.
fn expect_crossing(
  seed: u64,
  decimals: Int?,
  take starts: List<Place>,
  counts: Int,
  to: fn(Place) -> Place,
) {
  var rng = random.new(seed)
  rng.shuffle(edit starts)
  expect_safe(Asked {
    speed: 750,
    distance: 800,
    low: -50_000,
    high: 50_000,
    starts,
    formations: [(counts, starts.map(to))],
    kept: Map.of_pairs(List.filled_by(starts.size, dancer => ((0, dancer), letter(dancer)))),
    decimals,
  })
}

test "two dancers trade places, and so do two rows of eight" (seed: u64) with scenarios {
  set_time_limit(120s)
  rows = List.filled_by(each(2, 16), dancer => (dancer / 2 * 2000, dancer % 2 * 4000))
  expect_crossing(seed, each(none, 1), rows, 8, ((x, y)) => (x, 4000 - y))
}

test "a line of eight reverses" (seed: u64) with scenarios {
  set_time_limit(120s)
  expect_crossing(
    seed,
    each(none, 1),
    List.filled_by(8, dancer => (dancer * 1000, 0)),
    16,
    ((x, y)) => (7000 - x, y),
  )
}

test "a ring of twelve crosses to the opposite spots" (seed: u64) with scenarios {
  set_time_limit(120s)
  decimals: Int? = each(none, 1)
  far = if decimals is none { 2598 } else { 2600 }
  quarter: List<Place> = [(3000, 0), (far, 1500), (1500, far)]
  ring = quarter.flat_map(((x, y)) => [(x, y), (-y, x), (-x, -y), (y, -x)])
  expect_crossing(seed, decimals, ring, 16, ((x, y)) => (-x, -y))
}

test "a soloist gets her spot, though another dancer is nearer" with scenarios {
  input = """
    speed 5
    distance 1
    dancer Mary Jo at 0 0
    dancer Bo at 4 0
    formation Solo in 1 count
    spot 4 3 for mary jo
    spot 0 0
    """

  stdout = """
    Mary Jo
    count      x      y   step
        0  0.000  0.000         start
        1  4.000  3.000  5.000  Solo, spot 1

    Bo
    count      x      y   step
        0  4.000  0.000         start
        1  0.000  0.000  4.000  Solo, spot 2

    """

  with_tool(() => {
    expect run_command("-", input: input) == CommandResult { stdout }
  })
}

test "kept spots that clash, or are for an unknown name, exit with 2" with scenarios {
  input = """
    speed 5
    distance 1
    dancer Ann at 0 0
    dancer Bo at 2 0
    dancer Cy at 4 0
    group Reds
    member Ann
    member Bo
    formation Front in 1 count
    spot 0 1 for Ann
    spot 2 1 for Reds
    spot 4 1 for Reds
    """

  with_tool(() => {
    expect run_command("-", input: input) == refusal(
      "line 9: Front keeps spots 1, 2 and 3 for Ann and Reds, but only Ann and Bo may take them"
    )
    expect run_command("-", input: input.replace("for Ann", "for Zed"))
      == refusal("line 10: there's no dancer or group called Zed")
  })
}

// Fewer decimal places

fn expect_sheets(input: Str, stdout: Str) {
  with_tool(() => {
    expect run_command("-", input: input) == CommandResult { stdout }
  })
}

test "an even walk in tenths" with scenarios {
  input = """
    speed 0.75
    distance 0.8
    decimals 1
    dancer Ann at 0 1.5
    formation Right in 3 counts
    spot 1 1.500
    """

  stdout = """
    Ann
    count    x    y  step
        0  0.0  1.5        start
        1  0.3  1.5   0.3
        2  0.7  1.5   0.4
        3  1.0  1.5   0.3  Right, spot 1

    """

  expect_sheets(input, stdout)
}

test "in hundredths, a step is rounded down" with scenarios {
  input = """
    speed 1.125
    distance 0.8
    stage -8.125 -8 to 8 8
    dancer Ann at 0 0
    dancer Mary Jo at -5 0.25
    formation Slant in 3 counts
    spot 1 2
    spot -5 0.25
    formation Bow in 2 counts
    spot -5 -0.75
    spot 1 2 for Ann
    decimals 2
    """

  stdout = """
    Ann
    count     x     y  step
        0  0.00  0.00        start
        1  0.33  0.67  0.74
        2  0.67  1.33  0.74
        3  1.00  2.00  0.74  Slant, spot 1
        4  1.00  2.00  hold
        5  1.00  2.00  hold  Bow, spot 2

    Mary Jo
    count      x      y  step
        0  -5.00   0.25        start
        1  -5.00   0.25  hold
        2  -5.00   0.25  hold
        3  -5.00   0.25  hold  Slant, spot 2
        4  -5.00  -0.25  0.50
        5  -5.00  -0.75  0.50  Bow, spot 1

    """

  expect_sheets(input, stdout)
}

test "whole numbers have no point" with scenarios {
  input = """
    speed 6
    distance 3
    decimals 0
    dancer Bo at 0 0
    formation Corner in 3 counts
    spot 10 -4
    """

  stdout = """
    Bo
    count   x   y  step
        0   0   0        start
        1   3  -1     3
        2   7  -3     4
        3  10  -4     3  Corner, spot 1

    """

  expect_sheets(input, stdout)
}

test "zero has no minus sign, and a row that repeats is a hold" with scenarios {
  input = """
    speed 0.75
    distance 0.8
    decimals 1
    dancer Ann at 0 0
    formation Lean in 3 counts
    spot -0.1 0
    """

  stdout = """
    Ann
    count     x    y  step
        0   0.0  0.0        start
        1   0.0  0.0  hold
        2  -0.1  0.0   0.1
        3  -0.1  0.0  hold  Lean, spot 1

    """

  expect_sheets(input, stdout)
}

test "three decimal places can be asked for" with scenarios {
  input = """
    speed 0.75
    distance 0.8
    decimals 3
    dancer Ann at 0 0
    formation Right in 3 counts
    spot 1 0
    """

  stdout = """
    Ann
    count      x      y   step
        0  0.000  0.000         start
        1  0.333  0.000  0.333
        2  0.667  0.000  0.334
        3  1.000  0.000  0.333  Right, spot 1

    """

  expect_sheets(input, stdout)
}

test "too many decimal places exit with 2" with scenarios {
  four = show_text("speed 1, distance 1, decimals 4", "0 0", [(3, "1 0")])
  late = show_text("speed 1, distance 1", "0 0", [(3, "1.25 0")]) + "decimals 1"
  with_tool(() => {
    expect run_command("-", input: four) == refusal(`line 3: "4" isn't 0, 1, 2 or 3 decimal places`)
    expect run_command("-", input: late) == refusal(
      `line 5: "1.25" isn't a number from -100000 to 100000 with at most 1 decimal place`
    )
  })
}

test "a refusal keeps its three decimal places" with scenarios {
  input = show_text("speed 0.75, distance 0.75, decimals 1", "0 0, 0.5 0.5", [(8, "-2 0, 2 0")])
  with_tool(() => {
    result = run_command("-", input: input)
    expect result.exit_code == 1 and result.stdout == ""
    expect result.stderr.contains("start 0.707 apart, and the least distance is 0.75.")
  })
}

// The limits fall between the grid's lines, and are just a few of its spaces, so a path that was
// rounded after it was checked would break them.
test "with any decimal places, the sheets are safe as printed, or there are none" (seed: u64)
    with scenarios {
  set_time_limit(120s)
  var rng = random.new(seed)
  (decimals, unit) = each((0, 1000), (1, 100), (2, 10))
  (edge, dancers) = (rng.between(2, 8), rng.between(1, 5))
  frames = List.filled_by(rng.between(2, 3), _ => {
    List.filled_by(dancers, _ => (rng.between(-edge, edge) * unit, rng.between(-edge, edge) * unit))
  })

  expect_safe_or_refused(Asked {
    speed: rng.between(unit / 2, 4 * unit),
    distance: rng.between(1, 3 * unit),
    low: -edge * unit - rng.below(unit),
    high: edge * unit + rng.below(unit),
    starts: frames[0],
    formations: frames[1..].map(spots => (rng.between(1, 8), spots)),
    decimals,
  })
}

test "a show with `decimals 3` gets the same answer as with no such line" (seed: u64)
    with scenarios {
  set_time_limit(120s)
  var rng = random.new(seed)
  asked = random_show(edit rng, 1500, 1, -750, 4500)
  with_tool(() => {
    expect run_command("-", input: Asked { ..asked, decimals: 3 }.file())
      == run_command("-", input: asked.file())
  })
}

test "the example can be planned in tenths" with scenarios {
  with_tool(() => {
    result = run_command("-", input: concat([octet, "decimals 1"]))
    expect result.exit_code == 0 and result.stdout.count(" start\n") == 8
  })
}

fn walk_right(speed: Str, decimals: Int, counts: Int, length: Int) -> Text {
  show_text("speed {speed}, distance 0.8, decimals {decimals}", "0 0", [(counts, "{length} 0"[..])])
}

fn expect_refusal_ends(input: Str, ending: Str) {
  with_tool(() => {
    result = run_command("-", input: input)
    expect result.exit_code == 1 and result.stdout == ""
    expect result.stderr.last_bytes(ending.size + 1) == "{ending}\n"
  })
}

test "a refusal for speed ends by saying what the decimal places allow" with scenarios {
  tenths = "With decimals 1, walks may take more counts. A step along an axis is at most 0.7."
  hundredths = "With decimals 2, walks may take more counts. A step along an axis is at most 0.5."
  (input, ending) = each(
    (walk_right("0.75", 1, 3, 3), "who needs 4 counts to reach spot 1 (3, 0).\n{tenths}"),
    (walk_right("0.75", 1, 4, 3), ".\n{tenths}"),
    (walk_right("0.505", 2, 2, 3), "who needs 6 counts to reach spot 1 (3, 0).\n{hundredths}"),
    (walk_right("0.75", 0, 8, 1), ".\nWith decimals 0, nobody can move at this speed."),
  )
  expect_refusal_ends(input, ending)
}

test "that walk in tenths takes five counts" with scenarios {
  stdout = """
    A
    count    x    y  step
        0  0.0  0.0        start
        1  0.6  0.0   0.6
        2  1.2  0.0   0.6
        3  1.8  0.0   0.6
        4  2.4  0.0   0.6
        5  3.0  0.0   0.6  F1, spot 1

    """

  expect_sheets(walk_right("0.75", 1, 5, 3), stdout)
}
