import ./show_file
import ./geometry { Coordinate }

const trade = """
  speed 1.5
  distance 1
  stage -1 -1 to 3 1
  dancer Ann at 0 0
  dancer Bo at 2 0
  formation Trade in 2 counts
  spot 0 0
  spot 2 0
  """

// Takes Ann's and Bo's places on each count, in thousandths.
fn is_accepted(counts: [[Coordinate; 4]], file: Str = trade) -> Bool {
  frames: List<Frame> =
    counts.map(at => [Point { x: at[0], y: at[1] }, Point { x: at[2], y: at[3] }])
  Plan.check(show_file.parse(file), frames) is not none
}

test "a safe plan is accepted, whoever takes which spot" {
  expect is_accepted([[0, 0, 2000, 0], [0, 0, 2000, 0], [0, 0, 2000, 0]])
  expect is_accepted([[0, 0, 2000, 0], [1000, 1000, 1000, -1000], [2000, 0, 0, 0]])
}

test "a plan that's only too close between the counts is refused" {
  expect not is_accepted([[0, 0, 2000, 0], [1000, 500, 1000, -500], [2000, 0, 0, 0]])
}

test "a plan with a step that's too long is refused" {
  expect not is_accepted([[0, 0, 2000, 0], [1200, 1000, 1200, -1000], [2000, 0, 0, 0]])
}

test "a plan that leaves the stage is refused" {
  expect not is_accepted([[0, 0, 2000, 0], [0, 1001, 2000, 0], [0, 0, 2000, 0]])
}

test "a plan with a wrong start, a missed spot or a wrong length is refused" {
  expect not is_accepted([[2000, 0, 0, 0], [2000, 0, 0, 0], [2000, 0, 0, 0]])
  expect not is_accepted([[0, 0, 2000, 0], [0, 0, 2000, 0], [0, 0, 2001, 0]])
  expect not is_accepted([[0, 0, 2000, 0], [0, 0, 2000, 0]])
  expect not is_accepted([])
}

test "a plan with the wrong dancer on a kept spot is refused" {
  file = "{trade} for {each("Ann", "Reds")}\ngroup Reds\nmember Ann"
  expect not is_accepted([[0, 0, 2000, 0], [0, 0, 2000, 0], [0, 0, 2000, 0]], file)
  expect is_accepted([[0, 0, 2000, 0], [1000, 1000, 1000, -1000], [2000, 0, 0, 0]], file)
}

test "a plan with a place that the sheets can't show is refused" {
  expect is_accepted([[0, 0, 2000, 0], [0, -100, 2000, 0], [0, 0, 2000, 0]], "{trade}\ndecimals 1")
  expect not is_accepted(
    [[0, 0, 2000, 0], [0, -50, 2000, 0], [0, 0, 2000, 0]],
    "{trade}\ndecimals 1",
  )
}
