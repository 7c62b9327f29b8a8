fn step(from_x: Coordinate, from_y: Coordinate, to_x: Coordinate, to_y: Coordinate) -> Step {
  Step { from: Point { x: from_x, y: from_y }, to: Point { x: to_x, y: to_y } }
}

test "a step may be exactly as long as the limit" {
  expect step(0, 0, 300, 400).is_within(500)
  expect not step(0, 0, 300, 401).is_within(500)
}

test "paths that are safe on both counts but cross between them are caught" {
  expect not keep_apart(step(-1000, 0, 1000, 0), step(0, -1000, 0, 1000), 1)
  expect not keep_apart(step(0, 0, 1000, 0), step(1000, 0, 0, 0), 1)
}

test "paths may cross if the dancers get there at different times" {
  expect keep_apart(step(0, 0, 4000, 0), step(1000, -4000, 1000, 0), 1000)
}

test "dancers may pass at exactly the least distance" {
  expect keep_apart(step(-900, 500, 700, 500), step(0, 0, 0, 0), 500)
  expect not keep_apart(step(-900, 499, 700, 499), step(0, 0, 0, 0), 500)
}

test "the largest lengths don't overflow" {
  far = max_length
  expect not keep_apart(step(-far, -far, far, far), step(far, far, -far, -far), 1)
  expect keep_apart(step(-far, -far, -far, far), step(far, far, far, -far), far)
  expect not step(-far, -far, far, far).is_within(far)
}
