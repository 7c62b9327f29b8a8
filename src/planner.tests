import ./faults { Fault }
import ./helpers { show_text }
import ./shortages { Kind, Miss, Shortage }
import ./show { point_text }
import ./show_file
import ./transition { Obstacle }
import ./verdict { Trouble }

fn planned(limits: Str, starts: Str, formations: [(Int, Str)]) -> Plan {
  plan_show(show_file.parse(show_text(limits, starts, formations)))
}

fn path(found: Plan, dancer: Int) -> Text {
  found.frames.map(frame => point_text(frame[dancer])).join(" ")
}

fn obstacle(limits: Str, starts: Str, counts: Int, spots: Str) -> Obstacle? {
  _ = planned(limits, starts, [(counts, spots)]) catch Trouble(trouble) { return trouble.obstacle }
  none
}

fn shortage(kind: Kind, dancers: [Int], spots: [Int], dancer: Int, spot: Int) -> Obstacle {
  :out_of_reach([Shortage { kind, dancers, spots, miss: Miss { dancer, spot } }])
}

const plain = "speed 1, distance 1"

test "dancers go straight to the near spots, one formation after another" {
  found = planned(plain, "0 0, 3 0", [(2, "3 2, 0 1"), (1, "4 2, 0 1")])
  expect path(found, 0) == "(0, 0) (0, 0.5) (0, 1) (0, 1)"
  expect path(found, 1) == "(3, 0) (3, 1) (3, 2) (4, 2)"
}

test "a line shifts along, and nobody runs from one end to the other" {
  found = planned("speed 9, distance 1", "0 0, 1 0, 2 0", [(1, "1 0, 2 0, 3 0")])
  expect path(found, 0) == "(0, 0) (1, 0)"
}

test "a line at exactly the least distance can travel on a slant" {
  found = planned(plain, "0 0, 0.6 0.8", [(3, "1 0.5, 1.6 1.3")])
  expect path(found, 1) == "(0.6, 0.8) (0.933, 0.967) (1.267, 1.133) (1.6, 1.3)"
}

test "the least walking gives way to the speed limit" {
  // The squares add up to the least if A stays put, but then B would have to go 4.5.
  found = planned("speed 4.3, distance 0.1", "0 0, -2 3", [(1, "0 0, 2.5 3")])
  expect path(found, 0) == "(0, 0) (2.5, 3)"
}

test "exactly the top speed is allowed, and no more" {
  expect obstacle(plain, "0 0", 5, "3 4") is none
  expect obstacle(plain, "0 0", 5, "3 4.001") == shortage(:too_few_spots, [0], [], 0, 0)
}

test "says what rules a transition out" {
  expect obstacle(plain, "0 0, 5 0, 5.999 0", 9, "0 0, 2 0, 4 0") == :crowded_start([(1, 2)])
  expect obstacle(plain, "0 0, 2 0", 9, "1.5 0, 1 0") == :crowded_spots([(0, 1)], [1, 0])
  expect obstacle(plain, "0 0, 2 0, 9 0", 1, "1 0, 8 0, 10 0")
    == shortage(:too_few_spots, [0, 1], [0], 1, 1)
  expect obstacle(plain, "0 0, 1 0, 2 0", 3, "0 1, 1 1, 9 9")
    == shortage(:too_few_dancers, [], [2], 2, 2)
}

test "a pass that's only too close between the counts is refused" {
  // Whoever goes where, they're 1 apart on both counts, and 0.707 apart half way.
  expect obstacle(plain, "-0.5 0, 0.5 0", 1, "0 -0.5, 0 0.5")
    == :unsolved([Fault { count: 1, breach: :too_close(0, 1) }])
}

test "with a count to spare, the same pass is made by a detour" {
  found = planned(plain, "-0.5 0, 0.5 0", [(2, "0 -0.5, 0 0.5")])
  expect path(found, 0) == "(-0.5, 0) (-0.5, -0.5) (0, -0.5)"
  expect path(found, 1) == "(0.5, 0) (0.5, 0.5) (0, 0.5)"
}

test "a block at exactly the least distance can change its shape" {
  block = "0 0, 1 0, 2 0, 3 0, 0 1, 1 1, 2 1, 3 1"
  turned = "1 -1, 2 -1, 1 0, 2 0, 1 1, 2 1, 1 2, 2 2"
  limits = "speed 0.5, distance 1, {each("", "decimals 2", "decimals 1")}"
  expect obstacle(limits, block, each(4, 7, 8, 33), turned) is none
}

test "steps that rounding would make too long are evened out" {
  // That's 0.9996 a count, and the straight line's second step rounds to (0.708, 0.707).
  expect obstacle(plain, "0 0", 3, "2.122 2.119") is none
}

test "two dancers can't turn on a stage that's too small for it" {
  limits = "speed 1, distance 1, stage 0 0 to 0.8 0.8"
  expect obstacle(limits, "0 0, 0.8 0.8", 16, "0 0.8, 0.8 0") is :unsolved(_)
}

test "if the nearest spots have no safe paths, dancers trade them" {
  // Of the six ways to share out these spots, only the third cheapest is safe.
  found = planned("speed 9, distance 2", "4 3, 5 1, 1 4", [(1, "1 0, 1 4, 4 1")])
  expect found.frames[1].map(point_text) == ["(1, 4)", "(4, 1)", "(1, 0)"]
}

test "a search at the largest lengths doesn't overflow, whether or not it succeeds" {
  limits = "speed 100000, distance 100000"
  starts = "-100000 -100000, -100000 0, -100000 100000, 0 -100000, 0 100000, 100000 0"
  spots = "100000 -100000, 100000 100000, -100000 -50000, -100000 50000, 0 0, 100000 0"
  expect obstacle(limits, starts, 2, spots) is none
  expect obstacle(limits, "-50000 0, 50000 0", 1, "0 -50000, 0 50000") is :unsolved(_)
}

// The places of a block that's centered on the origin, with its dancers 1 apart.
fn block(columns: Int, rows: Int) -> List<Text> {
  List.filled_by(columns * rows, index => {
    "{F64(index % columns) - F64(columns - 1) / 2.0} {F64(index / columns) - F64(rows - 1) / 2.0}"
  })
}

test "a long transition gets its retries too" {
  set_time_limit(120s)

  // The first try jams against the edge of the stage.
  var text = "speed 1\ndistance 1\nformation Wide in 1000 counts\n"
  for index, place in block(6, 8) { text.add("dancer D{index} at {place}\n") }
  for place in block(16, 3) { text.add("spot {place}\n") }
  expect plan_show(show_file.parse(text)).frames.size == 1001
}

test "a kept spot goes to its dancer, or to the nearest of its group" {
  limits = "speed 5, distance 1, group Reds, member A, member C"
  found = planned(limits, "0 0, 4 0, 20 0", [(1, "4 3 for {each("a", "reds")}, 0 0, 20 0"[..])])
  expect found.frames[1].map(point_text) == ["(4, 3)", "(0, 0)", "(20, 0)"]
}

test "a soloist works her way to her spot through the formations before" {
  found = planned("speed 5, distance 1", "0 0, 4 0", [
    (1, "4 3, 0 0"),
    (1, "8 6, 0 0"),
    (1, "12 9 for A, 0 0"),
  ])
  expect path(found, 0) == "(0, 0) (4, 3) (8, 6) (12, 9)"
  expect path(found, 1) == "(4, 0) (0, 0) (0, 0) (0, 0)"
}

test "so do the members of groups" {
  groups = "group Reds, member A, member C, group Tall, member A, member B"
  found = planned("speed 5, distance 1, {groups}", "0 0, 4 0, 20 0, 24 0", [
    (1, "4 3, 0 0, 24 3, 20 0"),
    (1, "8 6 for Reds, 0 0 for Tall, 28 6 for Reds, 20 0"),
  ])
  expect found.frames[1].map(point_text) == ["(4, 3)", "(0, 0)", "(24, 3)", "(20, 0)"]
  expect found.frames[2].map(point_text) == ["(8, 6)", "(0, 0)", "(28, 6)", "(20, 0)"]
}

test "a little more walking now is preferred to a lot more later" {
  found =
    planned("speed 99, distance 0.1", "-0.1 0, 0.1 2", [(1, "-9 1, 9 1"), (1, "-9 2, 9 2 for A")])
  expect path(found, 0) == "(-0.1, 0) (9, 1) (9, 2)"
}

test "if the cheapest casting has no safe paths, dancers go by other spots" {
  limits = "speed 3.02, distance 0.9"
  found = planned(limits, "0 2, 3 0, 2 1", [(1, "1 1, 2 3, 1 2"), (1, "3 2 for A, 2 0, 2 2")])
  expect point_text(found.frames[2][0]) == "(3, 2)"
}

test "other spots that are reached by straight walks come before a move that needs a leash" {
  set_time_limit(120s)
  limits = "speed 0.75, distance 1, decimals 1, stage -50 -50 to 50 50"
  found = planned(limits, "0 0, 1 0, 2 1, 1 1", [
    (92, "2 0, 0 1, 1 0, 1 1"),
    (30, "-6 6 for A, -2 4 for B, 2 -2 for C, 6 6 for D"),
  ])
  expect found.frames[46].map(point_text) == ["(0, 0.5)", "(1, 0)", "(2, 0.5)", "(1, 1)"]
  expect found.frames[92].map(point_text) == ["(0, 1)", "(1, 0)", "(2, 0)", "(1, 1)"]
}

test "an even walk goes by the nearest places that can be printed" {
  found = planned("speed 0.75, distance 1, decimals 1", "0 0", [(3, "1 -0.1")])
  expect path(found, 0) == "(0, 0) (0.3, 0) (0.7, -0.1) (1, -0.1)"
}

test "a walk is refused if its printed steps would have to be too long" {
  expect obstacle("speed 0.35, distance 1, decimals 2", "0 0", 3, "1 0") is none
  expect obstacle("speed 0.35, distance 1, decimals 1", "0 0", 3, "1 0")
    is :unsolved([Fault { breach: :too_fast(0), .. }])
}

test "a pass is refused if the only room for it can't be printed" {
  limits = "speed 2, distance 1, stage -0.9 -0.9 to 4.9 0.9"
  expect obstacle("{limits}, decimals 1", "0 0, 4 0", 4, "4 0 for A, 0 0") is none
  expect obstacle("{limits}, decimals 0", "0 0, 4 0", 4, "4 0 for A, 0 0") is :unsolved(_)
}

test "a dancer who is too slow to cut a corner of the grid goes by its sides" {
  found = planned("speed 1, distance 1, decimals 0", "0 0", [(8, "4 4")])
  for count, frame in found.frames { expect frame[0].x + frame[0].y == 1000 * count }
}

test "two dancers can pass when a step is one space of the grid" {
  limits = "speed 1, distance 1, stage -3 -3 to 7 3, decimals 0"
  expect obstacle(limits, "0 0, 4 0", each(6, 8, 16), "4 0 for A, 0 0") is none
}
