import ./helpers { message, show_text }
import ./show_file

test "dancers who start too close" {
  expect message("0 0, 5 0, 5.5 0", [(9, "0 0, 2 0, 4 0")]) == """
    No safe plan exists for transition 1, from the start to F1.
    Dancers in trouble: B and C
      B from (5, 0) and C from (5.5, 0) start 0.5 apart, and the least distance is 1.
    """
}

test "spots that are too close" {
  expect message("0 0, 2 0", [(9, "1.5 0, 1 0")]) == """
    No safe plan exists for transition 1, from the start to F1.
    Dancers in trouble: A and B
      A on spot 2 (1, 0) and B on spot 1 (1.5, 0) would be 0.5 apart, and the least distance is 1.
    """
}

test "dancers with too few spots in reach" {
  expect message("0 0, 2 0, 9 0", [(1, "1 0, 8 0, 10 0")]) == """
    No safe plan exists for transition 1, from the start to F1.
    Dancers in trouble: A and B
      A from (0, 0) and B from (2, 0) can reach only spot 1 (1, 0) in 1 count.
      The nearest miss is B from (2, 0), who needs 6 counts to reach spot 2 (8, 0).
    """
}

test "a spot that's out of everyone's reach" {
  expect message("0 0, 1 0, 2 0", [(3, "0 1, 1 1, 2 4.001")]) == """
    No safe plan exists for transition 1, from the start to F1.
    Dancers in trouble: C
      Nobody can reach spot 3 (2, 4.001) in 3 counts.
      The nearest miss is C from (2, 0), who needs 5 counts to reach spot 3 (2, 4.001).
    """
}

test "every dancer who can reach no spot is named" {
  expect message("-9 0, 0 0, 9 0", [(2, "-4 0, 0 1, 4 0")]) == """
    No safe plan exists for transition 1, from the start to F1.
    Dancers in trouble: A and C
      A from (-9, 0) can reach no spot in 2 counts.
      The nearest miss is A from (-9, 0), who needs 5 counts to reach spot 1 (-4, 0).
      C from (9, 0) can reach no spot in 2 counts.
      The nearest miss is C from (9, 0), who needs 5 counts to reach spot 3 (4, 0).
    """
}

test "so is every such dancer in a later transition" {
  lines = message("0 0, 1 0", [(1, "0 1, 1 1"), (2, "9 1, 10 1")]).lines()
  expect lines[0] == "No safe plan exists for transition 2, from F1 to F2."
  expect lines[1] == "Dancers in trouble: A and B"
}

test "both wings are reported if each is short of a spot" {
  starts = "0 0, 2 0, 9 0, 30 0, 32 0, 39 0"
  expect message(starts, [(1, "1 0, 8 0, 10 0, 31 0, 38 0, 40 0")]) == """
    No safe plan exists for transition 1, from the start to F1.
    Dancers in trouble: A, B, D and E
      A from (0, 0) and B from (2, 0) can reach only spot 1 (1, 0) in 1 count.
      The nearest miss is B from (2, 0), who needs 6 counts to reach spot 2 (8, 0).
      D from (30, 0) and E from (32, 0) can reach only spot 4 (31, 0) in 1 count.
      The nearest miss is E from (32, 0), who needs 6 counts to reach spot 5 (38, 0).
    """
}

fn in_trouble(starts: Str, counts: Int, spots: Str) -> Text {
  message(starts, [(counts, spots)]).lines()[1].trim_prefix("Dancers in trouble: ")
}

test "far spots name just their nearest dancers, where that's enough" {
  expect in_trouble("0 0, 1 0, 2 0, 3 0, 4 0", 5, "-9 0, 1 1, 2 1, 3 1, 15 0") == "A and E"

  // B is nearer to spot 1 than A is, but that spot is only spare because A is stranded.
  expect in_trouble("-9 0, 0 0, 1 0, 2 0", 3, "-4 0, 0 1, 1 1, 2 4.001") == "A and D"

  // A and C are as near to spot 3, but naming A would leave B and C with one spot.
  expect in_trouble("10 0, 0 0, 2 0", 1, "1 0, 10 1, 6 0") == "C"
}

test "if a far spot's nearest dancer isn't enough, those who are still short are named too" {
  expect message("0 0, 2 0, 9 0", [(1, "1 0, 9 1, 14 0")]) == """
    No safe plan exists for transition 1, from the start to F1.
    Dancers in trouble: A, B and C
      A from (0, 0) and B from (2, 0) can reach only spot 1 (1, 0) in 1 count.
      The nearest miss is B from (2, 0), who needs 8 counts to reach spot 2 (9, 1).
      Nobody can reach spot 3 (14, 0) in 1 count.
      The nearest miss is C from (9, 0), who needs 5 counts to reach spot 3 (14, 0).
    """

  // A is the nearest to both far spots.
  expect in_trouble("0 0, 1 0, 2 0", 5, "-9 0, -9 2, 1 1") == "A, B and C"
}

test "of three dancers with one spot between them, naming two is enough" {
  expect message("0 0, 1 1, 2 0, 9 0", [(1, "1 0, 8 0, 10 0, 20 0")]) == """
    No safe plan exists for transition 1, from the start to F1.
    Dancers in trouble: A and B
      A from (0, 0) and B from (1, 1) can reach only spot 1 (1, 0) in 1 count.
      The nearest miss is B from (1, 1), who needs 8 counts to reach spot 2 (8, 0).
    """
}

test "crowded starts come before reach, and reach before crowded spots" {
  expect in_trouble("0 0, 0.5 0, 9 0", 1, "0 1, 1 0, 20 0") == "A and B"
  expect in_trouble("0 0, 1 0, 9 0", 1, "0.5 0, 1 0, 20 0") == "C"
}

test "a long list of shortages is cut short, but names everyone" {
  starts = List.filled_by(12, x => "{x} 0").join(", ")
  spots = List.filled_by(12, x => "{x} 5").join(", ")
  lines = message(starts, [(4, spots)]).lines()
  expect lines[1] == "Dancers in trouble: A, B, C, D, E, F, G, H, I, J, K and L"
  expect lines.size == 13
  expect lines[12] == "  And 14 more."
}

test "a later transition is named, and counted as the sheets would be" {
  formations: List<(Int, Str)> = [(4, "9 0, -0.5 0, 0.5 0"), (1, "9 0, 0 -0.5, 0 0.5")]
  expect message("9 2, -0.5 2, 0.5 2", formations) == """
    No safe plan was found for transition 2, from F1 to F2.
    Dancers in trouble: B and C
      In the best try, B from (-0.5, 0) and C from (0.5, 0) come too close between counts 4 and 5.
    """
}

test "when the search gives up, every pair that's in trouble is named" {
  starts = List.filled_by(4, pair => "-0.5 {9 * pair + 1}, 0.5 {9 * pair + 1}").join(", ")
  spots = List.filled_by(4, pair => "0 {9 * pair + 1}.5, 0 {9 * pair}.5").join(", ")
  lines = message("{starts}, 50 0", [(1, "{spots}, 50 0"[..])]).lines()
  expect lines[0].starts_with("No safe plan was found")
  expect lines[1] == "Dancers in trouble: A, B, C, D, E, F, G and H"
}

test "a long report is cut short, but names everyone" {
  lines = message("0 0, 0 0, 0 0, 0 0, 0 0, 0 0", [(9, "0 0, 1 0, 2 0, 3 0, 4 0, 5 0")]).lines()
  expect lines.size == 13
  expect lines[1] == "Dancers in trouble: A, B, C, D, E and F"
  expect lines[12] == "  And 5 more."
}

test "a dancer with a spot of their own is short, though they can reach another" {
  expect message("0 0, 2 0", [(1, "1 0, 3 0 for A")]) == """
    No safe plan exists for transition 1, from the start to F1.
    Dancers in trouble: A
      A from (0, 0) can reach no spot in 1 count, of those that they may take.
      The nearest miss is A from (0, 0), who needs 3 counts to reach spot 2 (3, 0) kept for A.
    """
}

test "the nearest miss for a group's spot is a member's" {
  expect message("0 0, 1 0, 2 0", [(2, "0 1, 1 1, 4 0 for Reds")], "group Reds, member A, member B")
    == """
      No safe plan exists for transition 1, from the start to F1.
      Dancers in trouble: B
        Nobody can reach spot 3 (4, 0) kept for Reds in 2 counts, of those who may stand there.
        The nearest miss is B from (1, 0), who needs 3 counts to reach spot 3 (4, 0) kept for Reds.
      """
}

test "no plan exists if a dancer can't get to their spot by any that they may take" {
  formations: List<(Int, Str)> = [(2, "0 1, 1 1 for B"), (2, "1 2, 2.5 2 for A")]
  expect message("0 0, 1 0", formations).lines()[..2]
    == ["No safe plan exists for transition 2, from F1 to F2.", "Dancers in trouble: A"]
}

test "no plan exists if the only spot that leads to a dancer's own is out of their reach" {
  expect message("0 0, 2 0", [(1, "0 1, 2 1"), (1, "1 1, 3 1 for A")]).lines()[..2]
    == ["No safe plan exists for transition 2, from F1 to F2.", "Dancers in trouble: A"]
}

test "no plan exists if the spots couldn't be shared out even were none kept" {
  // Everyone could get to every spot, but two places have just one between them.
  formations: List<(Int, Str)> = [(20, "0 0, 2 0, 9 0"), (1, "1 0 for A, 8 0, 10 0")]
  expect message("0 0, 2 0, 9 0", formations).starts_with("No safe plan exists for transition 2")
}

test "a shortage that an earlier choice could move isn't said to rule out every plan" {
  // Either of A and B could get to their spot, but only by way of the same one.
  formations: List<(Int, Str)> = [
    (20, "0 0, 0 2, 3 0, 3 2 for D"),
    (4, "6 0 for A, 6 2 for B, 0 0, 0 2"),
  ]
  expect message("0 0, 0 2, 3 0, 3 2", formations)
    .starts_with("No safe plan was found for transition 2")
}

test "a shortage is told from as near as a dancer can get, and spares one who can get there" {
  formations: List<(Int, Str)> = [
    (9, "0 0, 3 3, 20 0, 23 3"),
    (1, "0 0, 4 3 for A, 20 0, 25 3 for C"),
  ]
  expect message("0 0, 3 3, 20 0, 23 3", formations) == """
    No safe plan exists for transition 2, from F1 to F2.
    Dancers in trouble: C
      C from (23, 3) can reach no spot in 1 count, of those that they may take.
      The nearest miss is C from (23, 3), who needs 2 counts to reach spot 4 (25, 3) kept for C.
    """
}

test "if a spot is only in reach by an unsafe move, its transition is named and that move is told" {
  // The stage is a line, so they can't pass.
  expect message("0 0, 2 0", [(2, "0 0, 2 0"), (1, "0 0, 3 0 for A"), (1, "0 0, 3 0")]) == """
    No safe plan was found for transition 2, from F1 to F2.
    Dancers in trouble: A and B
      In the best try, A from (0, 0) and B from (2, 0) come too close between counts 0 and 1.
    """
}

// A's cheapest way to her spot has no safe paths, though another has. D and E are far from her.
fn bow(last_spots: Str, open_wing: Str = "15 0, 17 0") -> Text {
  formations: List<(Int, Str)> = [
    (4, "0 2, 2 1, 4 0, {open_wing}"),
    (4, "5 2 for A, 0 0, 0 2, {last_spots}"),
  ]
  message("0 0, 4 0, 3 1, 15 0, 17 0", formations, "stage -20 -20 to 20 20")
}

test "a soloist isn't blamed for spots that are too close" {
  expect bow("15 0, 17 0") == "no trouble"
  (x, gap) = each(("15", "0"), ("15.5", "0.5"))
  expect bow("15 0, {x} 0") == """
    No safe plan exists for transition 2, from F1 to F2.
    Dancers in trouble: D and E
      D on spot 4 (15, 0) and E on spot 5 ({x}, 0) would be {gap} apart, and the least distance is 1.
    """
}

test "a soloist isn't blamed for a spot that's out of someone else's reach" {
  expect bow("15 0, 17 10") == """
    No safe plan exists for transition 2, from F1 to F2.
    Dancers in trouble: E
      Nobody can reach spot 5 (17, 10) in 4 counts, of those who may stand there.
      The nearest miss is E from (17, 0), who needs 10 counts to reach spot 5 (17, 10).
    """
}

test "a soloist isn't blamed for two others who have no time to pass" {
  expect bow("15 0 for E, 19 0 for D", "15 0 for D, 19 0").lines()[..2]
    == ["No safe plan was found for transition 2, from F1 to F2.", "Dancers in trouble: D and E"]
}

test "a far spot doesn't get a group named that has a way to its own" {
  formations: List<(Int, Str)> = [
    (2, "4 1, 3 1, 2 0, 6 0, 35 0, 37 0"),
    (2, "7 1, 0 0, 4 1, 5 0, 35 0, 37 0"),
    (2, "1 0 for G, 6 0 for G, 3 0, 7 0, 35 0, 37 10"),
  ]
  other_lines = "group G, member A, member B, stage -50 -50 to 50 50"
  expect message("4 1, 4 0, 6 0, 1 1, 35 0, 37 0", formations, other_lines).lines()[1]
    == "Dancers in trouble: F"
}

test "spots that are too close come before a shortage that an earlier choice could move" {
  formations: List<(Int, Str)> = [
    (20, "0 0, 0 2, 3 0, 3 2 for D"),
    (4, "6 0 for A, 6 2 for B, 0 0, 0 0.5"),
  ]
  expect message("0 0, 0 2, 3 0, 3 2", formations).lines()[..2]
    == ["No safe plan exists for transition 2, from F1 to F2.", "Dancers in trouble: C and D"]
}

test "the line about decimals comes after the count of lines that are left out" {
  starts = List.filled_by(12, x => "{x} 0").join(", ")
  spots = List.filled_by(12, x => "{x} 5").join(", ")
  expect message(starts, [(4, spots)], "decimals 0").lines()[12..] == [
    "  And 14 more.",
    "With decimals 0, walks may take more counts. A step along an axis is at most 1.",
  ]
}

test "a \"too fast\" that's left out doesn't bring the line about decimals" {
  pairs = each(9, 10)
  starts = List.filled_by(pairs, pair => "{9 * pair} 0, {9 * pair + 1} 0").join(", ")
  asked = show_file.parse(show_text("speed 1, distance 1, decimals 1", starts, [(1, starts[..])]))
  found =
    List.filled_by(pairs, pair => Fault { count: 1, breach: :too_close(2 * pair, 2 * pair + 1) })
  formation = asked.formations[0]
  transition = Transition {
    limits: asked.limits,
    from: formation.spots,
    spots: formation.spots,
    permits: permits.Permits {},
    counts: 1,
  }

  obstacle = Obstacle.unsolved(found + [Fault { count: 1, breach: :too_fast(0) }])
  text = trouble_text(asked, Trouble { index: 0, at: 0, transition, obstacle })
  expect text.contains("too fast") == (pairs == 9)
  expect text.contains("With decimals") == (pairs == 9)
}
