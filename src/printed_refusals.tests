// The refusals that the command prints. report.tests has more on whom they name, and why.
import server/scenarios
import ./helpers { show_text }
import ./main { refusal }

// Which transition is named, and what's told

test "a pass that's only too close between the counts" with scenarios {
  input = """
    speed 2
    distance 1
    stage -2 -2 to 2 2
    dancer Ann at -0.5 0
    dancer Mary Jo at 0.5 0
    formation Column in 1 count
    spot 0 -0.5
    spot 0 0.5
    """

  expect refusal(input) == """
    No safe plan was found for transition 1, from the start to Column.
    Dancers in trouble: Ann and Mary Jo
      In the best try, Ann from (-0.5, 0) and Mary Jo from (0.5, 0) come too close between counts 0 and 1.

    """
}

test "a kept spot that's only in reach by an unsafe move before it" with scenarios {
  input = """
    speed 1
    distance 1
    dancer Ann at 0 0
    dancer Bo at 2 0
    formation Hold in 2 counts
    spot 0 0
    spot 2 0
    formation Solo in 1 count
    spot 0 0
    spot 3 0 for Ann
    """

  expect refusal(input) == """
    No safe plan was found for transition 2, from Hold to Solo.
    Dancers in trouble: Ann and Bo
      In the best try, Ann from (0, 0) and Bo from (2, 0) come too close between counts 0 and 1.

    """
}

test "a wrong count part way through a show of over 1,000 spots" with scenarios {
  var input = "speed 0.75\ndistance 0.8\n"
  for dancer in 0..34 { input.add("dancer D{dancer} at {2 * dancer} 0\n") }
  for number in 1..=30 {
    counts = if number == 20 { "1 count" } else { "2 counts" }
    input.add("formation F{number} in {counts}\n")
    for spot in 0..34 {
      kept = if spot == 0 and number is 10 | 30 { " for D0" } else { "" }
      input.add("spot {2 * spot} {number % 2}{kept}\n")
    }
  }

  expect refusal(input).lines()[..4] == [
    "No safe plan exists for transition 20, from F19 to F20.",
    "Dancers in trouble: {List.filled_by(33, dancer => "D{dancer}").join(", ")} and D33",
    "  D0 from (0, 1) can reach no spot in 1 count.",
    "  The nearest miss is D0 from (0, 1), who needs 2 counts to reach spot 1 (0, 0).",
  ]
}

// Decimal places

fn walk_right(speed: Str, decimals: Int, counts: Int, length: Int) -> Text {
  show_text("speed {speed}, distance 0.8, decimals {decimals}", "0 0", [(counts, "{length} 0"[..])])
}

test "a refusal keeps its three decimal places" with scenarios {
  input = show_text("speed 0.75, distance 0.75, decimals 1", "0 0, 0.5 0.5", [(8, "-2 0, 2 0")])
  expect refusal(input).contains("start 0.707 apart, and the least distance is 0.75.")
}

test "a refusal for speed ends by saying what the decimal places allow" with scenarios {
  tenths = "With decimals 1, walks may take more counts. A step along an axis is at most 0.7."
  hundredths = "With decimals 2, walks may take more counts. A step along an axis is at most 0.5."
  (input, ending) = each(
    (walk_right("0.75", 1, 3, 3), "who needs 4 counts to reach spot 1 (3, 0).\n{tenths}"),
    (walk_right("0.75", 1, 4, 3), ".\n{tenths}"),
    (walk_right("0.505", 2, 2, 3), "who needs 6 counts to reach spot 1 (3, 0).\n{hundredths}"),
    (walk_right("0.75", 0, 8, 1), ".\nWith decimals 0, nobody can move at this speed."),
  )
  expect refusal(input).last_bytes(ending.size + 1) == "{ending}\n"
}

test "a refusal that's cut short still ends with what the decimal places allow" with scenarios {
  input = """
    speed 0.75
    distance 0.8
    decimals 1
    dancer Ann at 0 0
    dancer Bo at 1 0
    dancer Cy at 2 0
    dancer Dee at 3 0
    dancer Eli at 4 0
    dancer Fay at 5 0
    formation Front in 4 counts
    spot 0 5
    spot 1 5
    spot 2 5
    spot 3 5
    spot 4 5
    spot 5 5
    """

  expect refusal(input).lines()[11..] == [
    "  The nearest miss is Eli from (4, 0), who needs 7 counts to reach spot 5 (4, 5).",
    "  And 2 more.",
    "With decimals 1, walks may take more counts. A step along an axis is at most 0.7.",
  ]
}
