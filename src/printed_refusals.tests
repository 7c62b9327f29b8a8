// The refusals that the command prints. report.tests has more on whom they name, and why.
import server/scenarios
import ./helpers { show_text }
import ./main { refusal }

fn walk_right(speed: Str, decimals: Int, counts: Int, length: Int) -> Text {
  show_text("speed {speed}, distance 0.8, decimals {decimals}", "0 0", [(counts, "{length} 0"[..])])
}

// Decimal places

test "a refusal keeps its three decimal places" with scenarios {
  input = show_text("speed 0.75, distance 0.75, decimals 1", "0 0, 0.5 0.5", [(8, "-2 0, 2 0")])
  expect refusal(input).contains("start 0.707 apart, and the least distance is 0.75.")
}

test "a refusal for speed ends by saying what the decimal places allow" with scenarios {
  tenths = "With decimals 1, walks may take more counts. A step along an axis is at most 0.7."
  hundredths = "With decimals 2, walks may take more counts. A step along an axis is at most 0.5."
  (input, ending) = each(
    (walk_right("0.75", 1, 3, 3), "who needs 4 counts to reach spot 1 (3, 0).\n{tenths}"),
    (walk_right("0.75", 1, 4, 3), ".\n{tenths}"),
    (walk_right("0.505", 2, 2, 3), "who needs 6 counts to reach spot 1 (3, 0).\n{hundredths}"),
    (walk_right("0.75", 0, 8, 1), ".\nWith decimals 0, nobody can move at this speed."),
  )
  expect refusal(input).last_bytes(ending.size + 1) == "{ending}\n"
}
