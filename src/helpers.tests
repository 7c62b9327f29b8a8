import ./planner
import ./report
import ./show_file

pub fn numbers(size: Size) -> List<Int> { List.filled_by(size, number => number) }

pub fn letter(dancer: Int) -> Text { "{Char(u8('A' + dancer))}" }

// Writes a show's file, with dancers called A, B, C and so on. `first_lines` is written as in
// "speed 1, distance 1", and places as in "0 0, 1.5 2". The formations are called F1, F2 and so on.
pub fn show_text(first_lines: Str, starts: Str, formations: [(Int, Str)]) -> Text {
  var text = first_lines.replace(", ", "\n") + "\n"
  for index, start in starts.split(',').list() { text.add("dancer {letter(index)} at {start}\n") }

  for index, (counts, spots) in formations {
    text.add("formation F{index + 1} in {counts} counts\n")
    for spot in spots.split(',') { text.add("spot {spot}\n") }
  }

  text
}

// Returns the refusal of such a show, whose speed and least distance are 1. `other_lines` has any
// `stage`, `decimals`, `group` and `member` lines.
pub fn message(starts: Str, formations: [(Int, Str)], other_lines: Str = "") -> Text {
  asked = show_file.parse(show_text("speed 1, distance 1, {other_lines}", starts, formations))
  _ = planner.plan_show(asked) catch trouble { return report.trouble_text(asked, trouble) }
  "no trouble"
}
