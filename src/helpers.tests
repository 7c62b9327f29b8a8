import ./planner
import ./report
import ./show_file

// Writes a show's file, with dancers called A, B, C and so on. `limits` has its first lines, and
// places are written as in "0 0, 1.5 2". The formations are called F1, F2 and so on.
pub fn show_text(limits: Str, starts: Str, formations: [(Int, Str)]) -> Text {
  var text = limits.replace(", ", "\n") + "\n"
  for index, start in starts.split(',').list() {
    text.add("dancer {Char(u8('A' + index))} at {start}\n")
  }

  for index, (counts, spots) in formations {
    text.add("formation F{index + 1} in {counts} counts\n")
    for spot in spots.split(',') { text.add("spot {spot}\n") }
  }

  text
}

// Returns the refusal of such a show, whose speed and least distance are 1.
pub fn message(starts: Str, formations: [(Int, Str)], groups: Str = "") -> Text {
  asked = show_file.parse(show_text("speed 1, distance 1, {groups}", starts, formations))
  _ = planner.plan_show(asked) catch trouble { return report.trouble_text(asked, trouble) }
  "no trouble"
}
