// Judges a show by what's printed for it, as a dancer would have to. Lengths are whole thousandths,
// so every answer is exact, and nothing here calls the program's own code.
import ./helpers { letter, show_text }

pub type Place = (Int, Int)

// The stage runs from `low` to `high` in both directions. `formations` has the counts and spots of
// each.
pub data Asked {
  speed: Int,
  distance: Int,
  low: Int,
  high: Int,
  starts: List<Place>,
  formations: List<(Int, List<Place>)>,
  groups: List<List<Int>> = [],         // These are called G0, G1 and so on.
  kept: Map<(Int, Int), Text> = Map(),  // The keys are a formation and a spot.
  decimals: Int? = none,
}

pub type Flaw =
  | misprinted
  | wrong_start
  | missed_spot
  | wrong_dancer
  | off_stage
  | too_fast
  | too_close

pub fn written(length: Int) -> Text {
  sign = if length < 0 { "-" } else { "" }
  "{sign}{length.abs() / 1000}.{(length.abs() % 1000).zero_pad(3)}"
}

// A length as the sheets should have it, with the digits that they leave out cut off.
fn Asked.printed(self, length: Int) -> Text {
  text = written(length)
  text[..text.size - 3 + (@decimals else 3)].trim_suffix(".")
}

fn places_text(places: [Place]) -> Text {
  places.map(((x, y)) => "{written(x)} {written(y)}").join(", ")
}

pub fn Asked.file(self) -> Text {
  (low, high) = (written(@low), written(@high))
  var limits = "speed {written(@speed)}, distance {written(@distance)}"
  if @decimals is some(decimals) { limits.add(", decimals {decimals}") }
  formations = List.filled_by(@formations.size, index => {
    (counts, spots) = @formations[index]
    (
      counts,
      List
        .filled_by(spots.size, spot => {
          kept = if @kept.get((index, spot)) is some(name) { " for {name}" } else { "" }
          places_text([spots[spot]]) + kept
        })
        .join(", "),
    )
  })

  var groups = ""
  for group, members in @groups {
    groups.add(", group G{group}")
    for member in members { groups.add(", member {letter(member)}") }
  }

  show_text(
    "{limits}, stage {low} {low} to {high} {high}{groups}",
    places_text(@starts),
    formations.map(((counts, spots)) => (counts, spots[..])),
  )
}

pub fn Asked.may_take(self, formation: Int, dancer: Int, spot: Int) -> Bool {
  for (index, own), name in @kept {
    if index == formation and name == letter(dancer) { return spot == own }
  }

  name = @kept.get((formation, spot)) else return true
  name[1..].to_int() is some(group) and @groups[group].has(dancer)
}

pub fn squared_gap(a: Place, b: Place) -> Int { (a.0 - b.0).pow(2) + (a.1 - b.1).pow(2) }

// The program looks at a quadratic in time. This drops a perpendicular instead, from one dancer to
// the other's path as the first sees it.
fn come_too_close(a: [Place], b: [Place], count: Int, least: Int) -> Bool {
  if squared_gap(a[count - 1], b[count - 1]) < least * least { return true }
  if squared_gap(a[count], b[count]) < least * least { return true }

  (x, y) = (a[count - 1].0 - b[count - 1].0, a[count - 1].1 - b[count - 1].1)
  (dx, dy) = (a[count].0 - b[count].0 - x, a[count].1 - b[count].1 - y)
  (along, across, drift) = (-(x * dx + y * dy), x * dy - y * dx, dx * dx + dy * dy)
  0 < along < drift and i128(across) * across < i128(least * least) * drift
}

fn Asked.read_length(self, word: Str) -> Int {
  digits = word.replace(".", "") + "0".repeat(3 - (@decimals else 3))
  length = digits.to_int() else fail Flaw.misprinted
  if @printed(length) != word { fail Flaw.misprinted }
  length
}

fn Asked.read_place(self, row: Str) -> Place {
  [_, x, y, ..] = row.words().list() else fail Flaw.misprinted
  (@read_length(x), @read_length(y))
}

// Returns the words that belong after a count's place.
fn Asked.remarks(self, path: [Place], count: Int) -> Text {
  if count == 0 { return "start" }
  squared = squared_gap(path[count - 1], path[count])
  step = if squared == 0 { "hold" } else { @printed(squared.isqrt()) }

  var arrival = 0
  for index, (counts, spots) in @formations {
    arrival += counts
    if arrival == count {
      spot = spots.find(path[count]) else fail Flaw.missed_spot
      return "{step} F{index + 1}, spot {spot + 1}"
    }
  }

  step
}

// Every word of the sheet has to be right, and not only its places.
fn Asked.read_path(self, sheet: Str, dancer: Int) -> List<Place> {
  lines = sheet.lines()
  if lines.size != @formations.sum(((counts, _)) => counts) + 3 { fail Flaw.misprinted }
  path = lines[2..].map(row => @read_place(row))

  var expected: List<Text> = [letter(dancer), "count x y step"]
  for count, (x, y) in path {
    expected.push("{count} {@printed(x)} {@printed(y)} {@remarks(path, count)}")
  }

  if lines.map(line => line.words().list().join(" ")) != expected { fail Flaw.misprinted }
  path
}

// Fails unless the sheets keep every rule.
pub fn Asked.check_sheets(self, stdout: Str) {
  sheets = stdout.split_text("\n\n")
  if sheets.size != @starts.size { fail Flaw.misprinted }
  paths = List.filled_by(sheets.size, dancer => @read_path(sheets[dancer], dancer))
  if paths.map(path => path[0]) != @starts { fail Flaw.wrong_start }

  var total = 0
  for index, (counts, spots) in @formations {
    total += counts
    if paths.map(path => path[total]).sorted() != spots.sorted() { fail Flaw.missed_spot }
    for dancer, path in paths {
      spot = spots.find(path[total]) else fail Flaw.missed_spot
      if not @may_take(index, dancer, spot) { fail Flaw.wrong_dancer }
    }
  }

  for dancer, path in paths {
    if not path.all(((x, y)) => @low <= x <= @high and @low <= y <= @high) { fail Flaw.off_stage }
    for count in 1..=total {
      if squared_gap(path[count - 1], path[count]) > @speed * @speed { fail Flaw.too_fast }
      for other in paths[..dancer] {
        if come_too_close(path, other, count, @distance) { fail Flaw.too_close }
      }
    }
  }
}

// A dashes past B, and for an instant is exactly 1 away.
const dash = """
  A
  count        x      y     step
      0  -37.000  1.000           start
      1   63.000  1.000  100.000  F1, spot 1

  B
  count      x      y  step
      0  0.000  0.000        start
      1  0.000  0.000  hold  F1, spot 2

  """

fn dash_asked() -> Asked {
  Asked {
    speed: 100_000,
    distance: 1000,
    low: -37_000,
    high: 63_000,
    starts: [(-37_000, 1000), (0, 0)],
    formations: [(1, [(63_000, 1000), (0, 0)])],
  }
}

test "the judge allows every limit to be met, and catches a thousandth more" {
  asked = dash_asked()
  expect asked.check_sheets(dash) succeeds

  // They're too close for under a thousandth of the count.
  expect Asked { ..asked, distance: 1001 }.check_sheets(dash) fails :too_close
  expect Asked { ..asked, speed: 99_999 }.check_sheets(dash) fails :too_fast
  expect Asked { ..asked, high: 62_999 }.check_sheets(dash) fails :off_stage
  expect Asked { ..asked, starts: [(-37_000, 1000), (0, 1)] }.check_sheets(dash) fails :wrong_start
  expect Asked { ..asked, formations: [(1, [(63_000, 1000), (0, 1)])] }.check_sheets(
    dash
  ) fails :missed_spot
}

test "the judge sees who is on a kept spot" {
  (name, is_right) = each(("A", true), ("B", false), ("G0", true), ("G1", false))
  var asked = Asked { ..dash_asked(), groups: [[0], [1]] }
  asked.kept[(0, 0)] = name
  if is_right {
    expect asked.check_sheets(dash) succeeds
  } else {
    expect asked.check_sheets(dash) fails :wrong_dancer
  }
}

test "the judge reads every word of a sheet" {
  (right, wrong) = each(("B", "C"), ("100.000", "100.001"), ("hold", "0.000"), ("spot 2", "spot 1"))
  expect dash_asked().check_sheets(dash.replace(right, wrong)) fails :misprinted
}

test "the judge counts the decimal places, and allows no minus sign on zero" {
  tenths = Asked { ..dash_asked(), decimals: 1 }
  sheets = dash.replace(".000", ".0")
  expect tenths.check_sheets(sheets) succeeds
  expect tenths.check_sheets(dash) fails :misprinted
  expect tenths.check_sheets(sheets.replace(" 0.0", " -0.0")) fails :misprinted
  expect dash_asked().check_sheets(sheets) fails :misprinted
}
