// Writes a path sheet for each dancer. The columns are lined up here, and not by
// `unicode.format_table`, so that the proof can follow each number to the page.
import ./geometry { Point }
import ./grid { Decimals }
import ./plan { Plan }
import ./show { column_text }

part proofs/sheets

// Whether someone who reads `printed` by lines and words finds the plan, and no other lines. Each
// dancer has their name, a line of titles, a row for every count and an empty line.
pub spec fn shows(printed: [u8], plan: Plan) -> Bool {
  lines = printed.parts('\n')
  height = plan.frames.size + 3
  lines.size == plan.show.dancers.size * height
    and every dancer in 0..plan.show.dancers.size { is_sheet(lines, dancer * height, plan, dancer) }
}

spec fn is_sheet(lines: [List<u8>], top: Int, plan: Plan, dancer: Int) -> Bool {
  0 <= dancer < plan.show.dancers.size
    and 0 <= top
    and top + plan.frames.size + 3 <= lines.size
    and lines[top] == plan.show.dancers[dancer].name
    and begins_with_words(lines[top + 1], "count", "x", "y")
    and (every count, frame in plan.frames {
      is_row(lines[top + 2 + count], count, frame[dancer], plan.show.limits.decimals)
    })
    and lines[top + 2 + plan.frames.size].is_empty()
}

// The place is written with just so many decimal places, and nothing is lost by that.
spec fn is_row(line: [u8], count: Int, place: Point, decimals: Int) -> Bool {
  unit = pow10(3 - decimals)
  place.x % unit == 0
    and place.y % unit == 0
    and begins_with_words(
      line,
      signed_decimal(count),
      fixed_point_text(place.x / unit, decimals),
      fixed_point_text(place.y / unit, decimals),
    )
}

spec fn begins_with_words(line: [u8], first: [u8], second: [u8], third: [u8]) -> Bool {
  opaque
  words = line.word_list()
  words.size >= 3 and words[0] == first and words[1] == second and words[2] == third
}

pub fn all_sheets(plan: Plan) -> Text {
  claim shows(result, plan)

  var lines = List<Text>()
  for dancer in 0..plan.show.dancers.size {
    invariant lines.size == dancer * (plan.frames.size + 3)
    invariant every done in 0..dancer { is_sheet(lines, done * (plan.frames.size + 3), plan, done) }
    invariant every line in lines { not line.has('\n') }

    sheet = sheet_lines(plan, dancer)
    lines += sheet
  }

  lines.join("\n")
}

type Row { count: Text, x: Text, y: Text, step: Text, remark: Text = "" }

type Widths { count: Int, x: Int, y: Int, step: Int }

fn sheet_lines(plan: Plan, dancer: Int) -> List<Text> {
  proved require 0 <= dancer < plan.show.dancers.size
  claim result.size == plan.frames.size + 3 and is_sheet(result, 0, plan, dancer)
  claim every line in result { not line.has('\n') }

  rows = path_rows(plan, dancer)
  titles = Row { count: "count", x: "x", y: "y", step: "step" }
  widths = Widths {
    count: widest(titles, rows, row => row.count.size),
    x: widest(titles, rows, row => row.x.size),
    y: widest(titles, rows, row => row.y.size),
    step: widest(titles, rows, row => row.step.size),
  }

  var lines: List<Text> = [plan.show.dancers[dancer].name, titles.line(widths)]
  lines += rows.map(row => row.line(widths))
  lines.push("")
  lines
}

fn widest(titles: Row, rows: [Row], width: fn(Row) -> Int) -> Int {
  var most = width(titles)
  for row in rows { most = max(most, width(row)) }
  most
}

fn path_rows(plan: Plan, dancer: Int) -> List<Row> {
  proved require 0 <= dancer < plan.show.dancers.size
  claim result.size == plan.frames.size
  claim every count, row in result {
    row.tells(count, plan.frames[count][dancer], plan.show.limits.decimals)
  }

  decimals = plan.show.limits.decimals
  var rows = List.filled_by(plan.frames.size, count => {
    place = plan.frames[count][dancer]
    step = if count == 0 { "" } else { step_text(decimals, plan.frames[count - 1][dancer], place) }
    Row {
      count: "{count}",
      x: column_text(decimals, place.x),
      y: column_text(decimals, place.y),
      step,
    }
  })

  rows[0].remark = "start"
  var arrival = 0
  for formation in plan.show.formations {
    arrival += formation.counts
    place = plan.frames[arrival][dancer]
    spot = formation.spots.find(place) else panic("a plan makes every formation")
    rows[arrival].remark = "{formation.name}, spot {spot + 1}"
  }

  rows
}

fn Row.line(self, widths: Widths) -> Text {
  claim if @is_neat() {
    not result.has('\n') and begins_with_words(result, @count, @x, @y)
  }

  (count, x, y) = (@count.pad_start(widths.count), @x.pad_start(widths.x), @y.pad_start(widths.y))
  gap = if @remark.is_empty() { "" } else { "  " }
  rest = "{@step.pad_start(widths.step)}{gap}{@remark}"
  proof if @is_neat() { three_words(@count, @x, @y, widths, rest) }
  "{count}  {x}  {y}  {rest}"
}

fn step_text(decimals: Decimals, from: Point, to: Point) -> Text {
  claim not result.has('\n')

  if from == to { "hold" } else { column_text(decimals, geometry.distance(from, to)) }
}
