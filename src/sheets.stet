// Writes a path sheet for each dancer.
import unicode
import ./geometry { Point }
import ./plan { Plan }
import ./show { column_text }

pub fn all_sheets(plan: Plan) -> Text {
  List.filled_by(plan.show.dancers.size, dancer => sheet(plan, dancer)).join("\n")
}

fn sheet(plan: Plan, dancer: Int) -> Text {
  start = plan.frames[0][dancer]
  var rows: List<List<Text>> = [
    ["count", "x", "y", "step"],
    ["0", column_text(start.x), column_text(start.y), "", "start"],
  ]

  var count = 0
  for formation in plan.show.formations {
    for beat in 1..=formation.counts {
      count += 1
      place = plan.frames[count][dancer]
      step = step_text(plan.frames[count - 1][dancer], place)
      var row: List<Text> = ["{count}", column_text(place.x), column_text(place.y), step]
      if beat == formation.counts {
        spot = formation.spots.find(place) else panic("a plan makes every formation")
        row.push("{formation.name}, spot {spot + 1}")
      }

      rows.push(row)
    }
  }

  columns = unicode.format_table(rows, [:right, :right, :right, :right])
  "{plan.show.dancers[dancer].name}\n{columns}"
}

fn step_text(from: Point, to: Point) -> Text {
  if from == to { "hold" } else { column_text(geometry.distance(from, to)) }
}
