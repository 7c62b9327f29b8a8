// These tests run the real main on a simulated machine.
import random
import server/scenarios { CommandResult, run_command, start_command }
import ./helpers { show_text }

fn solo() -> Text { show_text("speed 1, distance 1", "0 0", [(2, "1 0")]) }

const solo_sheet = """
  A
  count      x      y   step
      0  0.000  0.000         start
      1  0.500  0.000  0.500
      2  1.000  0.000  0.500  F1, spot 1

  """

fn with_tool(scene: fn()) {
  scenarios.run(main, autostart: false, files: [("solo", solo())], scene)
}

test "prints the sheets for a file, or for standard input" with scenarios {
  with_tool(() => {
    expect run_command("solo") == CommandResult { stdout: solo_sheet }
    expect run_command("-", input: solo()) == CommandResult { stdout: solo_sheet }
  })
}

test "trouble in a later transition leaves no sheets at all" with scenarios {
  input = show_text("speed 1, distance 1", "0 0", [(2, "1 0"), (2, "4 0")])
  stderr = """
    No safe plan exists for transition 2, from F1 to F2.
    Dancers in trouble: A
      A from (1, 0) can reach no spot in 2 counts.
      The nearest miss is A from (1, 0), who needs 3 counts to reach spot 1 (4, 0).

    """

  with_tool(() => {
    expect run_command("-", input: input) == CommandResult { exit_code: 1, stderr }
  })
}

const octet: [u8] = embed "../examples/octet.txt"

test "the example gets eight sheets, and the same ones each time" with scenarios {
  with_tool(() => {
    result = run_command("-", input: octet)
    expect result.exit_code == 0 and result.stdout.count(" start\n") == 8
    expect run_command("-", input: octet) == result
  })
}

test "a ring that nobody can reach names all eight dancers" with scenarios {
  input = octet.replace("Ring in 8 counts", "Ring in 1 count")
  with_tool(() => {
    result = run_command("-", input: input)
    expect result.exit_code == 1 and result.stdout == ""
    expect result.stderr.lines()[1] == "Dancers in trouble: Ann, Bo, Cy, Dee, Eli, Fay, Gus and Hal"
  })
}

fn refusal(message: Str) -> CommandResult {
  CommandResult { exit_code: 2, stderr: "formations: {message}\n" }
}

test "input that can't be read exits with 2" with scenarios {
  with_tool(() => {
    expect run_command("x") == refusal("x: no such file or folder")
    expect run_command("-", input: [0xff]) == refusal("the file isn't UTF-8 text")
    expect run_command("-", input: "\nspeed") == refusal(`line 2: expected "speed LENGTH"`)
    expect run_command("-") == refusal(`there's no "speed LENGTH" line`)
    expect run_command("").exit_code == 2
    expect run_command("--help").stdout.contains("usage")
  })
}

test "sheets that can't be written exit with 3" with scenarios {
  with_tool(() => {
    process = start_command("solo")
    process.close_output()
    expect process.wait_for_exit(1m) == 3
  })
}

// Random shows, judged by their sheets alone. Nothing below calls the program's own code.

type Place = (F64, F64)

// The least distance is 1. `formations` has the counts and spots of each.
type RandomShow { speed: F64, starts: List<Place>, formations: List<(Int, List<Place>)> }

// Picks places from a 4 by 4 grid. At a spacing of 1, neighbors are as close as they may be.
fn random_places(edit rng: random.Rng, dancers: Size) -> List<Place> {
  spacing = 1.0 + 0.125 * F64(rng.below(3))
  shift = 0.25 * F64(rng.below(4))
  cells = rng.sample(List.filled_by(16, cell => cell), dancers)
  cells.map(cell => (F64(cell % 4) * spacing - shift, F64(cell / 4) * spacing + shift))
}

fn random_show(edit rng: random.Rng, speed: F64, least_counts: Int) -> RandomShow {
  dancers = rng.between(1, 7)
  starts = random_places(edit rng, dancers)
  formations = List.filled_by(rng.between(1, 3), _ => {
    (least_counts + rng.below(5), random_places(edit rng, dancers))
  })

  RandomShow { speed, starts, formations }
}

fn places_text(places: [Place]) -> Text { places.map(((x, y)) => "{x} {y}").join(", ") }

fn RandomShow.file(self, stage: Str) -> Text {
  formations = @formations.map(((counts, spots)) => (counts, places_text(spots)))
  show_text(
    "speed {@speed}, distance 1, {stage}",
    places_text(@starts),
    formations.map(((counts, spots)) => (counts, spots[..])),
  )
}

fn read_path(sheet: Str) -> List<Place> {
  var path = List<Place>()
  for count, row in sheet.lines()[2..] {
    cells = row.words().list()
    expect cells[0] == "{count}"
    path.push((cells[1].to_float() else panic("x"), cells[2].to_float() else panic("y")))
  }

  path
}

fn gap(a: Place, b: Place) -> F64 { ((a.0 - b.0).powi(2) + (a.1 - b.1).powi(2)).sqrt() }

fn place_at(path: [Place], count: Int, part: F64) -> Place {
  (from, to) = (path[count - 1], path[count])
  (from.0 + (to.0 - from.0) * part, from.1 + (to.1 - from.1) * part)
}

// This only covers the floats' own error, and is far below the thousandth that a sheet shows.
const float_error = 1e-9

// Expects the sheets to keep every rule, on a stage from `low` to `high` in both directions.
fn RandomShow.expect_safe(self, stdout: Str, low: F64, high: F64) {
  paths = stdout.split_text("\n\n").list().map(read_path)
  expect paths.map(path => path[0]) == @starts

  var total = 0
  for (counts, spots) in @formations {
    total += counts
    for spot in spots { expect paths.count(path => path[total] == spot) == 1 }
  }

  for dancer, path in paths {
    expect path.size == total + 1
    expect path.all(((x, y)) => low <= x <= high and low <= y <= high)
    for count in 1..=total {
      expect gap(path[count - 1], path[count]) <= @speed + float_error
      for other in paths[..dancer] {
        for sample in 0..=32 {
          part = F64(sample) / 32.0
          expect gap(place_at(path, count, part), place_at(other, count, part)) >= 1.0 - float_error
        }
      }
    }
  }
}

test "a hurried show gets safe sheets, or none and the names of those in trouble" (seed: u64)
    with scenarios {
  set_time_limit(120s)
  var rng = random.new(seed)
  speed = 0.25 * F64(rng.between(3, 12))
  asked = random_show(edit rng, speed, 1)
  with_tool(() => {
    result = run_command("-", input: asked.file("stage -0.75 -0.75 to 4.5 4.5"))
    if result.exit_code == 0 {
      asked.expect_safe(result.stdout, -0.75, 4.5)
    } else {
      expect result.exit_code == 1 and result.stdout == ""
      expect result.stderr.lines()[0].contains(" for transition ")
      expect result.stderr.lines()[1].strip_prefix("Dancers in trouble: ") is some(names)
        and "A" <= names < "H"
    }
  })
}

test "a show with time and room to spare always gets safe sheets" (seed: u64) with scenarios {
  set_time_limit(120s)
  var rng = random.new(seed)
  asked = random_show(edit rng, 1.5, 6)
  with_tool(() => {
    result = run_command("-", input: asked.file("stage -3 -3 to 7 7"))
    expect result.exit_code == 0
    asked.expect_safe(result.stdout, -3.0, 7.0)
  })
}
