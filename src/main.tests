// These tests run the real main on a simulated machine, for its arguments and exit codes. The same
// helpers run it in printed_sheets.tests, printed_refusals.tests, crossings.tests and
// random_shows.tests.
import server/scenarios { CommandResult, run_command, start_command }
import ./helpers { show_text }

pub fn with_tool(scene: fn()) {
  scenarios.run(main, autostart: false, files: [("solo", solo())], scene)
}

pub fn expect_sheets(input: Str, stdout: Str) {
  with_tool(() => {
    expect run_command("-", input: input) == CommandResult { stdout }
  })
}

// Returns what's said of a show that gets no safe plan, and so no sheets.
pub fn refusal(input: [u8]) -> Text {
  var stderr = ""
  with_tool(() => {
    result = run_command("-", input: input)
    expect result.exit_code == 1 and result.stdout == ""
    stderr = result.stderr
  })

  stderr
}

fn mistake(message: Str) -> CommandResult {
  CommandResult { exit_code: 2, stderr: "formations: {message}\n" }
}

fn solo() -> Text { show_text("speed 1, distance 1", "0 0", [(2, "1 0")]) }

const solo_sheet = """
  A
  count      x      y   step
      0  0.000  0.000         start
      1  0.500  0.000  0.500
      2  1.000  0.000  0.500  F1, spot 1

  """

const octet: [u8] = embed "../examples/octet.txt"
const duet: [u8] = embed "../examples/duet.txt"
const readme: [u8] = embed "../README.md"

// Whether README.md has these lines as an indented block.
fn is_in_readme(text: [u8]) -> Bool {
  lines = text.utf8_lossy().lines().map(line => if line.is_empty() { "" } else { "    {line}" })
  lines.size > 0 and readme.contains(":\n\n{lines.join("\n")}\n\n")
}

// Sheets, which exit with 0

test "prints the sheets for a file, or for standard input" with scenarios {
  with_tool(() => {
    expect run_command("solo") == CommandResult { stdout: solo_sheet }
    expect run_command("-", input: solo()) == CommandResult { stdout: solo_sheet }
  })
}

test "the example gets eight sheets, and the same ones each time" with scenarios {
  with_tool(() => {
    result = run_command("-", input: octet)
    expect result.exit_code == 0 and result.stdout.count(" start\n") == 8
    expect run_command("-", input: octet) == result
  })
}

test "the example can be planned in tenths" with scenarios {
  with_tool(() => {
    result = run_command("-", input: concat([octet, "decimals 1"]))
    expect result.exit_code == 0 and result.stdout.count(" start\n") == 8
  })
}

test "README.md shows the duet, and the sheets that it gets" with scenarios {
  expect is_in_readme(duet)
  with_tool(() => {
    result = run_command("-", input: duet)
    expect result.exit_code == 0 and is_in_readme(result.stdout)
  })
}

// No safe plan, which exits with 1

test "trouble in a later transition leaves no sheets at all" with scenarios {
  input = show_text("speed 1, distance 1", "0 0", [(2, "1 0"), (2, "4 0")])
  stderr = """
    No safe plan exists for transition 2, from F1 to F2.
    Dancers in trouble: A
      A from (1, 0) can reach no spot in 2 counts.
      The nearest miss is A from (1, 0), who needs 3 counts to reach spot 1 (4, 0).

    """

  expect refusal(input) == stderr
}

test "a ring that nobody can reach names all eight dancers" with scenarios {
  input = octet.replace("Ring in 8 counts", "Ring in 1 count")
  expect refusal(input).lines()[1] == "Dancers in trouble: Ann, Bo, Cy, Dee, Eli, Fay, Gus and Hal"
}

test "README.md shows the refusals that the duet gets in one count" with scenarios {
  input =
    duet.replace("in 2 counts", "in 1 count").replace("speed 0.6", each("speed 0.6", "speed 2"))
  expect is_in_readme(refusal(input))
}

// Mistakes, which exit with 2

test "input that can't be read exits with 2" with scenarios {
  with_tool(() => {
    expect run_command("x") == mistake("x: no such file or folder")
    expect run_command("-", input: [0xff]) == mistake("the file isn't UTF-8 text")
    expect run_command("-", input: "\nspeed") == mistake(`line 2: expected "speed LENGTH"`)
    expect run_command("-") == mistake(`there's no "speed LENGTH" line`)
    expect run_command("").exit_code == 2
    expect run_command("--help").stdout.contains("usage")
  })
}

test "kept spots that clash, or are for an unknown name, exit with 2" with scenarios {
  input = """
    speed 5
    distance 1
    dancer Ann at 0 0
    dancer Bo at 2 0
    dancer Cy at 4 0
    group Reds
    member Ann
    member Bo
    formation Front in 1 count
    spot 0 1 for Ann
    spot 2 1 for Reds
    spot 4 1 for Reds
    """

  with_tool(() => {
    expect run_command("-", input: input) == mistake(
      "line 9: Front keeps spots 1, 2 and 3 for Ann and Reds, but only Ann and Bo may take them"
    )
    expect run_command("-", input: input.replace("for Ann", "for Zed"))
      == mistake("line 10: there's no dancer or group called Zed")
  })
}

test "a spot that's a thousandth off the stage exits with 2" with scenarios {
  input = """
    speed 1
    distance 1
    stage 4 3 to 0 0
    dancer Ann at 0 0
    formation Corner in 8 counts
    spot 4 3.001
    """

  with_tool(() => {
    expect run_command("-", input: input) == mistake("line 6: (4, 3.001) is off the stage")
  })
}

test "too many decimal places exit with 2" with scenarios {
  four = show_text("speed 1, distance 1, decimals 4", "0 0", [(3, "1 0")])
  late = show_text("speed 1, distance 1", "0 0", [(3, "1.25 0")]) + "decimals 1"
  with_tool(() => {
    expect run_command("-", input: four) == mistake(`line 3: "4" isn't 0, 1, 2 or 3 decimal places`)
    expect run_command("-", input: late) == mistake(
      `line 5: "1.25" isn't a number from -100000 to 100000 with at most 1 decimal place`
    )
  })
}

// Lost output, which exits with 3

test "sheets that can't be written exit with 3" with scenarios {
  with_tool(() => {
    process = start_command("solo")
    process.close_output()
    expect process.wait_for_exit(1m) == 3
  })
}
