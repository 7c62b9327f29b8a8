// These tests run the real main on a simulated machine.
import server/scenarios { CommandResult, run_command, start_command }
import ./helpers { show_text }

fn solo() -> Text { show_text("speed 1, distance 1", "0 0", [(2, "1 0")]) }

const solo_sheet = """
  A
  count      x      y   step
      0  0.000  0.000         start
      1  0.500  0.000  0.500
      2  1.000  0.000  0.500  F1, spot 1

  """

fn with_tool(scene: fn()) {
  scenarios.run(main, autostart: false, files: [("solo", solo())], scene)
}

test "prints the sheets for a file, or for standard input" with scenarios {
  with_tool(() => {
    expect run_command("solo") == CommandResult { stdout: solo_sheet }
    expect run_command("-", input: solo()) == CommandResult { stdout: solo_sheet }
  })
}

test "trouble in a later transition leaves no sheets at all" with scenarios {
  input = show_text("speed 1, distance 1", "0 0", [(2, "1 0"), (2, "4 0")])
  stderr = """
    No safe plan exists for transition 2, from F1 to F2.
    Dancers in trouble: A
      A from (1, 0) can reach no spot in 2 counts.
      The nearest miss is A from (1, 0), who needs 3 counts to reach spot 1 (4, 0).

    """

  with_tool(() => {
    expect run_command("-", input: input) == CommandResult { exit_code: 1, stderr }
  })
}

fn refusal(message: Str) -> CommandResult {
  CommandResult { exit_code: 2, stderr: "formations: {message}\n" }
}

test "input that can't be read exits with 2" with scenarios {
  with_tool(() => {
    expect run_command("x") == refusal("x: no such file or folder")
    expect run_command("-", input: [0xff]) == refusal("the file isn't UTF-8 text")
    expect run_command("-", input: "\nspeed") == refusal(`line 2: expected "speed LENGTH"`)
    expect run_command("-") == refusal(`there's no "speed LENGTH" line`)
    expect run_command("").exit_code == 2
    expect run_command("--help").stdout.contains("usage")
  })
}

test "sheets that can't be written exit with 3" with scenarios {
  with_tool(() => {
    process = start_command("solo")
    process.close_output()
    expect process.wait_for_exit(1m) == 3
  })
}
