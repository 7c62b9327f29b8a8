// formations FILE
//
// Reads a show, and prints either a path sheet for every dancer or why there's no safe plan.
import cli
import io
import ./file_meaning { describe }
import ./planner
import ./report
import ./sheets
import ./show_file { split_up }

// Assigns dancers to the spots of each formation, and prints each dancer's path, count by count.
data Options {
  file: cli.FileOrDash,  // the show: its speed, distance, dancers and formations
}

Options is cli.Cli { file as "FILE" }

const no_safe_plan: u8 = 1
const bad_input: u8 = 2
const lost_output: u8 = 3

fn main() -> u8 {
  // Apart from --help, `run` is all that prints to standard output, and it's given what was read.
  claim never uses Stdout except [cli.read, cli.report, run]
  claim run.calls.size <= 1
  claim before run(text) {
    any io.Reader.read_all returned bytes { text.bytes == bytes }
  }

  // The exit code is `run`'s, and only --help can succeed without it.
  claim every run returned exit_code { result == exit_code }
  claim if result == 0 { run returned _ or cli.report called }

  options = cli.read<Options>("formations") catch e { return cli.report(e) }
  bytes = io.reader_or_stdin(options.file.path()).read_all() catch e {
    return complain(bad_input, e.unquoted())
  }

  text = bytes.utf8() else return complain(bad_input, "the file isn't UTF-8 text")
  run(text)
}

fn run(text: Str) -> u8 {
  // Nothing is printed until the whole show has a plan.
  claim before io.write_stdout(_) { planner.plan_show returned _ }
  claim never uses Stdout except [io.write_stdout]
  claim io.write_stdout.calls.size <= 1
  claim (result == 0) == io.write_stdout returned _

  // What's printed shows a Plan, which keeps every rule, for the show in the file.
  claim before io.write_stdout(printed) {
    any planner.plan_show returned plan {
      describe(split_up(text), plan.show) and sheets.shows(printed, plan)
    }
  }

  // With no plan, a refusal is printed, and it's made from a trouble that's true of that show.
  claim (result == no_safe_plan) == planner.plan_show failed _
  claim if result == no_safe_plan {
    io.write_stdout never called
      and any report.trouble_text returned refusal { io.print_error(refusal) called }
  }

  claim before report.trouble_text(show, trouble) {
    describe(split_up(text), show) and trouble.is_true_of(show)
  }

  show = show_file.parse(text) catch mistake {
    place = if mistake.line is some(line) { "line {line}: " } else { "" }
    return complain(bad_input, place + mistake.message)
  }

  plan = planner.plan_show(show) catch trouble {
    io.print_error(report.trouble_text(show, trouble))
    return no_safe_plan
  }

  io.write_stdout(sheets.all_sheets(plan)) catch e {
    return complain(lost_output, "the sheets are incomplete: {e.unquoted()}")
  }

  0
}

fn complain(exit_code: u8, message: Str) -> u8 {
  io.print_error("formations: {message}")
  exit_code
}
