// minigrid [--csv] [FILE]
//
// Reads a village from the named file, or standard input if there's none, and prints its plan.
import cli
import io
import system

// The library is imported by name and not by path, so the command can only use what any caller can.
import minigrid
import minigrid/report
import minigrid/village_file { Loaded }

// Shares a village battery's energy among its meters, hour by hour.
data Options {
  file: cli.File?,  // the village, as JSON (default: standard input)
  csv: Bool,        // print just the allowances, with a row for each meter and hour
}

Options is cli.Cli { file as "FILE" }

const needs_attention: u8 = 1
const bad_input: u8 = 2
const output_lost: u8 = 3

// Prints the message on standard error, with any control characters escaped, and returns the code.
fn complain(exit_code: u8, message: Str) -> u8 {
  io.report(exit_code, "minigrid: {system.unquoted_line(message)}")
}

fn main() -> u8 {
  options = cli.read<Options>("minigrid") catch e { return cli.report(e) }
  Loaded { start_hour, village } = village_file.load(
    io.reader_or_stdin(options.file?.path()).read_all()
  ) catch e {
    return complain(bad_input, "{e}")
  }

  plan = minigrid.plan(village)
  output = if options.csv {
    report.as_csv(village, plan, start_hour)
  } else {
    report.as_tables(village, plan, start_hour)
  }

  io.with_stdout(print => print(output)) catch e {
    return complain(output_lost, "the output is incomplete: {e.text()}")
  }

  var exit_code: u8 = 0
  for warning in report.warnings(village, plan, start_hour) {
    exit_code = complain(needs_attention, "warning: {warning}")
  }

  exit_code
}
