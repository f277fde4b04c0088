// The command line. This is the only module that reads or writes anything.
import cli
import io
import system
import ./findings
import ./reader
import ./report
import ./timetable { Timetable }

// Checks a rail timetable for conflicts, and for room for one more train.
type Command =
  // list the conflicts and windows, and exit with 1 if there's a conflict
  | check(timetable: cli.FileOrDash)

Command is cli.Cli

// Each case holds the message for the user.
type Failure = bad_input(Text) | write_failed(Text)

fn load(file: cli.FileOrDash) -> Timetable {
  bytes = io.reader_or_stdin(file.path()).read_all() catch e { fail Failure.bad_input("{e}") }
  name = if file.path() is none { "standard input" } else { file.text() }
  text = bytes.utf8() else fail Failure.bad_input("{name}: this isn't UTF-8 text")
  reader.parse(text) catch mistake {
    at = if mistake.line is some(line) { "{name}:{line}" } else { "{name}" }
    fail Failure.bad_input("{at}: {mistake.message}")
  }
}

fn check(file: cli.FileOrDash) -> u8 {
  timetable = load(file)
  found = findings.about(timetable)
  io.with_stdout(add => add(report.text(timetable, found))) catch e {
    fail Failure.write_failed("{e}")
  }

  if found.marks.is_empty() { 0 } else { 1 }
}

fn run(command: Command) -> u8 {
  match command {
    :check(file) => check(file)
  }
}

fn report_error(exit_code: u8, message: Str) -> u8 {
  io.report(exit_code, "train-graph: {system.unquoted_line(message)}")
}

fn main() -> u8 {
  command = cli.read<Command>("train-graph") catch e { return cli.report(e) }
  run(command) catch failure {
    match failure {
      :bad_input(message) => report_error(2, message)
      :write_failed(message) => report_error(3, message)
    }
  }
}
