// The command line. This is the only module that reads or writes anything.
import cli
import io
import printf
import system
import ./chart { View }
import ./clock { Step, Time }
import ./findings
import ./frame { Scale }
import ./reader
import ./report
import ./safety
import ./spans { Span }
import ./timetable { Timetable }
import ./windows { Runs }

// Draws a rail timetable as a time and distance chart, with its conflicts and its room for one more
// train.
type Command =
  | chart(timetable: cli.FileOrDash, ChartOptions)  // draw the chart as SVG
  // list the conflicts and windows; exit with 1 if there's a conflict
  | check(timetable: cli.FileOrDash)
  // print the extra's run at the first time that fits; exit with 1 if none does
  | path(timetable: cli.FileOrDash, PathOptions)

data ChartOptions {
  out: cli.File?,     // save the chart here, and don't print it
  from: TimeOption?,  // the time at the left edge
  to: TimeOption?,    // the time at the right edge, which may be after midnight
  scale: Scale?,      // pixels for each minute
} where (from is none) == (to is none), "--from and --to go together"

data PathOptions {
  at: TimeOption?,     // look from this departure on, and not from the written one
  round: StepOption?,  // leave the first station and each stop at round times, such as each 30s
}

data TimeOption { time: Time }
data StepOption { step: Step }

Command is cli.Cli

ChartOptions is cli.Cli {
  out as "-o --out FILE", from as "--from HH:MM", to as "--to HH:MM", scale as "--scale PIXELS"
}

PathOptions is cli.Cli { at as "--at HH:MM[:SS]", round as "--round STEP" }

TimeOption is Shown {
  fn text(self) -> Text { clock.time_text(@time) }
}

TimeOption is FromText {
  misfit = "must be a time from 00:00 to 23:59:59"
  fn read(text: Str) -> TimeOption? { TimeOption { time: try clock.parse_time(text) } }
}

StepOption is Shown {
  fn text(self) -> Text { clock.length_text(@step) }
}

StepOption is FromText {
  misfit = "must divide a minute evenly, as 15s, 30s and 1m do"
  fn read(text: Str) -> StepOption? {
    StepOption { step: try Step.of(try clock.parse_length(text)) }
  }
}

// Each case holds the message for the user. If the output can't be written, that's an io.Error.
type Failure = bad_input(Text) | no_room(Text)

fn name_of(file: cli.FileOrDash) -> Text {
  if file.path() is none { "standard input" } else { file.text() }
}

// Input that can't be read is bad input, so any io.Error that reaches main is about the output.
fn load(file: cli.FileOrDash) -> Timetable {
  bytes = io.reader_or_stdin(file.path()).read_all() catch e { fail Failure.bad_input("{e}") }
  name = name_of(file)
  text = bytes.utf8() else fail Failure.bad_input("{name}: this isn't UTF-8 text")
  reader.parse(text) catch mistake {
    at = if mistake.line is some(line) { "{name}:{line}" } else { "{name}" }
    fail Failure.bad_input("{at}: {mistake.message}")
  }
}

fn check(file: cli.FileOrDash) -> u8 {
  // Scripts rely on this code, to pass a safe timetable and no other.
  claim if succeeds {
    any load(source) returned loaded {
      source == file and result == if safety.is_safe(loaded.traffic()) { 0 } else { 1 }
    }
  }

  timetable = load(file)
  found = findings.about(timetable)
  io.with_stdout(add => add(report.text(timetable, found)))
  if found.marks.is_empty() { 0 } else { 1 }
}

fn print_path(file: cli.FileOrDash, options: PathOptions) -> u8 {
  // The run that's written out is the first that fits the timetable's own extra.
  claim before report.path_lines(printed, written, loaded) {
    wanted = options.at?.time else written.departure()
    traffic = loaded.traffic(options.round?.step else 1)
    loaded.extra == written and windows.is_first_fit(printed, wanted, written, traffic)
  }

  // With --round, no time at its ends or its stops has odd seconds.
  claim before report.path_lines(printed, _, _) {
    if options.round is some(option) { printed.is_round(option.step) }
  }

  timetable = load(file)
  extra = timetable.extra
    else fail Failure.bad_input("{name_of(file)}: there's no `extra` train to find a path for")
  step = options.round?.step else 1
  if extra.first_not_round(step) is some(call) {
    station = timetable.stations[call.station].name
    needs = "needs the extra's written times at {station} to be round"
    fail Failure.bad_input("{name_of(file)}: --round {clock.length_text(step)} {needs}")
  }

  found = Runs(timetable, extra, step).first_from(options.at?.time else extra.departure())
    else fail Failure.no_room(report.no_room(timetable, extra, step))
  var lines = report.path_lines(found, extra, timetable)

  // Names mustn't be able to control a terminal. Anywhere else they stay exact, to be pasted.
  if Terminal.is_terminal(:output) {
    lines = lines.map(line => printf.replace_control_chars(line))
  }

  io.with_stdout(add => add(lines.join("\n") + "\n"))
  0
}

// If --from and --to are the same, the chart shows a whole day from then.
fn view_for(options: ChartOptions) -> View {
  (some(from), some(to)) = (options.from, options.to) else return View { scale: options.scale }
  length = if from == to { clock.day } else { clock.elapsed(from.time, to.time) }
  View { shown: Span { start: from.time, length }, scale: options.scale }
}

// These may lead to a file, which is then added to and not replaced.
const standard_streams: List<Text> = [
  "/dev/stdout", "/dev/stderr", "/dev/fd/1", "/dev/fd/2", "/proc/self/fd/1", "/proc/self/fd/2",
]

// This goes by what the file holds, and not by its name, since a timetable that comes through a
// pipe has none. A new file, a pipe or a device holds nothing that could be lost.
fn may_write(out: cli.File) -> Bool {
  stat = io.stat(out.path()) else return true
  if stat.kind != :file { return true }
  if standard_streams.has(out.text()) { return may_add_to(out.path()) }
  may_replace(out.path(), stat.size)
}

// A draft may hold anything, so only an empty file or what's known to be a chart is replaced.
fn may_replace(path: Path, size: Int) -> Bool {
  size == 0 or io.open(path).read_exact(0, 4) is some(start) and start == "<svg".bytes
}

// The file behind a standard stream may be a log, or a page that's being put together, and it keeps
// what it has. So only a finished timetable is refused, which a chart at its end would spoil.
fn may_add_to(path: Path) -> Bool {
  bytes = io.read(path)
  text = bytes.utf8() else return true
  _ = reader.parse(text) catch _ { return true }
  false
}

fn draw(file: cli.FileOrDash, options: ChartOptions) -> u8 {
  // Nothing is written to --out until `may_write` has found that it may be replaced or added to.
  claim before io.save_or_print(_, _) {
    if options.out is some(out) { may_write(out) returned true }
  }

  timetable = load(file)
  if options.out is some(out) and not may_write(out) {
    fail Failure.bad_input("--out would overwrite {out.text()}, which isn't a chart")
  }

  picture = chart.svg(timetable, findings.about(timetable), view_for(options))
  io.save_or_print(options.out?.path(), add => add(picture))
  0
}

fn run(command: Command) -> u8 {
  match command {
    :chart(file, options) => draw(file, options)
    :check(file) => check(file)
    :path(file, options) => print_path(file, options)
  }
}

fn report_error(exit_code: u8, message: Str) -> u8 {
  io.report(exit_code, "train-graph: {system.unquoted_line(message)}")
}

fn main() -> u8 {
  command = cli.read<Command>("train-graph") catch e { return cli.report(e) }
  run(command) catch failure {
    match failure {
      Failure(:no_room(message)) => report_error(1, message)
      Failure(:bad_input(message)) => report_error(2, message)
      io.Error(error) => report_error(3, "{error}")
    }
  }
}
