// These tests run the real main on a simulated machine. So do those in commands/, which are sorted
// by command, and use the helpers here.
import server/scenarios { CommandResult, run_command }
import ./samples { express, short_line, stopping_calls }

pub const one_train = samples.line + "train A\n06:00 Ash\n06:30 Dale\n"
pub const draft = short_line + "train A\n06:00 Ash\n06:2 Cedar\n"

pub fn with_tool(scene: fn()) {
  scenarios.run(main, autostart: false, files: [("in", one_train), ("draft.txt", draft)], scene)
}

pub fn run_on(command: Str, timetable: Str) -> CommandResult {
  run_command(command, input: samples.in_lines(timetable))
}

const readme: [u8] = embed "../README.md"
const first_example: [u8] = embed "../examples/short-line.txt"

fn indented(text: Str) -> Text {
  text.lines().map(line => "    {line}".trim_end() + "\n").join("")
}

test "README.md shows its first example, and what's printed for it" with scenarios {
  timetable = first_example.utf8_lossy()
  expect readme.contains(indented(timetable))
  command = each("check", "path")
  with_tool(() => {
    printed = run_command("{command} -", input: timetable).stdout
    shown = indented("$ tmp/main {command} examples/short-line.txt\n{printed}\n")
    expect readme.contains(shown)
  })
}

test "bad input is named, and exits with 2" with scenarios {
  with_tool(() => {
    expect run_command("check x")
      == CommandResult { exit_code: 2, stderr: "train-graph: \"x\": no such file or folder\n" }
    expect run_command("check -", input: one_train + "06:40 Elm") == CommandResult {
      exit_code: 2,
      stderr: "train-graph: standard input:9: no station named Elm is listed above\n",
    }

    checked = run_command("check draft.txt")
    expect checked.exit_code == 2 and checked.stderr.contains("draft.txt:7")
    expect run_command("--help").stdout.contains("usage")
  })
}

test "a wait with no stop is a mistake" with scenarios {
  extra = "extra X1; wait 10m; 06:00 Ash; 06:15 Birch; 06:31 Cedar"
  with_tool(() => {
    refused = run_on("check -", short_line + express + extra)
    expect refused.exit_code == 2 and refused.stdout == "" and refused.stderr.contains("input:9: ")
  })
}
