// These tests run the real main on a simulated machine.
import server/scenarios { CommandResult, read_file, run_command }
import ./samples

const example: [u8] = embed "../examples/late-evening.txt"
const one_train = samples.line + "train A\n06:00 Ash\n06:30 Dale\n"

fn with_tool(scene: fn()) {
  scenarios.run(main, autostart: false, files: [("in", one_train)], scene)
}

test "check exits with 0 if there's no conflict" with scenarios {
  with_tool(() => {
    expect run_command("check in")
      == CommandResult { stdout: "Train graph\n1 train, headway 3m, no conflicts\n" }
  })
}

test "check lists conflicts and windows, and exits with 1" with scenarios {
  input = one_train + "train B\n06:02 Ash\n06:20 Birch\nextra X\n06:01 Ash\n06:11 Birch"
  stdout = """
    Train graph
    2 trains, headway 3m, 1 conflict

    1  06:02:00  Ash  B leaves 2m behind A, 1m short of the headway

    Extra train X can leave Ash in 1 window. It doesn't fit at 06:01:00, and next fits at 06:13:00.
      06:13:00 to 05:57:00

    """
  with_tool(() => {
    expect run_command("check -", input: input) == CommandResult { exit_code: 1, stdout }
  })
}

test "check says if the extra always fits, only just fits or never does" with scenarios {
  extra = "extra X\n18:00 Ash\n18:30 Dale\n"
  sparse = one_train.replace("3m", "12h") + extra
  with_tool(() => {
    expect run_command("check -", input: samples.line + extra).stdout
      .ends_with("It fits at 18:00:00.\n  at any time\n")
    expect run_command("check -", input: sparse).stdout.ends_with("\n  18:00:00 exactly\n")
    expect run_command("check -", input: sparse.replace("18:30", "18:31")).stdout
      .ends_with("Extra train X can't leave Ash at any time of day.\n")
  })
}

test "chart prints the picture or saves it" with scenarios {
  with_tool(() => {
    printed = run_command("chart in")
    expect printed.exit_code == 0 and printed.stdout.starts_with("<svg")
    expect run_command("chart in -o out.svg") == CommandResult {}
    expect read_file("out.svg") == printed.stdout
  })
}

test "chart shows the times that are asked for" with scenarios {
  with_tool(() => {
    night = run_command("chart in --from 23:00 --to 01:00 --scale 10").stdout
    expect night.contains(">00:30<") and not night.contains("<polyline")
    expect run_command("chart in --from 04:00 --to 04:00").stdout.count(">04:00<") == 4
    expect run_command("chart in --from 04:00").stderr.contains("--from and --to go together")
    expect run_command("chart in --from 4 --to 5:00").stderr.contains("must be a time")
    expect run_command("chart in --scale 0").exit_code == 2
  })
}

test "chart never overwrites the timetable, and says if it can't save" with scenarios {
  with_tool(() => {
    expect run_command("chart in -o ./in")
      == CommandResult { exit_code: 2, stderr: "train-graph: --out would overwrite a timetable\n" }

    expect read_file("in") == one_train
    expect run_command("chart in -o missing/out.svg").exit_code == 3
  })
}

test "chart doesn't overwrite a timetable that it reads from standard input" with scenarios {
  with_tool(() => {
    expect run_command("chart - -o in", input: one_train).exit_code == 2
    expect read_file("in") == one_train
  })
}

test "bad input is named, and exits with 2" with scenarios {
  with_tool(() => {
    expect run_command("check x")
      == CommandResult { exit_code: 2, stderr: "train-graph: \"x\": no such file or folder\n" }
    expect run_command("check -", input: one_train + "06:40 Elm") == CommandResult {
      exit_code: 2,
      stderr: "train-graph: standard input:9: no station named Elm is listed above\n",
    }

    expect run_command("--help").stdout.contains("usage")
  })
}

// Changes one byte of the example, or cuts it off there.
test "a damaged timetable is refused or drawn, and never crashes" (position: u16, new_byte: u8?) {
  set_time_limit(120s)
  var input = copy example
  index = Int(position) % input.size
  if new_byte is some(byte) { input[index] = byte } else { input.truncate(index) }
  timetable = reader.parse(input.utf8_lossy()) catch _ { return }
  found = findings.about(timetable)
  expect report.text(timetable, found).contains("headway")
  expect chart.svg(timetable, found, View {}).ends_with("</svg>\n")
}
