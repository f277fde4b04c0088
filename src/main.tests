// These tests run the real main on a simulated machine.
import server/scenarios { CommandResult, read_file, read_file_bytes, run_command, write_file }
import ./samples { express, line_passing_twice, short_line, stopping_calls }

const one_train = samples.line + "train A\n06:00 Ash\n06:30 Dale\n"
const draft = short_line + "train A\n06:00 Ash\n06:2 Cedar\n"

pub fn with_tool(scene: fn()) {
  scenarios.run(main, autostart: false, files: [("in", one_train), ("draft.txt", draft)], scene)
}

pub fn run_on(command: Str, timetable: Str) -> CommandResult {
  run_command(command, input: samples.in_lines(timetable))
}

test "check exits with 0 if there's no conflict" with scenarios {
  with_tool(() => {
    expect run_command("check in")
      == CommandResult { stdout: "Train graph\n1 train, headway 3m, no conflicts\n" }
  })
}

test "check lists conflicts and windows, and exits with 1" with scenarios {
  input = one_train + "train B\n06:02 Ash\n06:20 Birch\nextra X\n06:01 Ash\n06:11 Birch"
  stdout = """
    Train graph
    2 trains, headway 3m, 1 conflict

    1  06:02:00  Ash  B leaves 2m behind A, 1m short of the headway

    Extra train X can leave Ash in 1 window. It doesn't fit at 06:01:00, and next fits at 06:13:00.
      06:13:00 to 05:57:00

    """
  with_tool(() => {
    expect run_command("check -", input: input) == CommandResult { exit_code: 1, stdout }
  })
}

test "check says where an overtake is, on an up line and across midnight" with scenarios {
  trains = "train A; 23:50 Dale; 00:20 Cedar; train B; 23:57 Dale; 00:10 Cedar"
  stdout = """
    Train graph
    2 trains, headway 3m, 1 conflict

    1  00:02:22  Dale to Cedar, km 77.647  B overtakes A on the same track

    """
  with_tool(() => {
    expect run_on("check -", samples.line + trains) == CommandResult { exit_code: 1, stdout }
  })
}

test "check lists a train that's a second too close at each station" with scenarios {
  trains = """
    title Night line; train A; 23:40 Ash; 00:10 Dale
    train B; 23:42:59 Ash; 00:12:59 Dale; train C; 23:45:59 Ash; 00:15:59 Dale
    """
  stdout = """
    Night line
    3 trains, headway 3m, 4 conflicts

    1  23:42:59  Ash    B leaves 2m59s behind A, 1s short of the headway
    2  23:52:59  Birch  B passes 2m59s behind A, 1s short of the headway
    3  00:02:59  Cedar  B passes 2m59s behind A, 1s short of the headway
    4  00:12:59  Dale   B arrives 2m59s behind A, 1s short of the headway

    """
  with_tool(() => {
    expect run_on("check -", samples.line + trains) == CommandResult { exit_code: 1, stdout }
  })
}

test "check lists the conflicts at a station, in both directions" with scenarios {
  trains = """
    train A; 06:00 Birch; 06:15 06:25 Cedar; 06:40 Dale; train B; 06:10 Birch; 06:30 Dale
    train C; 06:16 Dale; 06:26 06:28 Cedar; 06:38 Birch
    train D; 06:20 Dale; 06:30 06:31 Cedar; 06:41 Birch
    """
  stdout = """
    Train graph
    4 trains, headway 3m, 2 conflicts

    1  06:20:00  Cedar  B overtakes A with no passing track
    2  06:30:00  Cedar  D finds no free track until C is clear at 06:31:00

    """
  with_tool(() => {
    expect run_on("check -", samples.line + trains) == CommandResult { exit_code: 1, stdout }
  })
}

test "check gives each of a conflict's reasons a row" with scenarios {
  trains = "clearance 10m; train A; 06:00 Cedar; 06:10 Dale; train B; 06:02 Cedar; 06:20 Dale"
  stdout = """
    Train graph
    2 trains, headway 3m, 1 conflict

    1  06:02:00  Cedar  B leaves 2m behind A, 1m short of the headway
                        B finds no free track until A is clear at 06:10:00

    """
  with_tool(() => {
    expect run_on("check -", samples.line + trains) == CommandResult { exit_code: 1, stdout }
  })
}

test "check lists a window of one second, at midnight" with scenarios {
  trains = """
    train A; 23:57 Ash; 00:27 Dale; train B; 00:03 Ash; 00:33 Dale; extra X; 23:58 Ash; 00:28 Dale
    """
  stdout = """
    Train graph
    2 trains, headway 3m, no conflicts

    Extra train X can leave Ash in 2 windows. It doesn't fit at 23:58:00, and next fits at 00:00:00.
      00:00:00 exactly
      00:06:00 to 23:54:00

    """
  with_tool(() => {
    expect run_on("check -", samples.line + trains) == CommandResult { stdout }
  })
}

test "check says if the extra always fits, only just fits or never does" with scenarios {
  extra = "extra X\n18:00 Ash\n18:30 Dale\n"
  sparse = one_train.replace("3m", "12h") + extra
  with_tool(() => {
    expect run_command("check -", input: samples.line + extra).stdout
      .ends_with("It fits at 18:00:00.\n  at any time\n")
    expect run_command("check -", input: sparse).stdout.ends_with("\n  18:00:00 exactly\n")
    expect run_command("check -", input: sparse.replace("18:30", "18:31")).stdout
      .ends_with("Extra train X can't leave Ash at any time of day.\n")
  })
}

test "chart prints the picture or saves it, and says if it can't" with scenarios {
  with_tool(() => {
    printed = run_command("chart in")
    expect printed.exit_code == 0 and printed.stdout.starts_with("<svg")
    expect run_command("chart in -o out.svg") == CommandResult {}
    expect read_file("out.svg") == printed.stdout
    expect run_command("chart in -o missing/out.svg").exit_code == 3
  })
}

test "chart shows the times that are asked for" with scenarios {
  with_tool(() => {
    night = run_command("chart in --from 23:00 --to 01:00 --scale 10").stdout
    expect night.contains(">00:30<") and not night.contains("<polyline")
    expect run_command("chart in --from 04:00 --to 04:00").stdout.count(">04:00<") == 4
    from_alone = run_command("chart in --from 06:00")
    expect from_alone.exit_code == 2 and from_alone.stdout == ""
    expect from_alone.stderr.contains("--from and --to go together")
    expect run_command("chart in --from 4 --to 5:00").stderr.contains("must be a time")
    expect run_command("chart in --scale 0").exit_code == 2
  })
}

test "chart never overwrites a timetable, finished or not, however it reads its own"
    with scenarios {
  (source, out, contents) =
    each(("in", "./in", one_train), ("-", "in", one_train), ("in", "draft.txt", draft))
  stderr = "train-graph: --out would overwrite {out}, which isn't a chart\n"
  with_tool(() => {
    expect run_command("chart {source} --out {out}", input: one_train)
      == CommandResult { exit_code: 2, stderr }
    expect read_file(out.trim_prefix("./")) == contents
  })
}

const beginnings: List<Text> = ["", "<svg", "<sv", "<SVG", " <svg", "# <svg", "<?xml", one_train]

test "chart replaces only an empty file or a chart" (choice: u8, rest: List<u8>) with scenarios {
  contents = concat([beginnings[Int(choice) % beginnings.size], rest])
  with_tool(() => {
    write_file("out", contents)
    saved = run_command("chart in --out out")
    if contents.is_empty() or contents.starts_with("<svg") {
      expect saved == CommandResult {} and read_file("out") == run_command("chart in").stdout
    } else {
      expect saved.exit_code == 2 and read_file_bytes("out") == contents
    }
  })
}

test "bad input is named, and exits with 2" with scenarios {
  with_tool(() => {
    expect run_command("check x")
      == CommandResult { exit_code: 2, stderr: "train-graph: \"x\": no such file or folder\n" }
    expect run_command("check -", input: one_train + "06:40 Elm") == CommandResult {
      exit_code: 2,
      stderr: "train-graph: standard input:9: no station named Elm is listed above\n",
    }

    checked = run_command("check draft.txt")
    expect checked.exit_code == 2 and checked.stderr.contains("draft.txt:7")
    expect run_command("--help").stdout.contains("usage")
  })
}

const two_up_trains =
  line_passing_twice + "train 201; 08:10 Dale; 08:40 Ash; train 203; 08:30 Dale; 09:00 Ash;"

const up_calls = "07:58 Dale; 08:15 08:16 Cedar; 08:36 08:37 Birch; 08:52 Ash"

test "check lists both kinds of window, and says how long the extra waits" with scenarios {
  stdout = """
    Train graph
    1 train, headway 3m, no conflicts

    Extra train X1 can leave Ash in 2 windows. It fits at 06:00:00, waiting 7m.
      06:13:00 to 05:56:00
      05:57:00 to 06:02:00  least wait 5m at 06:02:00

    """
  with_tool(() => {
    expect run_on("check -", short_line + express + "extra X1; wait 10m;" + stopping_calls)
      == CommandResult { stdout }
  })
}

test "the allowance is for all the stops together" with scenarios {
  stdout = """
    Train graph
    2 trains, headway 3m, no conflicts

    Extra train X3 can leave Dale in 3 windows. It doesn't fit at 07:58:00, and next fits at 08:13:00, waiting 12m.
      08:13:00 to 08:20:00  least wait 5m at 08:20:00
      08:33:00 to 07:43:00
      07:43:01 to 07:49:00  least wait 5m at 07:49:00

    """
  with_tool(() => {
    expect run_on("check -", two_up_trains + "extra X3; wait 12m;" + up_calls)
      == CommandResult { stdout }
  })
}

test "the extra can't wait on a track that another train needs" with scenarios {
  timetable = short_line + express + """
    clearance 1m; train 701; 06:19 06:45 Birch; 07:00 Cedar; train 103; 07:10 Ash; 07:30 Cedar
    extra X1; wait 20m; {stopping_calls}
    """
  stdout = """
    Train graph
    3 trains, headway 3m, no conflicts

    Extra train X1 can leave Ash in 5 windows. It doesn't fit at 06:00:00, and next fits at 06:13:00.
      06:13:00 to 06:26:00
      06:26:01 to 06:31:59  least wait 1s at 06:31:59
      06:32:00 to 06:56:00
      06:56:01 to 07:02:00  least wait 5m at 07:02:00
      07:13:00 to 05:56:00

    """
  with_tool(() => {
    expect run_on("check -", timetable) == CommandResult { stdout }
  })
}

test "a wait with no stop is a mistake" with scenarios {
  extra = "extra X1; wait 10m; 06:00 Ash; 06:15 Birch; 06:31 Cedar"
  with_tool(() => {
    refused = run_on("check -", short_line + express + extra)
    expect refused.exit_code == 2 and refused.stdout == "" and refused.stderr.contains("input:9: ")
  })
}

test "path lists every station, and the waits, across midnight" with scenarios {
  timetable = """
    headway 3m; station 0 Ash; station 15 Alder; station 30 Birch Cross passing 1
    station 60 Cedar; station 90 Dale; train 102 Express; 23:55 Ash; 00:25 Dale
    extra X2; wait 30m; 23:38 23:40 Ash; 23:55 23:56 Birch Cross; 00:11 00:12 Cedar; 00:27 Dale
    """
  stdout = """
    train X2
      23:38:00 23:40:00 Ash
      23:47:30 Alder
      23:55:00 00:08:00 Birch Cross # waits 12m
      00:23:00 00:24:00 Cedar
      00:39:00 Dale

    """
  with_tool(() => {
    expect run_on("path -", timetable) == CommandResult { stdout }
  })
}

test "path can spend the whole allowance, over several stops" with scenarios {
  stdout = """
    train X3
      07:58:00 Dale
      08:15:00 08:23:00 Cedar # waits 7m
      08:43:00 08:53:00 Birch # waits 9m
      09:08:00 Ash

    """
  with_tool(() => {
    expect run_on("path -", two_up_trains + "extra X3; wait 16m;" + up_calls)
      == CommandResult { stdout }
  })
}

test "path looks from --at on, needs no wait, and ignores other conflicts" with scenarios {
  timetable = short_line + express + "extra X1 Stopping;" + stopping_calls
  clash = "; train A; 12:00 Cedar; 12:30 Ash; train B; 12:01 Cedar; 12:31 Ash"
  stdout = "train X1 Stopping\n  06:13:00 Ash\n  06:28:00 06:29:00 Birch\n  06:44:00 Cedar\n"
  with_tool(() => {
    expect run_on("path - --at 06:05", timetable) == CommandResult { stdout }
    expect run_on("path - --at 06:05", timetable + clash) == CommandResult { stdout }
    expect run_on("path - --at 23:59:59", timetable).stdout.contains("  23:59:59 Ash")
    expect run_on("path - --at 24:00", timetable).exit_code == 2
  })
}

test "path exits with 1 if nothing fits, and with 2 if there's no extra" with scenarios {
  full = short_line.replace("3m", "12h") + express + "extra X1; wait 1m;" + stopping_calls
  with_tool(() => {
    expect run_on("path -", full) == CommandResult {
      exit_code: 1,
      stderr: "train-graph: Extra train X1 can't leave Ash at any time of day.\n",
    }

    expect run_command("path in") == CommandResult {
      exit_code: 2,
      stderr: "train-graph: in: there's no `extra` train to find a path for\n",
    }
  })
}

test "path writes both times at a station whose name starts like a time" with scenarios {
  timetable = """
    headway 3m; station 0 Ash; station 10 1:2 Junction; station 25 Yard #2
    train A; 05:59 Ash; 06:19 Yard #2
    extra #7 Night mail # If there's room.; 06:00 Ash; 06:20 Yard #2
    """
  stdout = """
    train #7 Night mail
      06:02:00 Ash
      06:10:00 06:10:00 1:2 Junction
      06:22:00 Yard #2

    """
  with_tool(() => {
    expect run_on("path -", timetable) == CommandResult { stdout }
  })
}

test "a path can be pasted back, whatever its stations are called" with scenarios {
  name = each("1:2 Junction", "06:20", "7 Oaks: East", "Yard #2", "wait 5m", "A\u{200f}\u{1b}[2J")
  rest = (short_line + express + "station 70 {name}; station 80 End;")
  extra = "extra #1 Night  mail; wait 10m; {stopping_calls}; 06:41 End"
  with_tool(() => {
    printed = run_on("path -", rest + extra).stdout
    expect run_on("check -", rest + printed)
      == CommandResult { stdout: "Train graph\n2 trains, headway 3m, no conflicts\n" }
  })
}

const odd_express = short_line + "train 101 Express; 06:10:20 Ash; 06:30:20 Cedar;"
const waits_for_odd_express = odd_express + "extra X1 Stopping; wait 10m;" + stopping_calls
const quarter_minutes = line_passing_twice + """
  train 201; 08:10:02 Dale; 08:40:02 Ash; train 203; 08:35:25 Dale; 09:05:25 Ash
  extra X3; wait 20m; 07:58 Dale; 08:15 08:16:30 Cedar; 08:42:15 08:43 Birch; 08:58:45 Ash
  """

test "--round moves a departure on to a round time" with scenarios {
  stdout = "train X1 Stopping\n  06:14:00 Ash\n  06:29:00 06:30:00 Birch\n  06:45:00 Cedar\n"
  with_tool(() => {
    expect run_on("path - --round 1m", odd_express + "extra X1 Stopping;" + stopping_calls)
      == CommandResult { stdout }
  })
}

test "--round makes a wait last until a round time" with scenarios {
  stdout = """
    train X1 Stopping
      06:00:00 Ash
      06:15:00 06:24:00 Birch # waits 8m
      06:39:00 Cedar

    """
  with_tool(() => {
    expect run_on("path - --round 1m", waits_for_odd_express) == CommandResult { stdout }
    expect run_on("path - --round 60s", waits_for_odd_express) == CommandResult { stdout }
  })
}

test "--round rounds each wait in turn" with scenarios {
  stdout = """
    train X3
      07:58:00 Dale
      08:15:00 08:23:15 Cedar # waits 6m45s
      08:49:00 08:58:30 Birch # waits 8m45s
      09:14:15 Ash

    """
  with_tool(() => {
    expect run_on("path - --round 15s", quarter_minutes) == CommandResult { stdout }
  })
}

test "--round leaves passing times their odd seconds, across midnight" with scenarios {
  timetable = """
    headway 3m; station 0 Ash; station 7 Alder; station 31 Birch Cross passing 1; station 45 Beech
    station 60 Cedar; train 102 Express; 23:56:40 Ash; 00:16:40 Cedar
    extra X2; 23:48 23:50 Ash; 00:05 00:06:30 Birch Cross; 00:13:47 Beech; 00:21:30 Cedar
    """
  stdout = """
    train X2
      00:00:00 00:02:00 Ash
      00:05:23 Alder
      00:17:00 00:18:30 Birch Cross
      00:25:47 Beech
      00:33:30 Cedar

    """
  with_tool(() => {
    expect run_on("path - --round 30s", timetable) == CommandResult { stdout }
  })
}

test "--at needn't be round" with scenarios {
  stdout = """
    train X1 Stopping
      06:00:30 Ash
      06:15:30 06:23:30 Birch # waits 7m
      06:38:30 Cedar

    """
  with_tool(() => {
    expect run_on("path - --round 30s --at 06:00:01", waits_for_odd_express)
      == CommandResult { stdout }
    expect run_on("path - --round 30s --at 23:59:31", waits_for_odd_express).stdout
      .contains("  00:00:00 Ash")
  })
}

test "--round 1s changes nothing" with scenarios {
  stdout = """
    train X1 Stopping
      06:00:00 Ash
      06:15:00 06:23:20 Birch # waits 7m20s
      06:38:20 Cedar

    """
  with_tool(() => {
    expect run_on("path - --round 1s", waits_for_odd_express) == CommandResult { stdout }
    expect run_on("path -", waits_for_odd_express) == CommandResult { stdout }
  })
}

test "a step has to divide a minute, and only path takes one" with scenarios {
  with_tool(() => {
    for step in ["45s", "7s", "0s", "2m", "1m30s", "30", "0.5m"] {
      refused = run_on("path - --round {step}", waits_for_odd_express)
      expect refused.exit_code == 2 and refused.stdout == ""
      expect refused.stderr.contains("must divide a minute evenly")
    }

    expect run_command("check in --round 1m").exit_code == 2
    expect run_command("chart in --round 1m").exit_code == 2
  })
}

fn refusal_at(station: Str) -> CommandResult {
  message = "--round 30s needs the extra's written times at {station} to be round"
  CommandResult { exit_code: 2, stderr: "train-graph: standard input: {message}\n" }
}

test "--round names the first station on the run whose written time isn't round" with scenarios {
  with_tool(() => {
    expect run_on("path - --round 30s", quarter_minutes) == refusal_at("Birch")
    for (calls, station) in [
      ("05:59:59 06:00 Ash; 06:31 Cedar", "Ash"),
      ("06:00:01 Ash; 06:31 Cedar", "Ash"),
      ("06:00 Ash; 06:15 06:16:01 Birch; 06:31 Cedar", "Birch"),
      ("06:00 Ash; 06:15:01 06:15:01 Birch; 06:31:01 Cedar", "Cedar"),
      ("06:00 Ash; 06:31 06:31:01 Cedar", "Cedar"),
    ] {
      expect run_on("path - --round 30s", odd_express + "extra X;" + calls) == refusal_at(station)
    }
  })
}

test "--round exits with 1 if only a time that isn't round would fit" with scenarios {
  timetable = odd_express.replace("3m", "12h") + "extra X1; 06:00 Ash; 06:20 Cedar"
  stderr =
    "train-graph: Extra train X1 can't leave Ash at any time of day. Only round times were tried.\n"
  with_tool(() => {
    expect run_on("path - --round 20s", timetable).stdout.contains("  18:10:20 Ash")
    expect run_on("path - --round 30s", timetable) == CommandResult { exit_code: 1, stderr }
  })
}
