// Tests of `path --round`.
import server/scenarios { CommandResult, run_command }
import /src/main { run_on, with_tool }
import /src/samples { line_passing_twice, short_line, stopping_calls }

const odd_express = short_line + "train 101 Express; 06:10:20 Ash; 06:30:20 Cedar;"
const waits_for_odd_express = odd_express + "extra X1 Stopping; wait 10m;" + stopping_calls
const quarter_minutes = line_passing_twice + """
  train 201; 08:10:02 Dale; 08:40:02 Ash; train 203; 08:35:25 Dale; 09:05:25 Ash
  extra X3; wait 20m; 07:58 Dale; 08:15 08:16:30 Cedar; 08:42:15 08:43 Birch; 08:58:45 Ash
  """

test "--round moves a departure on to a round time" with scenarios {
  stdout = "train X1 Stopping\n  06:14:00 Ash\n  06:29:00 06:30:00 Birch\n  06:45:00 Cedar\n"
  with_tool(() => {
    expect run_on("path - --round 1m", odd_express + "extra X1 Stopping;" + stopping_calls)
      == CommandResult { stdout }
  })
}

test "--round makes a wait last until a round time" with scenarios {
  stdout = """
    train X1 Stopping
      06:00:00 Ash
      06:15:00 06:24:00 Birch # waits 8m
      06:39:00 Cedar

    """
  with_tool(() => {
    expect run_on("path - --round 1m", waits_for_odd_express) == CommandResult { stdout }
    expect run_on("path - --round 60s", waits_for_odd_express) == CommandResult { stdout }
  })
}

test "--round rounds each wait in turn" with scenarios {
  stdout = """
    train X3
      07:58:00 Dale
      08:15:00 08:23:15 Cedar # waits 6m45s
      08:49:00 08:58:30 Birch # waits 8m45s
      09:14:15 Ash

    """
  with_tool(() => {
    expect run_on("path - --round 15s", quarter_minutes) == CommandResult { stdout }
  })
}

test "--round leaves passing times their odd seconds, across midnight" with scenarios {
  timetable = """
    headway 3m; station 0 Ash; station 7 Alder; station 31 Birch Cross passing 1; station 45 Beech
    station 60 Cedar; train 102 Express; 23:56:40 Ash; 00:16:40 Cedar
    extra X2; 23:48 23:50 Ash; 00:05 00:06:30 Birch Cross; 00:13:47 Beech; 00:21:30 Cedar
    """
  stdout = """
    train X2
      00:00:00 00:02:00 Ash
      00:05:23 Alder
      00:17:00 00:18:30 Birch Cross
      00:25:47 Beech
      00:33:30 Cedar

    """
  with_tool(() => {
    expect run_on("path - --round 30s", timetable) == CommandResult { stdout }
  })
}

test "--at needn't be round" with scenarios {
  stdout = """
    train X1 Stopping
      06:00:30 Ash
      06:15:30 06:23:30 Birch # waits 7m
      06:38:30 Cedar

    """
  with_tool(() => {
    expect run_on("path - --round 30s --at 06:00:01", waits_for_odd_express)
      == CommandResult { stdout }
    expect run_on("path - --round 30s --at 23:59:31", waits_for_odd_express).stdout
      .contains("  00:00:00 Ash")
  })
}

test "--round 1s changes nothing" with scenarios {
  stdout = """
    train X1 Stopping
      06:00:00 Ash
      06:15:00 06:23:20 Birch # waits 7m20s
      06:38:20 Cedar

    """
  with_tool(() => {
    expect run_on("path - --round 1s", waits_for_odd_express) == CommandResult { stdout }
    expect run_on("path -", waits_for_odd_express) == CommandResult { stdout }
  })
}

test "a step has to divide a minute, and only path takes one" with scenarios {
  with_tool(() => {
    for step in ["45s", "7s", "0s", "2m", "1m30s", "30", "0.5m"] {
      refused = run_on("path - --round {step}", waits_for_odd_express)
      expect refused.exit_code == 2 and refused.stdout == ""
      expect refused.stderr.contains("must divide a minute evenly")
    }

    expect run_command("check in --round 1m").exit_code == 2
    expect run_command("chart in --round 1m").exit_code == 2
  })
}

fn refusal_at(station: Str) -> CommandResult {
  message = "--round 30s needs the extra's written times at {station} to be round"
  CommandResult { exit_code: 2, stderr: "train-graph: standard input: {message}\n" }
}

test "--round names the first station on the run whose written time isn't round" with scenarios {
  with_tool(() => {
    expect run_on("path - --round 30s", quarter_minutes) == refusal_at("Birch")
    for (calls, station) in [
      ("05:59:59 06:00 Ash; 06:31 Cedar", "Ash"),
      ("06:00:01 Ash; 06:31 Cedar", "Ash"),
      ("06:00 Ash; 06:15 06:16:01 Birch; 06:31 Cedar", "Birch"),
      ("06:00 Ash; 06:15:01 06:15:01 Birch; 06:31:01 Cedar", "Cedar"),
      ("06:00 Ash; 06:31 06:31:01 Cedar", "Cedar"),
    ] {
      expect run_on("path - --round 30s", odd_express + "extra X;" + calls) == refusal_at(station)
    }
  })
}

test "--round exits with 1 if only a time that isn't round would fit" with scenarios {
  timetable = odd_express.replace("3m", "12h") + "extra X1; 06:00 Ash; 06:20 Cedar"
  stderr =
    "train-graph: Extra train X1 can't leave Ash at any time of day. Only round times were tried.\n"
  with_tool(() => {
    expect run_on("path - --round 20s", timetable).stdout.contains("  18:10:20 Ash")
    expect run_on("path - --round 30s", timetable) == CommandResult { exit_code: 1, stderr }
  })
}
