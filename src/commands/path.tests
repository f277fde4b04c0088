// Tests of `path`, apart from --round.
import server/scenarios { CommandResult, run_command }
import /src/main { run_on, with_tool }
import /src/samples { express, short_line, stopping_calls, two_up_trains, up_calls }

test "path lists every station, and the waits, across midnight" with scenarios {
  timetable = """
    headway 3m; station 0 Ash; station 15 Alder; station 30 Birch Cross passing 1
    station 60 Cedar; station 90 Dale; train 102 Express; 23:55 Ash; 00:25 Dale
    extra X2; wait 30m; 23:38 23:40 Ash; 23:55 23:56 Birch Cross; 00:11 00:12 Cedar; 00:27 Dale
    """
  stdout = """
    train X2
      23:38:00 23:40:00 Ash
      23:47:30 Alder
      23:55:00 00:08:00 Birch Cross # waits 12m
      00:23:00 00:24:00 Cedar
      00:39:00 Dale

    """
  with_tool(() => {
    expect run_on("path -", timetable) == CommandResult { stdout }
  })
}

test "path can spend the whole allowance, over several stops" with scenarios {
  stdout = """
    train X3
      07:58:00 Dale
      08:15:00 08:23:00 Cedar # waits 7m
      08:43:00 08:53:00 Birch # waits 9m
      09:08:00 Ash

    """
  with_tool(() => {
    expect run_on("path -", two_up_trains + "extra X3; wait 16m;" + up_calls)
      == CommandResult { stdout }
  })
}

test "path looks from --at on, needs no wait, and ignores other conflicts" with scenarios {
  timetable = short_line + express + "extra X1 Stopping;" + stopping_calls
  clash = "; train A; 12:00 Cedar; 12:30 Ash; train B; 12:01 Cedar; 12:31 Ash"
  stdout = "train X1 Stopping\n  06:13:00 Ash\n  06:28:00 06:29:00 Birch\n  06:44:00 Cedar\n"
  with_tool(() => {
    expect run_on("path - --at 06:05", timetable) == CommandResult { stdout }
    expect run_on("path - --at 06:05", timetable + clash) == CommandResult { stdout }
    expect run_on("path - --at 23:59:59", timetable).stdout.contains("  23:59:59 Ash")
    expect run_on("path - --at 24:00", timetable).exit_code == 2
  })
}

test "path exits with 1 if nothing fits, and with 2 if there's no extra" with scenarios {
  full = short_line.replace("3m", "12h") + express + "extra X1; wait 1m;" + stopping_calls
  with_tool(() => {
    expect run_on("path -", full) == CommandResult {
      exit_code: 1,
      stderr: "train-graph: Extra train X1 can't leave Ash at any time of day.\n",
    }

    expect run_command("path in") == CommandResult {
      exit_code: 2,
      stderr: "train-graph: in: there's no `extra` train to find a path for\n",
    }
  })
}

test "path writes both times at a station whose name starts like a time" with scenarios {
  timetable = """
    headway 3m; station 0 Ash; station 10 1:2 Junction; station 25 Yard #2
    train A; 05:59 Ash; 06:19 Yard #2
    extra #7 Night mail # If there's room.; 06:00 Ash; 06:20 Yard #2
    """
  stdout = """
    train #7 Night mail
      06:02:00 Ash
      06:10:00 06:10:00 1:2 Junction
      06:22:00 Yard #2

    """
  with_tool(() => {
    expect run_on("path -", timetable) == CommandResult { stdout }
  })
}

test "a path can be pasted back, whatever its stations are called" with scenarios {
  name = each("1:2 Junction", "06:20", "7 Oaks: East", "Yard #2", "wait 5m", "A\u{200f}\u{1b}[2J")
  rest = (short_line + express + "station 70 {name}; station 80 End;")
  extra = "extra #1 Night  mail; wait 10m; {stopping_calls}; 06:41 End"
  with_tool(() => {
    printed = run_on("path -", rest + extra).stdout
    expect run_on("check -", rest + printed)
      == CommandResult { stdout: "Train graph\n2 trains, headway 3m, no conflicts\n" }
  })
}
