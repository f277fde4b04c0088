// Tests of `check`: its conflicts, and then its windows.
import server/scenarios { CommandResult, run_command }
import /src/main { one_train, run_on, with_tool }
import /src/samples { express, short_line, stopping_calls, two_up_trains, up_calls }

test "check exits with 0 if there's no conflict" with scenarios {
  with_tool(() => {
    expect run_command("check in")
      == CommandResult { stdout: "Train graph\n1 train, headway 3m, no conflicts\n" }
  })
}

test "check lists conflicts and windows, and exits with 1" with scenarios {
  input = one_train + "train B\n06:02 Ash\n06:20 Birch\nextra X\n06:01 Ash\n06:11 Birch"
  stdout = """
    Train graph
    2 trains, headway 3m, 1 conflict

    1  06:02:00  Ash  B leaves 2m behind A, 1m short of the headway

    Extra train X can leave Ash in 1 window. It doesn't fit at 06:01:00, and next fits at 06:13:00.
      06:13:00 to 05:57:00

    """
  with_tool(() => {
    expect run_command("check -", input: input) == CommandResult { exit_code: 1, stdout }
  })
}

test "check says where an overtake is, on an up line and across midnight" with scenarios {
  trains = "train A; 23:50 Dale; 00:20 Cedar; train B; 23:57 Dale; 00:10 Cedar"
  stdout = """
    Train graph
    2 trains, headway 3m, 1 conflict

    1  00:02:22  Dale to Cedar, km 77.647  B overtakes A on the same track

    """
  with_tool(() => {
    expect run_on("check -", samples.line + trains) == CommandResult { exit_code: 1, stdout }
  })
}

test "check lists a train that's a second too close at each station" with scenarios {
  trains = """
    title Night line; train A; 23:40 Ash; 00:10 Dale
    train B; 23:42:59 Ash; 00:12:59 Dale; train C; 23:45:59 Ash; 00:15:59 Dale
    """
  stdout = """
    Night line
    3 trains, headway 3m, 4 conflicts

    1  23:42:59  Ash    B leaves 2m59s behind A, 1s short of the headway
    2  23:52:59  Birch  B passes 2m59s behind A, 1s short of the headway
    3  00:02:59  Cedar  B passes 2m59s behind A, 1s short of the headway
    4  00:12:59  Dale   B arrives 2m59s behind A, 1s short of the headway

    """
  with_tool(() => {
    expect run_on("check -", samples.line + trains) == CommandResult { exit_code: 1, stdout }
  })
}

test "check lists the conflicts at a station, in both directions" with scenarios {
  trains = """
    train A; 06:00 Birch; 06:15 06:25 Cedar; 06:40 Dale; train B; 06:10 Birch; 06:30 Dale
    train C; 06:16 Dale; 06:26 06:28 Cedar; 06:38 Birch
    train D; 06:20 Dale; 06:30 06:31 Cedar; 06:41 Birch
    """
  stdout = """
    Train graph
    4 trains, headway 3m, 2 conflicts

    1  06:20:00  Cedar  B overtakes A with no passing track
    2  06:30:00  Cedar  D finds no free track until C is clear at 06:31:00

    """
  with_tool(() => {
    expect run_on("check -", samples.line + trains) == CommandResult { exit_code: 1, stdout }
  })
}

test "check gives each of a conflict's reasons a row" with scenarios {
  trains = "clearance 10m; train A; 06:00 Cedar; 06:10 Dale; train B; 06:02 Cedar; 06:20 Dale"
  stdout = """
    Train graph
    2 trains, headway 3m, 1 conflict

    1  06:02:00  Cedar  B leaves 2m behind A, 1m short of the headway
                        B finds no free track until A is clear at 06:10:00

    """
  with_tool(() => {
    expect run_on("check -", samples.line + trains) == CommandResult { exit_code: 1, stdout }
  })
}

test "check lists a window of one second, at midnight" with scenarios {
  trains = """
    train A; 23:57 Ash; 00:27 Dale; train B; 00:03 Ash; 00:33 Dale; extra X; 23:58 Ash; 00:28 Dale
    """
  stdout = """
    Train graph
    2 trains, headway 3m, no conflicts

    Extra train X can leave Ash in 2 windows. It doesn't fit at 23:58:00, and next fits at 00:00:00.
      00:00:00 exactly
      00:06:00 to 23:54:00

    """
  with_tool(() => {
    expect run_on("check -", samples.line + trains) == CommandResult { stdout }
  })
}

test "check says if the extra always fits, only just fits or never does" with scenarios {
  extra = "extra X\n18:00 Ash\n18:30 Dale\n"
  sparse = one_train.replace("3m", "12h") + extra
  with_tool(() => {
    expect run_command("check -", input: samples.line + extra).stdout
      .ends_with("It fits at 18:00:00.\n  at any time\n")
    expect run_command("check -", input: sparse).stdout.ends_with("\n  18:00:00 exactly\n")
    expect run_command("check -", input: sparse.replace("18:30", "18:31")).stdout
      .ends_with("Extra train X can't leave Ash at any time of day.\n")
  })
}

test "check lists both kinds of window, and says how long the extra waits" with scenarios {
  stdout = """
    Train graph
    1 train, headway 3m, no conflicts

    Extra train X1 can leave Ash in 2 windows. It fits at 06:00:00, waiting 7m.
      06:13:00 to 05:56:00
      05:57:00 to 06:02:00  least wait 5m at 06:02:00

    """
  with_tool(() => {
    expect run_on("check -", short_line + express + "extra X1; wait 10m;" + stopping_calls)
      == CommandResult { stdout }
  })
}

test "the allowance is for all the stops together" with scenarios {
  stdout = """
    Train graph
    2 trains, headway 3m, no conflicts

    Extra train X3 can leave Dale in 3 windows. It doesn't fit at 07:58:00, and next fits at 08:13:00, waiting 12m.
      08:13:00 to 08:20:00  least wait 5m at 08:20:00
      08:33:00 to 07:43:00
      07:43:01 to 07:49:00  least wait 5m at 07:49:00

    """
  with_tool(() => {
    expect run_on("check -", two_up_trains + "extra X3; wait 12m;" + up_calls)
      == CommandResult { stdout }
  })
}

test "the extra can't wait on a track that another train needs" with scenarios {
  timetable = short_line + express + """
    clearance 1m; train 701; 06:19 06:45 Birch; 07:00 Cedar; train 103; 07:10 Ash; 07:30 Cedar
    extra X1; wait 20m; {stopping_calls}
    """
  stdout = """
    Train graph
    3 trains, headway 3m, no conflicts

    Extra train X1 can leave Ash in 5 windows. It doesn't fit at 06:00:00, and next fits at 06:13:00.
      06:13:00 to 06:26:00
      06:26:01 to 06:31:59  least wait 1s at 06:31:59
      06:32:00 to 06:56:00
      06:56:01 to 07:02:00  least wait 5m at 07:02:00
      07:13:00 to 05:56:00

    """
  with_tool(() => {
    expect run_on("check -", timetable) == CommandResult { stdout }
  })
}
