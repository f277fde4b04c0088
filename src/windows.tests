import ./conflicts
import ./reader
import ./samples { Rules }

fn runs_in(timetable: Timetable) -> Runs {
  Runs(timetable, timetable.extra else panic("the test has an extra"))
}

fn windows_among(trains: Str) -> Text {
  runs_in(samples.with_trains(trains)).windows().map(window_text).join(", ")
}

fn window_text(window: Window) -> Text {
  times = "{clock.time_text(window.departures.start)}-{clock.time_text(window.departures.last())}"
  if not window.has_to_wait() { return times }
  "{times} ({clock.length_text(window.least_wait)} at {clock.time_text(window.least_at)})"
}

test "an empty line has room all day" {
  expect windows_among("extra X; 12:00 Ash; 12:30 Dale") == "00:00:00-23:59:59"
}

test "a gap of exactly two headways leaves one second" {
  trains = "extra X; 12:00 Ash; 12:30 Dale; train A; 23:57 Ash; 00:27 Dale; train B;"
  expect windows_among(trains + "00:03 Ash; 00:33 Dale") == "00:00:00-00:00:00, 00:06:00-23:54:00"
  expect windows_among(trains + "00:02:59 Ash; 00:32:59 Dale") == "00:05:59-23:54:00"
}

test "a fast extra has to stay behind a slow train to the end of its run" {
  expect windows_among("extra X; 12:00 Ash; 12:30 Dale; train A; 06:00 Ash; 07:00 Dale")
    == "06:33:00-05:57:00"
}

test "a train that joins further down the line rules out earlier departures" {
  expect windows_among("extra X; 12:00 Ash; 12:30 Dale; train A; 00:10 Cedar; 00:20 Dale")
    == "23:53:00-23:47:00"
}

test "the extra can overtake only where there's a passing track" {
  extra = "extra X; 12:00 Ash; 12:30 Dale; train A; 06:00 Ash;"
  expect windows_among(extra + "06:10 06:20 Birch; 06:40 Dale")
    == "06:03:00-06:07:00, 06:13:00-05:57:00"
  expect windows_among(extra + "06:20 06:30 Cedar; 06:40 Dale") == "06:13:00-05:57:00"
}

test "the extra can't stand where it would leave another train without a track" {
  train = "train A; 06:00 Ash; 06:30 Dale; extra X; 12:00 Ash;"
  expect windows_among(train + "12:10 12:20 Birch; 12:40 Dale")
    == "05:53:00-05:57:00, 06:03:00-05:47:00"
  expect windows_among(train + "12:20 12:30 Cedar; 12:40 Dale") == "06:03:00-05:47:00"
}

test "trains in the other direction take no room" {
  expect windows_among("extra X; 12:00 Dale; 12:30 Ash; train A; 06:00 Ash; 07:00 Dale")
    == "00:00:00-23:59:59"
}

test "the extra can wait to be overtaken only where there's a passing track" {
  train = "train A; 00:10 Ash; 00:40 Dale; extra X; wait 10m; 12:00 Ash;"
  expect windows_among(train + "12:15 12:16 Birch; 12:46 Dale")
    == "00:13:00-23:51:00, 23:57:00-00:02:00 (5m at 00:02:00)"
  expect windows_among(train + "12:30 12:31 Cedar; 12:46 Dale") == "00:13:00-23:51:00"
}

test "an allowance of a second gains one departure" {
  trains = "train A; 06:00 Birch; 06:10 Cedar; extra X; wait 1s; 12:00 Ash; 12:09 12:10 Birch;"
  expect windows_among(trains + "12:20 Cedar")
    == "05:53:00-05:47:00, 05:52:59-05:52:59 (1s at 05:52:59)"
}

// The extra can leave Birch only every six hours from 00:00, and Cedar every six from 03:00.
test "a window can last all day, and a tie for its least wait goes to the first departure" {
  trains = """
    headway 3h; clearance 1s
    station 0 Ash; station 1 Birch passing 1; station 2 Cedar passing 2; station 3 Dale
    train A; 03:00 Birch; 03:10 Cedar; train B; 09:00 Birch; 09:10 Cedar
    train C; 15:00 Birch; 15:10 Cedar; train D; 21:00 Birch; 21:10 Cedar
    train E; 00:00 Cedar; 00:10 Dale; train F; 06:00 Cedar; 06:10 Dale
    train G; 12:00 Cedar; 12:10 Dale; train H; 18:00 Cedar; 18:10 Dale
    extra X; wait 11h; 00:00 Ash; 00:09 00:10 Birch; 00:20 00:21 Cedar; 00:31 Dale
    """
  expect runs_in(samples.parse(trains)).windows().map(window_text)
    == ["00:00:00-23:59:59 (2h49m at 05:50:00)"]
}

// Returns when the extra leaves each station, on its first run in whole minutes.
fn round_run_among(trains: Str) -> Text? {
  timetable = samples.with_trains(trains)
  extra = timetable.extra else panic("the test has an extra")
  run = try Runs(timetable, extra, step: 60).first_from(extra.departure())
  run.calls.map(call => clock.time_text(call.leaves)).join(" ")
}

test "a round departure has to fit too, so a gap with no round time in it is passed over" {
  trains = "extra X; 23:58 Ash; 00:08 Birch; train A; 23:56:20 Ash; 00:06:20 Birch; train B;"
  expect round_run_among(trains + "00:03 Ash; 00:13 Birch") == "00:00:00 00:10:00"
  expect round_run_among(trains + "00:02:59 Ash; 00:12:59 Birch") == "00:06:00 00:16:00"
}

test "a round wait has to be within the allowance" {
  train = "train A; 06:10:20 Ash; 06:30:20 Cedar; extra X;"
  calls = "; 06:00 Ash; 06:15 06:16 Birch; 06:31 Cedar"
  expect round_run_among(train + "wait 8m" + calls) == "06:00:00 06:24:00 06:39:00"
  expect round_run_among(train + "wait 7m59s" + calls) == "06:01:00 06:24:00 06:39:00"
}

test "a round wait needs a track until it ends" {
  trains = """
    clearance 1s; train A; 06:10:20 Ash; 06:30:20 Cedar; train B; 06:23:30 06:40 Birch; 06:55 Cedar
    extra X; wait 10m; 06:00 Ash; 06:15 06:16 Birch; 06:31 Cedar; train C;
    """
  expect round_run_among(trains + "06:24:01 06:50 Birch; 07:05 Cedar")
    == "06:00:00 06:24:00 06:39:00"
  expect round_run_among(trains + "06:24:00 06:50 Birch; 07:05 Cedar")
    == "06:26:00 06:43:00 06:58:00"
}

// To the second, it would wait 20s at Birch and 1m40s at Cedar.
test "a round wait can shorten the next one" {
  trains = """
    clearance 1s; train A; 06:13:20 Birch; 06:28:20 Cedar; train B; 06:31 Cedar; 06:46 Dale
    extra X; wait 2m; 06:00 Ash; 06:15 06:16 Birch; 06:31 06:32 Cedar; 06:47 Dale
    """
  expect round_run_among(trains) == "06:00:00 06:17:00 06:34:00 06:49:00"
}

fn is_free_of_conflicts(text: Str) -> Bool { conflicts.find(reader.parse(text)).is_empty() }

// The two searches share no logic, so each is a check on the other.
test "the extra can be added without a conflict exactly in its windows" (
  rules: Rules,
  journeys: List<samples.Journey>,
  extra: samples.Journey,
) {
  set_time_limit(120s)
  var text = samples.line_text(rules)
  for at, journey in journeys.first_items(12) {
    with_train = text + "train {at}\n" + samples.calls_text(journey, journey.start)
    if is_free_of_conflicts(with_train) { text = with_train }
  }

  timetable = reader.parse(text + "extra X\n" + samples.calls_text(extra, 1000))
  windows = runs_in(timetable).windows().map(window => window.departures)
  var departures: List<Int> = [extra.start]
  for window in windows {
    departures.extend([window.start - 1, window.start, window.last(), window.last() + 1])
  }

  for departure in departures {
    expect windows.any(window => window.covers(clock.after(0, departure)))
      == is_free_of_conflicts(text + "train X\n" + samples.calls_text(extra, departure))
  }
}
