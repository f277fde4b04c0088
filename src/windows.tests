import ./samples

fn windows_among(trains: Str) -> Text {
  timetable = samples.with_trains(trains)
  find(timetable, timetable.extra else panic("the test has an extra"))
    .map(window => "{clock.time_text(window.start)}-{clock.time_text(window.last())}")
    .join(", ")
}

test "an empty line has room all day" {
  expect windows_among("extra X; 12:00 Ash; 12:30 Dale") == "00:00:00-23:59:59"
}

test "a gap of exactly two headways leaves one second" {
  trains = "extra X; 12:00 Ash; 12:30 Dale; train A; 23:57 Ash; 00:27 Dale; train B;"
  expect windows_among(trains + "00:03 Ash; 00:33 Dale") == "00:00:00-00:00:00, 00:06:00-23:54:00"
  expect windows_among(trains + "00:02:59 Ash; 00:32:59 Dale") == "00:05:59-23:54:00"
}

test "a fast extra has to stay behind a slow train to the end of its run" {
  expect windows_among("extra X; 12:00 Ash; 12:30 Dale; train A; 06:00 Ash; 07:00 Dale")
    == "06:33:00-05:57:00"
}

test "a train that joins further down the line rules out earlier departures" {
  expect windows_among("extra X; 12:00 Ash; 12:30 Dale; train A; 00:10 Cedar; 00:20 Dale")
    == "23:53:00-23:47:00"
}

test "the extra can overtake only where there's a passing track" {
  extra = "extra X; 12:00 Ash; 12:30 Dale; train A; 06:00 Ash;"
  expect windows_among(extra + "06:10 06:20 Birch; 06:40 Dale")
    == "06:03:00-06:07:00, 06:13:00-05:57:00"
  expect windows_among(extra + "06:20 06:30 Cedar; 06:40 Dale") == "06:13:00-05:57:00"
}

test "the extra can't stand where it would leave another train without a track" {
  train = "train A; 06:00 Ash; 06:30 Dale; extra X; 12:00 Ash;"
  expect windows_among(train + "12:10 12:20 Birch; 12:40 Dale")
    == "05:53:00-05:57:00, 06:03:00-05:47:00"
  expect windows_among(train + "12:20 12:30 Cedar; 12:40 Dale") == "06:03:00-05:47:00"
}

test "trains in the other direction take no room" {
  expect windows_among("extra X; 12:00 Dale; 12:30 Ash; train A; 06:00 Ash; 07:00 Dale")
    == "00:00:00-23:59:59"
}
