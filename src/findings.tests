import ./samples

// The extra stands at its first station, so its departure isn't its first time.
fn next_fit_for(extra: Str) -> Text {
  timetable = samples.with_trains("train A; 23:58 Ash; 00:28 Dale; extra X;" + extra)
  moved = about(timetable).room?.next_fit else panic("the extra fits somewhere")
  moved.calls
    .map(call => "{clock.time_text(call.arrives)}-{clock.time_text(call.leaves)}")
    .join(" ")
}

test "an extra that fits in the last second of a window stays where it is" {
  expect next_fit_for("23:54 23:55 Ash; 00:05 Birch") == "23:54:00-23:55:00 00:05:00-00:05:00"
}

test "a second later it waits for the next window, and keeps its times across midnight" {
  expect next_fit_for("23:54:01 23:55:01 Ash; 00:05:01 00:07:01 Birch; 00:20:01 Cedar")
    == "00:01:00-00:02:00 00:12:00-00:14:00 00:27:00-00:27:00"
}

test "conflicts and windows are in order from the end of the longest break in service" {
  found = about(samples.with_trains("""
    train A; 00:10 Ash; 00:20 Birch; train B; 00:12 Ash; 00:23 Birch
    train C; 23:30 Ash; 23:40 Birch; train D; 23:32 Ash; 23:43 Birch
    train E; 23:50 Ash; 00:00 Birch
    extra X; 12:00 Ash; 12:10 Birch
    """))
  expect found.marks.map(mark => clock.minute_text(mark.spot.time)) == ["23:32", "00:12"]
  room = found.room else panic("the test has an extra")
  expect room.windows.map(window => clock.minute_text(window.departures.start))
    == ["23:36", "23:53", "00:16"]
}
