import ./samples

// The extra stands at its first station, so its departure isn't its first time.
fn next_fit_for(extra: Str) -> Text {
  timetable = samples.with_trains("train A; 23:58 Ash; 00:28 Dale; extra X;" + extra)
  moved = about(timetable).room?.next_fit else panic("the extra fits somewhere")
  moved.calls
    .map(call => "{clock.time_text(call.arrives)}-{clock.time_text(call.leaves)}")
    .join(" ")
}

test "an extra that fits in the last second of a window stays where it is" {
  expect next_fit_for("23:54 23:55 Ash; 00:05 Birch") == "23:54:00-23:55:00 00:05:00-00:05:00"
}

test "a second later it waits for the next window, and keeps its times across midnight" {
  expect next_fit_for("23:54:01 23:55:01 Ash; 00:05:01 00:07:01 Birch; 00:20:01 Cedar")
    == "00:01:00-00:02:00 00:12:00-00:14:00 00:27:00-00:27:00"
}
