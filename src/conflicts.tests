import ./samples

// Names each conflict by its trains' positions in the timetable.
fn found_among(trains: Str) -> Text {
  find(samples.with_trains(trains)).between_stations
    .map(conflict => match conflict {
      :too_close(end, behind, ahead) =>
        "{behind.train} {end.name} {end.gap(behind, ahead)}s behind {ahead.train}"
      :overtake(fast, slow) => "{fast.train} overtakes {slow.train}"
    })
    .join(", ")
}

const first = "train A; 06:00 Ash; 06:10 Birch; train B;"

test "exactly the headway is enough, and a second less isn't" {
  expect found_among(first + "06:03 Ash; 06:13 Birch") == ""
  expect found_among(first + "06:02:59 Ash; 06:13 Birch") == "1 leaving 179s behind 0"
  expect found_among(first + "06:03 Ash; 06:12:59 Birch") == "1 arriving 179s behind 0"
}

test "the headway holds across midnight" {
  late = "train A; 23:59 Ash; 00:09 Birch; train B;"
  expect found_among(late + "00:02 Ash; 00:12 Birch") == ""
  expect found_among(late + "00:01:59 Ash; 00:12 Birch") == "1 leaving 179s behind 0"
}

test "trains in the same second are each flagged" {
  expect found_among(first + "06:00 Cedar; 06:10 Birch") == ""
  expect found_among("train A; 06:00 Birch; 06:10 Cedar; train B; 06:00 Birch; 06:20 Cedar")
    == "0 leaving 0s behind 1, 1 leaving 0s behind 0"
}

test "a train is flagged with the one just ahead of it" {
  expect found_among(first + "06:01 Ash; 06:20 Birch; train C; 06:02 Ash; 06:30 Birch")
    == "1 leaving 60s behind 0, 2 leaving 60s behind 1"
}

test "an overtake is flagged even if the headway holds at both stations" {
  expect found_among(first + "06:03 Ash; 06:07 Birch") == "1 overtakes 0"
  expect found_among("train A; 23:55 Birch; 00:15 Ash; train B; 00:01 Birch; 00:08 Ash")
    == "1 overtakes 0"
}

test "trains in opposite directions have their own tracks" {
  expect found_among(first + "06:01 Birch; 06:09 Ash") == ""
}

fn left_without_a_track(trains: Str) -> Text {
  find(samples.with_trains(trains)).at_stations
    .map(each => "{each.stay.train} by {each.holder.train} at {each.stay.place.station}")
    .join(", ")
}

test "an overtake at a station needs a passing track" {
  at_birch = "train A; 05:45 Ash; 06:00 06:06 Birch; 06:21 Cedar; train B; 05:53 Ash; 06:13 Cedar"
  expect find(samples.with_trains(at_birch)).is_empty()
  at_cedar = "train A; 05:45 Birch; 06:00 06:06 Cedar; 06:21 Dale; train B; 05:53 Birch; 06:13 Dale"
  expect found_among(at_cedar) == ""
  expect left_without_a_track(at_cedar) == "1 by 0 at 2"
}

test "one passing track isn't enough to overtake two trains" {
  expect left_without_a_track("""
    train A; 05:45 Ash; 05:57 06:09 Birch; 06:24 Cedar
    train B; 05:48 Ash; 06:00 06:06 Birch; 06:21 Cedar
    train C; 05:53 Ash; 06:13 Cedar
    """)
    == "2 by 1 at 1"
}

test "a track is free a headway after a train leaves it, unless there's a clearance" {
  stopping = "train A; 23:40 Birch; 23:55 23:59 Cedar; train B; 23:50 Birch;"
  expect left_without_a_track(stopping + "00:02 Cedar") == ""
  expect left_without_a_track(stopping + "00:01:59 Cedar") == "1 by 0 at 2"
  expect left_without_a_track("clearance 1m;" + stopping + "00:00 Cedar") == ""
  expect left_without_a_track("clearance 1m;" + stopping + "23:59:59 Cedar") == "1 by 0 at 2"
}

test "each direction has its own tracks at a station" {
  expect left_without_a_track(
    "train A; 05:45 Birch; 06:00 06:06 Cedar; train B; 05:53 Dale; 06:03 Cedar"
  ) == ""
}
