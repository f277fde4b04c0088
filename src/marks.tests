import ./reader
import ./samples

fn marks_among(trains: Str, day_starts: Time = 0) -> List<Text> {
  timetable = samples.with_trains(trains)
  for_conflicts(timetable, conflicts.find(timetable), day_starts).map(mark => {
    "{clock.time_text(mark.spot.time)} {mark.kind.name} at {mark.location}: {mark.words()}"
  })
}

test "a train that follows too closely has one mark at each station" {
  expect marks_among("train A; 06:00 Ash; 06:30 Dale; train B; 06:02 Ash; 06:32 Dale") == [
    "06:02:00 too_close at Ash: B leaves 2m behind A, 1m short of the headway",
    "06:12:00 too_close at Birch: B passes 2m behind A, 1m short of the headway",
    "06:22:00 too_close at Cedar: B passes 2m behind A, 1m short of the headway",
    "06:32:00 too_close at Dale: B arrives 2m behind A, 1m short of the headway",
  ]
}

test "trains in the same second share a mark" {
  expect marks_among("train A; 06:00 Birch; 06:10 Cedar; train B; 06:00 Birch; 06:20 Cedar")
    == ["06:00:00 too_close at Birch: B leaves in the same second as A, 3m short of the headway"]
}

test "an overtake is marked where the lines cross" {
  expect marks_among("train A; 23:55 Birch; 00:15 Ash; train B; 23:58 Birch; 00:06 Ash")
    == ["00:00:00 overtake at Birch to Ash, km 22.5: B overtakes A on the same track"]
}

test "an overtake at a station with no passing track is called one" {
  expect marks_among(
    "train A; 05:45 Birch; 06:00 06:06 Cedar; 06:21 Dale; train B; 05:53 Birch; 06:13 Dale"
  ) == ["06:03:00 overtake at Cedar: B overtakes A with no passing track"]
}

test "an overtake is called one if the trains arrive or leave in the same second" {
  // The slow train passes Cedar with the fast one, leaves with it, or arrives with it.
  slow = "train A; 23:45 Birch; {each("00:00", "23:55 00:00", "00:00 00:05")} Cedar; 00:20 Dale;"
  marks = marks_among(slow + "train B; 23:50 Birch; 00:10 Dale")
  expect marks.size == 1 and marks[0].starts_with("00:00:00 overtake at Cedar: ")
  expect marks[0].contains("B overtakes A with no passing track")
}

test "a train that only draws level at a station doesn't overtake" {
  // B catches A up and falls back, is caught up by it and pulls away, or starts or ends beside it.
  fast = each(
    "23:50 Birch; 00:00 Cedar; 00:30 Dale",
    "23:40 Birch; 00:00 Cedar; 00:10 Dale",
    "00:00 Cedar; 00:10 Dale",
    "23:50 Birch; 00:00 Cedar",
  )
  marks = marks_among("train A; 23:45 Birch; 00:00 Cedar; 00:20 Dale; train B;" + fast)
  expect marks.size == 1 and not marks[0].contains("overtake")
}

test "trains that change order by running a stretch side by side are marked at both its ends" {
  marks = marks_among("""
    station 120 Elm; station 150 Fir
    train A; 05:45 Cedar; 06:00 Dale; 06:10 Elm; 06:25 Fir
    train B; 05:50 Cedar; 06:00 Dale; 06:10 Elm; 06:20 Fir
    """)
  expect marks.map(mark => mark.cut_text(": ").0)
    == ["06:00:00 no_track at Dale", "06:10:00 no_track at Elm"]
}

test "a train with no track is told when there'll be one" {
  expect marks_among("train A; 05:45 Birch; 06:00 06:06 Cedar; train B; 05:53 Birch; 06:08 Cedar")
    == ["06:08:00 no_track at Cedar: B finds no free track until A is clear at 06:09:00"]
}

test "an overtake at a station is called one, even just behind another train" {
  expect marks_among("""
    train A; 05:45 Birch; 06:00 06:20 Cedar; 06:35 Dale
    train B; 05:55 Birch; 06:15 Dale
    train C; 05:56 Birch; 06:16 Dale
    """)
    .has(
      "06:06:00 overtake at Cedar: C passes 1m behind B, 2m short of the headway; C overtakes A with no passing track"
    )
}

test "a track isn't free until enough of the trains that are there have left" {
  expect marks_among("""
    train A; 06:00 06:20 Cedar; 06:30 Dale
    train B; 06:05 06:06 Cedar; 06:16 Dale
    train C; 06:08 06:30 Cedar; 06:40 Dale
    """)
      .last()
    == "06:08:00 no_track at Cedar: C finds no free track until A is clear at 06:23:00"
  expect marks_among("""
    train A; 06:00 06:20 Birch; 06:30 Cedar
    train B; 06:01 06:15 Birch; 06:25 Cedar
    train C; 06:02 06:10 Birch; 06:20 Cedar
    train D; 06:03 06:30 Birch; 06:40 Cedar
    """)
      .last()
    == "06:03:00 no_track at Birch: D finds no free track until B is clear at 06:18:00"
}

test "a close train is told that it has no track, if keeping the headway wouldn't give it one" {
  expect marks_among(
    "clearance 10m; train A; 06:00 Cedar; 06:10 Dale; train B; 06:02 Cedar; 06:20 Dale"
  )
    == [
      "06:02:00 no_track at Cedar: B leaves 2m behind A, 1m short of the headway; B finds no free track until A is clear at 06:10:00",
    ]
}

test "marks are in order from the start of the day's service" {
  trains = "train A; 23:50 Ash; 00:00 Birch; train B; 23:52 Ash; 00:02 Birch"
  expect marks_among(trains, 23 * clock.hour).map(mark => mark.first_bytes(5)) == ["23:52", "00:02"]
}

test "every conflict has a mark that names its train" (
  rules: samples.Rules,
  journeys: List<samples.Journey>,
) {
  var text = samples.line_text(rules)
  for at, journey in journeys.first_items(10) {
    text.add("train T{at}\n" + samples.calls_text(journey, journey.start))
  }

  timetable = reader.parse(text)
  found = conflicts.find(timetable)
  marks = for_conflicts(timetable, found, 0)
  expect marks.is_empty() == found.is_empty()
  for conflict in found.between_stations {
    match conflict {
      :too_close(end, behind, _) => {
        station = if end is :leaving { behind.from.station } else { behind.to().station }
        expect is_marked(marks, station, end.time_of(behind), behind.train)
      }
      :overtake(fast, slow) => {
        expect marks.any(
          mark => mark.reasons.any(
            reason => reason.words == "T{fast.train} overtakes T{slow.train} on the same track"
          )
        )
      }
    }
  }

  for each in found.at_stations {
    expect is_marked(marks, each.stay.place.station, each.stay.arrives, each.stay.train)
  }
}

fn is_marked(marks: [Mark], station: Int, time: Time, train: Int) -> Bool {
  marks.any(mark => {
    mark.location == "S{station}"
      and mark.spot.time == time
      and mark.reasons.any(reason => reason.words.contains("T{train}"))
  })
}
