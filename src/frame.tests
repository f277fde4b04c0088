import ./samples

fn frame_from(start: Time, length: Int) -> Frame {
  Frame {
    ..Frame(samples.with_trains("").stations, Span { start, length }, 60),
    left: 0.0,
    top: 0.0,
    height: 90.0,
  }
}

test "a train's line has a corner at each station, and is level while it stands" {
  train = samples.with_trains("train A; 23:59 Dale; 00:01 00:02 Birch; 00:03 Ash").trains[0]
  expect points_text(frame_from(0, 600).path(train, -60)) == "-60,90 0,60 60,30 120,30 180,0"
}

test "what runs across the edge of a whole day is shown at both edges" {
  whole_day = frame_from(0, day)
  expect whole_day.showings(day - 60, 120) == [-60, day - 60]
  expect whole_day.showings(60, 120) == [60]
  expect whole_day.showings(60, 2 * day) == [60 - 2 * day, 60 - day, 60]
}

test "only what touches the plot is shown" {
  round_midnight = frame_from(day - 600, 1200)
  expect round_midnight.showings(60, 10) == [660]
  expect round_midnight.showings(601, 10).is_empty()
  expect round_midnight.showings(day - 700, 99).is_empty()
}

test "the names of stations that are close together don't overlap" {
  stations = samples.with_trains("station 90.001 Elm; station 90.002 Fir").stations
  frame = Frame(stations, Span { start: 0, length: 600 }, none)
  heights = frame.rows.map(row => row.name_y)
  expect heights[0] == frame.top and heights[5] == frame.bottom()
  for at in 1..heights.size { expect heights[at] - heights[at - 1] >= row_height }
}

test "a name counts as moved only if the SVG would show it" {
  expect Row { line_y: 100.0, name_y: 100.01 }.is_moved()
  expect not Row { line_y: 100.0, name_y: 100.001 }.is_moved()
}
