import ./findings
import ./samples

// One pixel is a second across and a kilometre down, from 06:00 at Ash.
fn bands_among(trains: Str) -> List<Band> {
  timetable = samples.with_trains(trains)
  plot = Frame(timetable.stations, Span { start: 6 * clock.hour, length: clock.hour }, 60)
  room = findings.about(timetable).room else panic("the test has an extra")
  in_frame(room, Frame { ..plot, left: 0.0, top: 0.0, height: 90.0 })
}

test "a band runs from the first departure to the last, along the whole run" {
  bands = bands_among("""
    train A; 06:00 Birch; 06:10 Ash
    train B; 06:10 Birch; 06:20 Ash
    extra X; 11:59 12:00 Birch; 12:10 Ash
    """)
  band = bands.first_where(each => each.words == "06:03:00 to 06:07:00") else panic("there's room")
  expect points_text(band.first) == "120,30 180,30 780,0"
  expect points_text(band.last) == "360,30 420,30 1020,0"
  expect points_text([band.opens, band.closes]) == "180,30 420,30"
}

test "a window that closes before the plot begins is shaded where the extra is still running" {
  bands = bands_among("train A; 06:00 Ash; 06:30 Dale; extra X; 12:00 Ash; 12:30 Dale")
  expect bands[0].closes.x == -180.0 and bands[0].middle is none
  expect bands[0].last.last() == Point { x: 1620.0, y: 90.0 }
}
