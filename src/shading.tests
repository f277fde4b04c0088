import ./findings
import ./samples

// One pixel is a second across and a kilometre down, from 06:00 at Ash.
fn bands_among(trains: Str) -> List<Band> {
  timetable = samples.with_trains(trains)
  plot = Frame(timetable.stations, Span { start: 6 * clock.hour, length: clock.hour }, 60)
  room = findings.about(timetable).room else panic("the test has an extra")
  in_frame(room, Frame { ..plot, left: 0.0, top: 0.0, height: 90.0 })
}

fn band_for(words: Str, bands: [Band]) -> Band {
  bands.first_where(band => report.window_text(band.window) == words) else panic("there's room")
}

fn edges_of(band: Band) -> List<Text> {
  band.strips.flat_map(strip => [points_text(strip.first), points_text(strip.last)])
}

test "a band runs from the first departure to the last, along the whole run" {
  bands = bands_among("""
    train A; 06:00 Birch; 06:10 Ash
    train B; 06:10 Birch; 06:20 Ash
    extra X; 11:59 12:00 Birch; 12:10 Ash
    """)
  band = band_for("06:03:00 to 06:07:00", bands)
  expect edges_of(band) == ["120,30 180,30 780,0", "360,30 420,30 1020,0"]
  expect points_text([band.opens, band.closes]) == "180,30 420,30"
}

test "a window that closes before the plot begins is shaded where the extra is still running" {
  bands = bands_among("train A; 06:00 Ash; 06:30 Dale; extra X; 12:00 Ash; 12:30 Dale")
  expect bands[0].closes.x == -180.0 and bands[0].middle is none
  expect bands[0].strips[0].last.last() == Point { x: 1620.0, y: 90.0 }
}

test "a band narrows to a line where all its departures wait for the same train" {
  bands = bands_among(
    "train A; 06:10 Ash; 06:30 Cedar; extra X; wait 10m; 06:00 Ash; 06:15 06:16 Birch; 06:31 Cedar"
  )
  expect edges_of(band_for("05:57:00 to 06:02:00  least wait 5m at 06:02:00", bands))
    == ["-180,0 720,30 1380,30 2280,60", "120,0 1020,30 1380,30 2280,60"]
  expect bands.last()?.window.has_to_wait() == true
}

// X leaves Birch before A or after it. Either way it's held at Elm, to keep behind the slow C.
test "a band parts where some of its departures go before a train, and the rest after it" {
  bands = bands_among("""
    station 120 Elm passing 1; station 150 Fir
    train A; 06:20 Birch; 06:30 Cedar; train C; 06:50 Elm; 07:40 Fir
    extra X; wait 1h; 06:00 Ash; 06:09 06:10 Birch; 06:30 Dale; 06:40 06:41 Elm; 06:51 Fir
    """)
  band = band_for("06:06:01 to 06:51:59  least wait 1s at 06:51:59", bands)
  expect band.strips.map(strip => points_text([strip.first[2], strip.last[2]]))
    == ["961,18 1020,18", "1380,18 3719,18"]
}
