// Draws the paper that the trains go on: times across the page, and stations down it.
import markup
import ./areas { Area }
import ./clock { hour, minute }
import ./frame { Frame, Row, km_width, px, row_height, text_width }
import ./timetable { Station, kilometres_text }

// Each divides those after it, so that every time that's written has a line.
const steps = [minute, 5 * minute, 10 * minute, 30 * minute, hour, 2 * hour]

// On a wide chart the stations are named again this often, in pixels, for a reader who has
// scrolled.
const names_every = 1400.0

pub fn draw(frame: Frame) -> Html { "<g id='grid'>\n{times(frame)}{stations(frame)}</g>\n" }

fn step_of_at_least(frame: Frame, pixels: F64) -> Int {
  steps.first_where(step => frame.pixels_for(step) >= pixels)
    else panic("two hours are 120 pixels at the smallest scale")
}

fn times(frame: Frame) -> List<Html> {
  line_step = step_of_at_least(frame, 14.0)
  text_step = step_of_at_least(frame, 60.0)
  first = (-frame.shown.start).floor_mod(line_step)
  var parts = List<Html>()
  for seconds in first..=frame.shown.length by line_step {
    time = clock.after(frame.shown.start, seconds)
    x = px(frame.x(seconds))
    weight = if time == 0 {
      "midnight"
    } else if time % hour == 0 {
      "hour"
    } else if time % text_step == 0 {
      "major"
    } else {
      "minor"
    }

    parts.push(
      "<line class='{weight}' x1='{x}' y1='{px(frame.top)}' x2='{x}' y2='{px(frame.bottom())}'/>\n"
    )
    if time % text_step != 0 { continue }
    style = if time % hour == 0 { "time strong" } else { "time" }
    for y in [frame.top - 16.0, frame.bottom() + 25.0] {
      parts.push("<text class='{style}' x='{x}' y='{px(y)}'>{clock.minute_text(time)}</text>\n")
    }
  }

  parts
}

fn stations(frame: Frame) -> List<Html> {
  var parts: List<Html> = [
    "<text class='km end' x='{px(frame.left - frame.gutter - 12.0)}' y='{px(frame.top - 16.0)}'>km</text>\n",
  ]
  for at, station in frame.stations { parts += station_row(frame, station, frame.rows[at]) }
  parts
}

fn station_row(frame: Frame, station: Station, row: Row) -> List<Html> {
  (y, name_y) = (px(row.line_y), row.name_y)
  baseline = px(name_y + 4.5)
  style = if station.passing_tracks > 0 { "passing" } else { "plain" }
  name_style = if station.passing_tracks > 0 { "station strong" } else { "station" }
  tracks = if station.passing_tracks > 0 { " +{station.passing_tracks}" } else { "" }
  left = px(frame.left)
  right = px(frame.right())
  var parts: List<Html> = [
    "<line class='{style}' x1='{left}' y1='{y}' x2='{right}' y2='{y}'/>\n",
    "<text class='{name_style} end' x='{px(frame.left - frame.gutter - km_width)}' y='{baseline}'>{station.name}</text>\n",
    "<text class='km end' x='{px(frame.left - frame.gutter)}' y='{baseline}'>{kilometres_text(station.metres)}</text>\n",
    "<text class='{name_style}' x='{px(frame.right() + frame.gutter)}' y='{baseline}'>{station.name}<tspan class='km'>{tracks}</tspan></text>\n",
  ]

  for x in repeats(frame) {
    parts.push("<text class='km' x='{px(x)}' y='{px(name_y - 4.0)}'>{station.name}</text>\n")
  }

  if not row.is_moved() { return parts }
  length = frame.gutter - 2.0
  parts.push(join(frame.left, y, frame.left - length, name_y))
  parts.push(join(frame.right(), y, frame.right() + length, name_y))
  for x in repeats(frame) { parts.push(join(x - frame.gutter, y, x - 2.0, name_y - 4.0)) }
  parts
}

// Draws a stroke from a station's line to its name.
fn join(line_x: F64, line_y: Str, name_x: F64, name_y: F64) -> Html {
  "<line class='join' x1='{px(line_x)}' y1='{line_y}' x2='{px(name_x)}' y2='{px(name_y)}' stroke='#737c88' stroke-width='0.7'/>\n"
}

// Returns the top and bottom of each bunch of such strokes.
fn joined_heights(frame: Frame) -> List<(F64, F64)> {
  var bunches = List<(F64, F64)>()
  for row in frame.rows {
    if not row.is_moved() { continue }
    (top, bottom) = (min(row.line_y, row.name_y), max(row.line_y, row.name_y))
    if edit bunches.last() is some(bunch) and top <= bunch.1 {
      bunch.1 = bottom
    } else {
      bunches.push((top, bottom))
    }
  }

  bunches
}

// Returns the left end of each column of names on the plot.
fn repeats(frame: Frame) -> List<F64> {
  var columns = List<F64>(), x = frame.left + names_every
  while x < frame.right() - names_every / 2.0 {
    columns.push(x)
    x += names_every
  }

  columns
}

// Returns what the stations take up beside the plot.
pub fn in_margins(frame: Frame) -> List<Area> {
  var taken = List<Area>()
  for row in frame.rows {
    (top, bottom) = (row.name_y - row_height / 2.0, row.name_y + row_height / 2.0)
    taken.push(Area { left: 0.0, top, right: frame.left - frame.gutter, bottom })
    taken.push(Area { left: frame.right() + frame.gutter, top, right: frame.outer_right(), bottom })
  }

  for (top, bottom) in joined_heights(frame) {
    taken.push(Area { left: frame.left - frame.gutter, top, right: frame.left, bottom })
    taken.push(Area { left: frame.right(), top, right: frame.right() + frame.gutter, bottom })
  }

  taken
}

// Returns what the stations take up where they're named again.
pub fn on_plot(frame: Frame) -> List<Area> {
  var taken = List<Area>()
  for at, row in frame.rows {
    width = text_width(frame.stations[at].name, 11.0)
    for x in repeats(frame) {
      taken.push(Area {
        left: x,
        top: row.name_y - row_height,
        right: x + width,
        bottom: row.name_y,
      })
    }
  }

  for (top, bottom) in joined_heights(frame) {
    for x in repeats(frame) {
      taken.push(Area { left: x - frame.gutter, top: top - 4.0, right: x, bottom })
    }
  }

  taken
}
