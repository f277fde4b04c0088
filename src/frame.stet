// Where times and distances fall on the page. Here a time is a count of seconds from the plot's
// left edge, so it doesn't go round at midnight, and may be off either side.
import ./areas { Area }
import ./clock { Time, day, minute }
import ./fonts { Font }
import ./spans { Span }
import ./timetable { Station, Train }

// Pixels for each minute.
pub type Scale = Int where 1 <= it <= 120

pub data Point { x: F64, y: F64 }

// The height of a station's line, and that of its name, which differs if it had to be moved.
pub data Row { line_y: F64, name_y: F64 }

pub data Frame {
  shown: Span,
  stations: List<Station>,
  rows: List<Row>,  // One for each station.
  left: F64,
  top: F64,
  width: F64,
  height: F64,
  right_margin: F64,
  gutter: F64,  // The space between the plot and the words in its margins.
}

// The least distance between the names of two stations.
pub const row_height = 16.0

// The room for a station's distance, between its name and the left gutter.
pub const km_width = 52.0

const least_width = 1200.0
const least_default_scale = 8.0
const header_height = 132.0
const beyond_names = 18.0  // From the longest name to the page's left edge.
const least_gutter = 14.0
const widest_gutter = 74.0

pub fn Frame.new(stations: [Station], shown: Span, scale: Scale?) -> Frame {
  minutes = F64(shown.length) / F64(minute)
  (top, height) = (header_height, max(620.0, 44.0 * F64(stations.size)))
  line_ys = stations.map(station => top + height_above(height, station.metres, stations))
  rows = rows_for(line_ys, top + height)
  gutter = gutter_for(rows)
  margin = least_margin(stations) + gutter - least_gutter
  Frame {
    shown,
    stations,
    rows,
    left: margin,
    top,
    width: if scale is some(pixels) {
      minutes * F64(pixels)
    } else {
      max(minutes * least_default_scale, least_width)
    },
    height,
    right_margin: margin,  // The same names are written on both sides.
    gutter,
  }
}

// Returns how much of the plot's height is above this distance.
fn height_above(height: F64, metres: Int, stations: [Station]) -> F64 {
  first = stations[0].metres
  last = stations[stations.size - 1].metres
  height * F64(metres - first) / F64(last - first)
}

// Names that would overlap are moved down, and then back up if that takes them below `bottom`.
fn rows_for(line_ys: [F64], bottom: F64) -> List<Row> {
  var rows = line_ys.map(y => Row { line_y: y, name_y: y })
  for at in 1..rows.size {
    rows[at].name_y = max(rows[at].name_y, rows[at - 1].name_y + row_height)
  }

  var lowest = bottom
  for at in reverse 0..rows.size {
    rows[at].name_y = min(rows[at].name_y, lowest)
    lowest = rows[at].name_y - row_height
  }

  rows
}

// This compares the heights as they're written, since a move that's too small to show in the SVG,
// such as a float's rounding, needs no stroke.
pub fn Row.is_moved(self) -> Bool { px(@name_y) != px(@line_y) }

// The strokes that join names to their lines need room, or they'd be too steep to follow.
fn gutter_for(rows: [Row]) -> F64 {
  furthest = rows.map(row => (row.name_y - row.line_y).abs()).max() else 0.0
  min(least_gutter + (furthest / 2.0).floor(), widest_gutter)
}

// Returns the width of a margin that has the least gutter.
fn least_margin(stations: [Station]) -> F64 {
  longest_name = stations.map(station => Font.station.width_of(station.name)).max() else 0.0
  (longest_name + (beyond_names + km_width + least_gutter)).ceil()
}

pub fn Frame.right(self) -> F64 { @left + @width }

pub fn Frame.outer_right(self) -> F64 { @right() + @right_margin }

pub fn Frame.bottom(self) -> F64 { @top + @height }

pub fn Frame.plot(self) -> Area {
  Area { left: @left, top: @top, right: @right(), bottom: @bottom() }
}

pub fn Frame.pixels_for(self, seconds: Int) -> F64 { @width * F64(seconds) / F64(@shown.length) }

pub fn Frame.x(self, seconds: Int) -> F64 { @left + @pixels_for(seconds) }

pub fn Frame.y(self, metres: Int) -> F64 { @top + height_above(@height, metres, @stations) }

// Whether the clock shows `time`, this many seconds from the left edge.
pub spec fn Frame.is_at(self, seconds: Int, time: Time) -> Bool {
  (@shown.start + seconds).floor_mod(day) == time
}

// Something starts at `time` every day and lasts `length`. Returns each start that leaves part of
// it on the plot, so a train that's running at the left edge comes in from the day before.
pub fn Frame.showings(self, time: Time, length: Int) -> List<Int> {
  claim every start in result { -length <= start <= @shown.length and @is_at(start, time) }
  claim if @shown.length <= day {
    every start in -length..=@shown.length {
      if @is_at(start, time) { result.has(start) }
    }
  }

  var starts = List<Int>(), start = clock.elapsed(@shown.start, time) + day
  while start + length >= 0 {
    invariant every shown in starts { -length <= shown <= @shown.length and @is_at(shown, time) }
    invariant if @shown.length <= day {
      every later in start + 1..=@shown.length {
        if @is_at(later, time) { starts.has(later) }
      }
    }

    if start <= @shown.length { starts.push(start) }
    start -= day
  }

  starts.reversed()
}

// Returns the corners of the train's line, if it arrives at its first station at `start`.
pub fn Frame.path(self, train: Train, start: Int) -> List<Point> {
  var points = List<Point>(), seconds = start, time = train.calls[0].arrives
  for call in train.calls {
    y = @y(@stations[call.station].metres)
    seconds += clock.elapsed(time, call.arrives)
    points.push(Point { x: @x(seconds), y })
    if call.leaves != call.arrives {
      seconds += clock.elapsed(call.arrives, call.leaves)
      points.push(Point { x: @x(seconds), y })
    }

    time = call.leaves
  }

  points
}

// Writes a coordinate, to a hundredth of a pixel.
pub fn px(value: F64) -> Text { value.to_fixed(2).without_trailing_zeros() }

pub fn points_text(points: [Point]) -> Text {
  points.map(point => "{px(point.x)},{px(point.y)}").join(" ")
}
