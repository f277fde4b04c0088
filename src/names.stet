// Writes the stations' names beside the plot, and on it if it's wide, and joins those that have
// been moved to their lines. The drawing and the room that it takes are both measured from the
// columns.
import markup
import ./areas { Area }
import ./fonts { Font }
import ./frame { Frame, Row, km_width, px, row_height }
import ./timetable { Station, kilometres_text }

// `rise` is how far above its row a name's stroke ends. On the plot that's the foot of the words,
// which stand clear above the station's line.
table Side | rise: F64 {
  left     | 0.0
  right    | 0.0
  on_plot  | 4.0
}

// The words start at `words_x`, or on the left they end there. The strokes leave the stations'
// lines at `line_x`, and cross the gutter between the two.
data Column { side: Side, line_x: F64, words_x: F64 }

// On a wide chart the stations are named again this often, in pixels, for a reader who has
// scrolled.
const names_every = 1400.0

// From the middle of a name in a margin down to its baseline.
const to_baseline = 4.5

// A stroke stops this far short of the words.
const stroke_gap = 2.0

fn margin_columns(frame: Frame) -> List<Column> {
  [
    Column { side: :left, line_x: frame.left, words_x: frame.left - frame.gutter },
    Column { side: :right, line_x: frame.right(), words_x: frame.right() + frame.gutter },
  ]
}

fn plot_columns(frame: Frame) -> List<Column> {
  var columns = List<Column>(), x = frame.left + names_every
  while x < frame.right() - names_every / 2.0 {
    columns.push(Column { side: :on_plot, line_x: x - frame.gutter, words_x: x })
    x += names_every
  }

  columns
}

pub fn draw(station: Station, row: Row, frame: Frame) -> List<Html> {
  columns = margin_columns(frame) + plot_columns(frame)
  words = columns.map(column => column.draw_words(station, row))
  if row.is_moved() { words + columns.map(column => column.draw_stroke(row)) } else { words }
}

// Returns what the names and their strokes take up beside the plot.
pub fn in_margins(frame: Frame) -> List<Area> { taken_by(margin_columns(frame), frame) }

// Returns what they take up where the stations are named again.
pub fn on_plot(frame: Frame) -> List<Area> { taken_by(plot_columns(frame), frame) }

fn taken_by(columns: [Column], frame: Frame) -> List<Area> {
  bunches = stroke_bunches(frame.rows)
  var taken = List<Area>()
  for column in columns {
    for at, row in frame.rows {
      taken.push(column.words_area(frame.stations[at], row, frame))
    }

    for (top, bottom) in bunches { taken.push(column.strokes_area(top, bottom)) }
  }

  taken
}

fn Column.draw_words(self, station: Station, row: Row) -> Html {
  (x, y) = (px(@words_x), px(row.name_y + to_baseline))
  style = if station.passing_tracks > 0 { "station strong" } else { "station" }
  tracks = if station.passing_tracks > 0 { " +{station.passing_tracks}" } else { "" }
  match @side {
    :left => """
      <text class='{style} end' x='{px(@words_x - km_width)}' y='{y}'>{station.name}</text>
      <text class='km end' x='{x}' y='{y}'>{kilometres_text(station.metres)}</text>

      """
    :right => "<text class='{style}' x='{x}' y='{y}'>{station.name}<tspan class='km'>{tracks}</tspan></text>\n"
    :on_plot => "<text class='km' x='{x}' y='{px(row.name_y - @side.rise)}'>{station.name}</text>\n"
  }
}

// In a margin, the words take their row as far as the margin's outer edge.
fn Column.words_area(self, station: Station, row: Row, frame: Frame) -> Area {
  (top, bottom) = (row.name_y - row_height / 2.0, row.name_y + row_height / 2.0)
  match @side {
    :left => Area { left: 0.0, top, right: @words_x, bottom }
    :right => Area { left: @words_x, top, right: frame.outer_right(), bottom }
    :on_plot => Area {
      left: @words_x,
      top: row.name_y - row_height,
      right: @words_x + Font.small.width_of(station.name),
      bottom: row.name_y,
    }
  }
}

fn Column.draw_stroke(self, row: Row) -> Html {
  x = if @line_x < @words_x { @words_x - stroke_gap } else { @words_x + stroke_gap }
  y = row.name_y - @side.rise
  "<line class='join' x1='{px(@line_x)}' y1='{px(row.line_y)}' x2='{px(x)}' y2='{px(y)}' stroke='#737c88' stroke-width='0.7'/>\n"
}

fn Column.strokes_area(self, top: F64, bottom: F64) -> Area {
  Area {
    left: min(@line_x, @words_x),
    top: top - @side.rise,
    right: max(@line_x, @words_x),
    bottom,
  }
}

// Returns the top and bottom of each bunch of strokes that overlap in height.
fn stroke_bunches(rows: [Row]) -> List<(F64, F64)> {
  var bunches = List<(F64, F64)>()
  for row in rows {
    if not row.is_moved() { continue }
    (top, bottom) = (min(row.line_y, row.name_y), max(row.line_y, row.name_y))
    if edit bunches.last() is some(bunch) and top <= bunch.1 {
      bunch.1 = bottom
    } else {
      bunches.push((top, bottom))
    }
  }

  bunches
}
