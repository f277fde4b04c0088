// Finds a clear place for each label along the slope of its line.
import markup
import ./areas { Area, Areas, Cell, whole }
import ./frame { Point, px }

// The middle of the line that the text sits on, which is turned `degrees` clockwise. The text is
// moved `nudge` to the right of there, to keep it off a margin.
pub data Label { at: Point, degrees: F64, nudge: F64 = 0.0 }

// A straight piece of a line, from left to right.
data Segment { from: Point, to: Point }

// Every train keeps its number, so nothing here is forbidden, and each place has a cost. `lines`
// counts the lines through each cell, and `covered` has the cells that hold other ink.
pub type Layout {
  left: F64,
  right: F64,
  margins: List<Area> = [],
  lines: Map<Cell, Int> = Map(),
  covered: Areas = Areas(cell_size),
}

// A slanted label is tried at points along it, and coarse cells let it notice what's near them. The
// costs below are for cells of this size, so any other would move labels. A circle's number is
// upright, and either fits or doesn't, so numbering.stet works to the pixel.
const cell_size = 6.0

// How far a label's ink goes beyond the ends of its letters, and above its line.
const outline = 1.5
const tallest = 16.0

// From its line up to its letters' baseline.
const rise = 4.0

// Where a label may go on a segment, with the best first.
const shares = [0.5, 0.3, 0.7]

// What a place costs, compared with 1 for each cell in which a line crosses the label.
const cost_of_covering = 20
const cost_of_overhanging = 200
const cost_of_level = 100_000

// Labels are kept between `left` and `right`.
pub fn Layout.new(left: F64, right: F64) -> Layout { Layout { left, right } }

pub fn Layout.avoid_line(edit self, points: [Point]) {
  for segment in @visible_segments(points) {
    steps = whole(segment.length() / cell_size) + 1
    for step in 0..steps {
      @lines.increment(@cell_of(segment.point_at(F64(step) / F64(steps))))
    }
  }
}

pub fn Layout.avoid_area(edit self, area: Area) { @covered.add(area) }

// A label that would lie on this area beside the plot is nudged in, if the plot is wide enough.
pub fn Layout.avoid_margin(edit self, area: Area) {
  @avoid_area(area)
  @margins.push(area)
}

// Returns the clearest place for text of this width, which later labels then avoid. There's always
// one, however crowded the chart is, unless the line is off the plot or no place is all `inside`.
pub fn Layout.place(edit self, points: [Point], width: F64, inside: Area? = none) -> Label? {
  var choices = List<(Int, Label)>()
  for segment in @visible_segments(points) {
    for share in shares {
      label = Label { at: segment.point_at(share), degrees: segment.degrees() }
      if inside is some(bounds) and not bounds.holds(label.area(width)) { continue }
      overhangs = segment.length() * min(share, 1.0 - share) < width / 2.0
      cost = @crowding(label, width)
        + (if overhangs { cost_of_overhanging } else { 0 })
        + (if segment.from.y == segment.to.y { cost_of_level } else { 0 })
      choices.push((cost, label))
    }
  }

  (_, clearest) = try choices.min_by(choice => choice.0)
  best = Label { ..clearest, nudge: @nudge_for(clearest.area(width)) }
  for height in [2.0, 6.0, 10.0, 14.0] {
    for cell in @cells_along(best, width + 8.0, height) { @covered.add_cell(cell) }
  }

  best
}

fn Layout.nudge_for(self, area: Area) -> F64 {
  fits = area.right - area.left <= @right - @left
  if not (fits and @margins.any(margin => margin.meets(area))) { return 0.0 }
  if area.left < @left { @left - area.left } else { @right - area.right }
}

fn Layout.crowding(self, label: Label, width: F64) -> Int {
  cells = @cells_along(label, width, 9.0)
  cells.sum(cell => @lines.get(cell) else 0) + cost_of_covering * @covered.count_taken(cells)
}

// Returns the cells under a label, at this height above its line.
fn Layout.cells_along(self, label: Label, width: F64, height: F64) -> List<Cell> {
  across = label.degrees.to_radians().cos()
  down = label.degrees.to_radians().sin()
  steps = whole(width / 4.0) + 1
  List.filled_by(steps + 1, step => {
    along = width * (F64(step) / F64(steps) - 0.5)
    @cell_of(Point {
      x: label.at.x + label.nudge + along * across + height * down,
      y: label.at.y + along * down - height * across,
    })
  })
}

fn Layout.cell_of(self, point: Point) -> Cell { @covered.cell_at(point.x, point.y) }

pub fn Label.draw(self, words: Str, colour: Str, class: Str) -> Html {
  transform = "translate({px(@at.x)} {px(@at.y)}) rotate({px(@degrees)})"

  // The nudge is across the page, and the text's own axes are turned. With no nudge, x is left out.
  x: Text? = if @nudge == 0.0 { none } else { px(@nudge * @degrees.to_radians().cos()) }
  y = px(-rise - @nudge * @degrees.to_radians().sin())
  "<g transform='{transform}'><text class='{class}' fill='{colour}' x='{x}' y='{y}'>{words}</text></g>\n"
}

// Returns the least area that holds text of this width, with its outline.
fn Label.area(self, width: F64) -> Area {
  (across, down) = (@degrees.to_radians().cos(), @degrees.to_radians().sin())
  (along, up) = (width / 2.0 + outline, tallest / 2.0)
  (x, y) = (@at.x + @nudge + up * down, @at.y - up * across)
  half_width = along * across + up * down.abs()
  half_height = along * down.abs() + up * across
  Area {
    left: x - half_width,
    top: y - half_height,
    right: x + half_width,
    bottom: y + half_height,
  }
}

fn Layout.visible_segments(self, points: [Point]) -> List<Segment> {
  var segments = List<Segment>()
  for at in 1..points.size {
    segment = Segment { from: points[at - 1], to: points[at] }
    left = max(segment.from.x, @left)
    right = min(segment.to.x, @right)
    if left < right {
      segments.push(Segment { from: segment.at_x(left), to: segment.at_x(right) })
    }
  }

  segments
}

fn Segment.point_at(self, share: F64) -> Point {
  Point { x: @from.x + share * (@to.x - @from.x), y: @from.y + share * (@to.y - @from.y) }
}

fn Segment.at_x(self, x: F64) -> Point { @point_at((x - @from.x) / (@to.x - @from.x)) }

fn Segment.length(self) -> F64 { (@to.x - @from.x).hypot(@to.y - @from.y) }

fn Segment.degrees(self) -> F64 { (@to.y - @from.y).atan2(@to.x - @from.x).to_degrees() }
