// Puts the windows, the trains and the conflicts on the grid, each with its label or its number.
import markup
import ./areas { Area }
import ./circles { Circle }
import ./findings { Findings }
import ./fonts { Font }
import ./frame { Frame, Point, points_text, px }
import ./grid
import ./labels { Layout }
import ./names
import ./numbering
import ./report
import ./shading { Band }
import ./timetable { Train }

pub type Plot {
  frame: Frame,
  bands: List<Band>,
  extra_lines: List<TrainLine>,
  train_lines: List<TrainLine>,
  pub readonly circled: List<Circle>,
  number_places: List<Area?>,  // One for each circle.
}

// A train's line on one day.
data TrainLine { number: Text, colour: Text, points: List<Point> }

// A train's number is drawn in the plain font, but measured in the small one. The estimate is
// generous enough that digits still fit, and a wider one would move numbers to other places.
const train_number_font = Font.small

// `colours` has one for each class of train.
pub fn Plot.new(
  frame: Frame,
  trains: [Train],
  colours: Map<Text, Text>,
  findings: Findings,
) -> Plot {
  circled = circles.in_frame(findings.marks, frame)
  number_places = numbering.places(circled, frame)
  Plot {
    frame,
    bands: findings.room.map(room => shading.in_frame(room, frame)) else [],
    extra_lines: findings.room?.next_fit.map(extra => lines_of(extra, shading.colour, frame))
      else [],
    train_lines: trains.flat_map(train => lines_of(train, colours[train.class], frame)),
    circled,
    number_places,
  }
}

fn lines_of(train: Train, colour: Str, frame: Frame) -> List<TrainLine> {
  span = train.span()
  frame.showings(span.start, span.length - 1)
    .map(start => TrainLine { number: train.number, colour, points: frame.path(train, start) })
}

// Each group is drawn over those before it. The pieces aren't joined, which would copy what may be
// a very large chart.
pub fn Plot.draw(self) -> List<Html> {
  var parts = group("windows", @bands.map(band => band.draw()), is_clipped: true)
  parts.push(grid.draw(@frame))
  parts += group("extra", @extra_lines.map(line => line.draw("train extra")), is_clipped: true)
  parts += group("trains", @train_lines.map(line => line.draw("train")), is_clipped: true)
  parts += group("labels", @draw_labels())
  parts += group("conflicts", @draw_circles())
  parts
}

// The page defines the clip path.
fn group(id: Str, take parts: List<Html>, is_clipped: Bool = false) -> List<Html> {
  start: Html = if is_clipped {
    "<g id=\"{id}\" clip-path=\"url(#plot)\">\n"
  } else {
    "<g id=\"{id}\">\n"
  }

  parts.insert(0, start)
  parts.push("</g>\n")
  parts
}

fn Plot.draw_circles(self) -> List<Html> {
  List.filled_by(@circled.size, at => @circled[at].draw(@number_places[at]))
}

fn TrainLine.draw(self, class: Str) -> Html {
  "<polyline class='{class}' stroke='{@colour}' points='{points_text(@points)}'><title>{@number}</title></polyline>\n"
}

// Trains choose their places first, since their numbers matter most.
fn Plot.draw_labels(self) -> List<Html> {
  lines = @train_lines + @extra_lines
  var layout = @layout_around(lines), parts = List<Html>()
  for line in lines {
    label = layout.place(line.points, train_number_font.width_of(line.number)) else continue
    parts.push(label.draw(line.number, line.colour, "number"))
  }

  for band in @bands {
    middle = band.middle else continue
    words = report.departures_text(band.window.departures)
    label = layout.place(middle, Font.small.width_of(words), inside: @frame.plot()) else continue
    parts.push(label.draw(words, band.label_colour(), band.class("times")))
  }

  parts
}

// Returns a layout that keeps labels off these lines, and off the rest of the plot's ink.
fn Plot.layout_around(self, lines: [TrainLine]) -> Layout {
  var layout = Layout(@frame.left, @frame.right())
  for line in lines { layout.avoid_line(line.points) }
  for band in @bands { layout.avoid_line([band.opens, band.closes]) }
  for circle in @circled { layout.avoid_area(circle.square(circles.label_reach)) }
  for area in @number_places.filter_map(place => place) { layout.avoid_area(area) }
  for area in names.on_plot(@frame) { layout.avoid_area(area) }
  for area in names.in_margins(@frame) { layout.avoid_margin(area) }
  layout
}
