// Shades each window as the band that the extra train sweeps out, from its first departure to its
// last.
import markup
import ./clock
import ./findings { Room }
import ./frame { Frame, Point, points_text, px }
import ./report
import ./spans { Span }
import ./windows { Runs, Window }

// One day's showing of a window. `middle` is the extra's line halfway through the departures that
// are on the plot, if any are.
pub data Band {
  window: Window,
  strips: List<Strip>,
  middle: List<Point>?,
  opens: Point,
  closes: Point,
}

// Runs that lie side by side. The edges are the extra's lines at the first and last departure.
pub data Strip { first: List<Point>, last: List<Point> }

pub const colour = "#178a4a"
const waiting_colour = "#7d6400"

// The bands that wait come last, so that one that narrows to a line isn't covered by its neighbour.
pub fn in_frame(room: Room, frame: Frame) -> List<Band> {
  room.windows
    .sorted_by(window => window.has_to_wait())
    .flat_map(window => bands_of(window, room.runs, frame))
}

fn bands_of(window: Window, runs: Runs, frame: Frame) -> List<Band> {
  Span { start, length } = window.departures
  origin = runs.extra.calls[0]
  y = frame.y(frame.stations[origin.station].metres)

  // The extra's line begins when it comes into its first station, which may be before it departs.
  lead = origin.standing_time()
  last_run_length = runs.from(window.departures.last()).span().length - 1
  parts = side_by_side(window, runs)
  var bands = List<Band>()
  for first in frame.showings(clock.after(start, -lead), length - 1 + last_run_length) {
    last = first + length - 1
    (shown_from, shown_to) = (max(first, 0), min(last, frame.shown.length))
    bands.push(Band {
      window,
      strips: parts.map(((from, to)) => Strip {
        first: line_from(first + from, runs, frame),
        last: line_from(first + to, runs, frame),
      }),
      middle: if shown_from <= shown_to {
        line_from((shown_from + shown_to) / 2, runs, frame)
      } else {
        none
      },
      opens: Point { x: frame.x(first + lead), y },
      closes: Point { x: frame.x(last + lead), y },
    })
  }

  bands
}

// Returns the line of the run that comes into its first station this long after the left edge.
fn line_from(seconds: Int, runs: Runs, frame: Frame) -> List<Point> {
  departure = clock.after(frame.shown.start, seconds + runs.extra.calls[0].standing_time())
  frame.path(runs.from(departure), seconds)
}

// Splits a window wherever a departure has waited longer than the one before it, by any station.
// Their runs part there, to go each side of a train. Returns the first and last second of each
// part, counting from the start of the window.
fn side_by_side(window: Window, runs: Runs) -> List<(Int, Int)> {
  Span { start, length } = window.departures
  if not window.has_to_wait() { return [(0, length - 1)] }
  var parts = List<(Int, Int)>(), from = 0, before = runs.plan.waited(start)
  for seconds in 1..length {
    waited = runs.plan.waited(clock.after(start, seconds))
    if any at, so_far in waited { so_far > before[at] } {
      parts.push((from, seconds - 1))
      from = seconds
    }

    before = waited
  }

  parts + [(from, length - 1)]
}

pub fn Band.label_colour(self) -> Str {
  if @window.has_to_wait() { waiting_colour } else { colour }
}

// Returns the classes for one of the band's shapes.
pub fn Band.class(self, shape: Str) -> Text {
  if @window.has_to_wait() { "{shape} waiting" } else { shape }
}

// A strip's hairline keeps it visible where it's a single second wide. The bar marks the
// departures.
pub fn Band.draw(self) -> Html {
  polygons = @strips.map(strip => strip.draw(@class("window")))
  """
    <g><title>{report.window_text(@window)}</title>
    {polygons}<rect class="{@class("departures")}" x="{px(@opens.x)}" y="{px(@opens.y - 4.0)}" width="{px(@closes.x - @opens.x)}" height="8"/></g>

    """
}

fn Strip.draw(self, class: Str) -> Html {
  "<polygon class=\"{class}\" points=\"{points_text(@first + @last.reversed())}\"/>\n"
}
