// Shades each window as the band that the extra train sweeps out, from its first departure to its
// last.
import markup
import ./clock
import ./findings { Room }
import ./frame { Frame, Point, points_text, px }
import ./report
import ./spans { Span }

// One day's showing of a window. The edges are the extra's lines at its first and last departure.
// `middle` is its line halfway through the departures that are on the plot, if any are.
pub data Band {
  words: Text,
  first: List<Point>,
  last: List<Point>,
  middle: List<Point>?,
  opens: Point,
  closes: Point,
}

pub const colour = "#178a4a"

pub fn in_frame(room: Room, frame: Frame) -> List<Band> {
  extra = room.runs.extra
  origin = extra.calls[0]
  y = frame.y(frame.stations[origin.station].metres)

  // The extra's line begins when it comes into its first station, which may be before it departs.
  lead = clock.elapsed(origin.arrives, origin.leaves)
  run_length = extra.span().length - 1
  var bands = List<Band>()
  for window in room.windows {
    if window.has_to_wait() { continue }
    Span { start, length } = window.departures
    for first in frame.showings(clock.after(start, -lead), length - 1 + run_length) {
      last = first + length - 1
      (shown_from, shown_to) = (max(first, 0), min(last, frame.shown.length))
      bands.push(Band {
        words: report.window_text(window),
        first: frame.path(extra, first),
        last: frame.path(extra, last),
        middle: if shown_from <= shown_to {
          frame.path(extra, (shown_from + shown_to) / 2)
        } else {
          none
        },
        opens: Point { x: frame.x(first + lead), y },
        closes: Point { x: frame.x(last + lead), y },
      })
    }
  }

  bands
}

// The band's hairline keeps a window of a single second visible. The bar marks the departures.
pub fn Band.draw(self) -> Html {
  """
    <g><title>{@words}</title>
    <polygon class="window" points="{points_text(@first + @last.reversed())}"/>
    <rect class="departures" x="{px(@opens.x)}" y="{px(@opens.y - 4.0)}" width="{px(@closes.x - @opens.x)}" height="8"/></g>

    """
}
