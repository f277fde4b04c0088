// Draws the paper that the trains go on: times across the page, and stations down it.
import markup
import ./areas { Area }
import ./clock { hour, minute }
import ./frame { Frame, px }
import ./names

// Each divides those after it, so that every time that's written has a line.
const steps = [minute, 5 * minute, 10 * minute, 30 * minute, hour, 2 * hour]

// The times are written this far above and below the plot. Below it, their baseline is lower by the
// height of a figure.
const times_gap = 16.0
const figure_height = 9.0

// Returns the plot and its margins, up to the times that are written above and below.
pub fn between_times(frame: Frame) -> Area {
  Area {
    left: 0.0,
    top: frame.top - times_gap,
    right: frame.outer_right(),
    bottom: frame.bottom() + times_gap,
  }
}

pub fn draw(frame: Frame) -> Html { "<g id='grid'>\n{times(frame)}{stations(frame)}</g>\n" }

fn step_of_at_least(frame: Frame, pixels: F64) -> Int {
  steps.first_where(step => frame.pixels_for(step) >= pixels)
    else panic("two hours are 120 pixels at the smallest scale")
}

fn times(frame: Frame) -> List<Html> {
  line_step = step_of_at_least(frame, 14.0)
  text_step = step_of_at_least(frame, 60.0)
  first = (-frame.shown.start).floor_mod(line_step)
  var parts = List<Html>()
  for seconds in first..=frame.shown.length by line_step {
    time = clock.after(frame.shown.start, seconds)
    x = px(frame.x(seconds))
    weight = if time == 0 {
      "midnight"
    } else if time % hour == 0 {
      "hour"
    } else if time % text_step == 0 {
      "major"
    } else {
      "minor"
    }

    parts.push(
      "<line class='{weight}' x1='{x}' y1='{px(frame.top)}' x2='{x}' y2='{px(frame.bottom())}'/>\n"
    )
    if time % text_step != 0 { continue }
    style = if time % hour == 0 { "time strong" } else { "time" }
    for y in [frame.top - times_gap, frame.bottom() + times_gap + figure_height] {
      parts.push("<text class='{style}' x='{x}' y='{px(y)}'>{clock.minute_text(time)}</text>\n")
    }
  }

  parts
}

fn stations(frame: Frame) -> List<Html> {
  var parts: List<Html> = [
    "<text class='km end' x='{px(frame.left - frame.gutter - 12.0)}' y='{px(frame.top - times_gap)}'>km</text>\n",
  ]
  for at, station in frame.stations {
    row = frame.rows[at]
    y = px(row.line_y)
    style = if station.passing_tracks > 0 { "passing" } else { "plain" }
    parts.push(
      "<line class='{style}' x1='{px(frame.left)}' y1='{y}' x2='{px(frame.right())}' y2='{y}'/>\n"
    )
    parts += names.draw(station, row, frame)
  }

  parts
}
