// Circles the conflicts, and lists them under the chart by the numbers that the report gives them.
import markup
import ./areas { Area }
import ./clock
import ./frame { Frame, Point, px }
import ./marks { Kind, Mark }

pub data Circle { number: Int, mark: Mark, centre: Point }

const radius = 11.0

// How far from its centre a circle keeps other things. A number is placed to the pixel, and only
// has to clear the ring's stroke, whose width is set in style.html. A label gives it a wider berth.
pub const ring_reach = radius + 1.1
pub const label_reach = radius + 8.0

// Beyond this many, the list would dwarf the chart. Each circle still has its words as a tooltip.
const most_listed = 40

pub table colour_of(kind: Kind) -> Str {
  :too_close => "#e8730c"
  :no_track  => "#c2188f"
  :overtake  => "#d91e1e"
}

pub table name_of(kind: Kind) -> Str {
  :too_close => "Too close"
  :no_track  => "No free track"
  :overtake  => "Impossible overtake"
}

pub fn in_frame(marks: [Mark], frame: Frame) -> List<Circle> {
  // Each mark is circled wherever the plot shows its time, and nothing else is.
  claim if frame.shown.length <= clock.day {
    every at, mark in marks {
      every seconds in 0..=frame.shown.length {
        if frame.is_at(seconds, mark.spot.time) {
          any circle in result {
            circle.number == at + 1 and identical(circle.centre.x, frame.x(seconds))
          }
        }
      }
    }
  }

  claim every circle in result {
    marks.get(circle.number - 1) == circle.mark
      and identical(circle.centre.y, frame.y(circle.mark.metres))
      and any seconds in 0..=frame.shown.length {
        frame.is_at(seconds, circle.mark.spot.time) and identical(circle.centre.x, frame.x(seconds))
      }
  }

  // They're drawn in this order, so a lesser conflict never covers a more serious one.
  claim every over in 0..result.size {
    every under in 0..over { Int(result[under].mark.kind) <= Int(result[over].mark.kind) }
  }

  var circles = List<Circle>()
  for at, mark in marks {
    for seconds in frame.showings(mark.spot.time, 0) {
      circles.push(Circle {
        number: at + 1,
        mark,
        centre: Point { x: frame.x(seconds), y: frame.y(mark.metres) },
      })
    }
  }

  circles.sort_by(circle => Int(circle.mark.kind))
  circles
}

pub fn Circle.square(self, reach: F64) -> Area {
  Point { x, y } = @centre
  Area { left: x - reach, top: y - reach, right: x + reach, bottom: y + reach }
}

pub fn Circle.draw(self, number_place: Area?) -> Html {
  colour = colour_of(@mark.kind)
  number: Html = if number_place is some(place) {
    x = (place.left + place.right) / 2.0
    "<text class=\"number\" x=\"{px(x)}\" y=\"{px(place.bottom - 3.0)}\">{@number}</text>"
  } else {
    ""
  }

  """
    <g fill="{colour}"><title>{@words()}</title>
    <circle class="conflict" cx="{px(@centre.x)}" cy="{px(@centre.y)}" r="{px(radius)}" stroke="{colour}"/>
    {number}</g>

    """
}

fn Circle.words(self) -> Text {
  "{@number}. {clock.time_text(@mark.spot.time)}, {@mark.location}: {@mark.words()}"
}

// Returns the lines of the list. It says how many it leaves out, so that a chart of part of the day
// can't pass for a clean timetable.
pub fn notes(circles: [Circle], mark_count: Int) -> List<Text> {
  var shown = circles.sorted_by(circle => circle.number)
  shown.dedup_by(circle => circle.number)
  var lines = shown.first_items(most_listed).map(circle => circle.words())
  if shown.size > most_listed {
    lines.push("And {(shown.size - most_listed).with_commas()} more, which `check` lists.")
  }

  if mark_count > shown.size {
    lines.push(
      "Outside the times shown: {(mark_count - shown.size).with_noun("conflict", "conflicts")}."
    )
  }

  lines
}
