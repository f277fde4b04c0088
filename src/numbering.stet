// Finds a place beside each circle where its number can be read.
import ./areas { Area, Areas }
import ./circles { Circle, ring_reach }
import ./fonts { Font }
import ./frame { Frame }
import ./marks { Kind }
import ./names

const height = 14.0
const row_height = 16.0
const first_column = 12.78  // From the centre, which just clears the ring.

// This much is kept clear at each side of a number, so that two can't be read as one.
const padding = 2.0

// Where a number may go, with the nearest first. Columns and rows are counted out from the circle.
const columns_and_rows = nearby_columns_and_rows()

fn nearby_columns_and_rows() -> List<(Int, Int)> {
  var nearby = List<(Int, Int)>()
  for column in [1, -1, 0, 2, -2, 3, -3] {
    for row in [-1, 1, -2, 2, -3, 3, -4, 4] {
      if 2 <= column.abs() + row.abs() <= 5 { nearby.push((column, row)) }
    }
  }

  nearby.sorted_by(((column, row)) => column.abs() + row.abs())
}

// Returns the place of each circle's number, or none if there's no room. The most serious choose
// first, and take a place on a lesser ring if they have to, so no lesser conflict costs them one.
pub fn places(circled: [Circle], frame: Frame) -> List<Area?> {
  plot = frame.plot()
  between_times = Area {
    left: 0.0,
    top: plot.top - row_height,
    right: frame.outer_right(),
    bottom: plot.bottom + row_height,
  }

  var forbidden = Areas(1.0), avoided = Areas(1.0)
  for area in names.in_margins(frame) { forbidden.add(area) }
  for area in names.on_plot(frame) { avoided.add(area) }
  for circle in circled { avoided.add(circle.square(ring_reach)) }

  var found: List<Area?> = List.filled(circled.size, none)
  for kind in reverse Kind.all {
    for circle in circled {
      if circle.mark.kind == kind { forbidden.add(circle.square(ring_reach)) }
    }

    for at, circle in circled {
      if circle.mark.kind != kind { continue }
      for place in places_around(circle) {
        if not between_times.holds(place) or forbidden.meets(place) { continue }
        is_clear =
          plot.left <= place.left and place.right <= plot.right and not avoided.meets(place)
        if is_clear or found[at] is none { found[at] = place }
        if is_clear { break }
      }

      if found[at] is some(place) { forbidden.add(place) }
    }
  }

  found
}

fn places_around(circle: Circle) -> List<Area> {
  width = Font.plain.width_of("{circle.number}") + 2.0 * padding
  columns_and_rows.map(((column, row)) => {
    x = circle.centre.x + offset(column, first_column, width + 1.0)
    y = circle.centre.y + offset(row, 0.0, row_height)
    Area {
      left: x - width / 2.0,
      top: y - height / 2.0,
      right: x + width / 2.0,
      bottom: y + height / 2.0,
    }
  })
}

// Returns how far the middle of a column or a row is from the centre, if the first is `gap` away.
fn offset(count: Int, gap: F64, size: F64) -> F64 {
  F64(count.sign()) * (gap + (F64(count.abs()) - 0.5) * size)
}
