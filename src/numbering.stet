// Finds a place beside each circle where its number can be read.
import ./areas { Area, Areas }
import ./circles { Circle, ring_reach }
import ./fonts { Font }
import ./frame { Frame }
import ./grid
import ./marks { Kind }
import ./names

const height = 14.0
const between_rows = 2.0
const between_columns = 1.0

// How far from the centre the first column starts. With half of `between_columns`, this leaves over
// a pixel between the ring and a number, so the two never share one and count as meeting. The odd
// hundredths put the middle of a single digit 8 pixels beyond the radius.
const first_column = ring_reach + 0.68

// This much is kept clear at each side of a number, so that two can't be read as one.
const padding = 2.0

// Where a number may go, with the nearest first. Columns and rows are counted out from the circle.
const columns_and_rows = nearby_columns_and_rows()

fn nearby_columns_and_rows() -> List<(Int, Int)> {
  var nearby = List<(Int, Int)>()
  for column in [1, -1, 0, 2, -2, 3, -3] {
    for row in [-1, 1, -2, 2, -3, 3, -4, 4] {
      if 2 <= column.abs() + row.abs() <= 5 { nearby.push((column, row)) }
    }
  }

  nearby.sorted_by(((column, row)) => column.abs() + row.abs())
}

// A number has to be inside `bounds` and off what's `forbidden`. If it can, it's also between the
// plot's sides and off what's `avoided`.
type Space { bounds: Area, plot: Area, forbidden: Areas, avoided: Areas }

// Returns the place of each circle's number, or none if there's no room. The most serious choose
// first, and take a place on a lesser ring if they have to, so no lesser conflict costs them one.
pub fn places(circled: [Circle], frame: Frame) -> List<Area?> {
  var space = Space(circled, frame), found: List<Area?> = List.filled(circled.size, none)
  for kind in reverse Kind.all {
    space.forbid_rings(circled, kind)
    for at, circle in circled {
      if circle.mark.kind == kind { found[at] = space.take_place(circle) }
    }
  }

  found
}

fn Space.new(circled: [Circle], frame: Frame) -> Space {
  var forbidden = Areas(cell_size: 1.0), avoided = Areas(cell_size: 1.0)
  for area in names.in_margins(frame) { forbidden.add(area) }
  for area in names.on_plot(frame) { avoided.add(area) }
  for circle in circled { avoided.add(circle.square(ring_reach)) }
  Space { bounds: grid.between_times(frame), plot: frame.plot(), forbidden, avoided }
}

fn Space.forbid_rings(edit self, circled: [Circle], kind: Kind) {
  for circle in circled {
    if circle.mark.kind == kind { @forbidden.add(circle.square(ring_reach)) }
  }
}

fn Space.take_place(edit self, circle: Circle) -> Area? {
  place = try @best_of(places_around(circle))
  @forbidden.add(place)
  place
}

// Returns the first place that's clear, or else the first that's allowed.
fn Space.best_of(self, choices: [Area]) -> Area? {
  var first_allowed: Area? = none
  for place in choices {
    if not @allows(place) { continue }
    if @is_clear(place) { return place }
    if first_allowed is none { first_allowed = place }
  }

  first_allowed
}

fn Space.allows(self, place: Area) -> Bool { @bounds.holds(place) and not @forbidden.meets(place) }

fn Space.is_clear(self, place: Area) -> Bool {
  @plot.left <= place.left and place.right <= @plot.right and not @avoided.meets(place)
}

fn places_around(circle: Circle) -> List<Area> {
  width = Font.plain.width_of("{circle.number}") + 2.0 * padding
  columns_and_rows.map(((column, row)) => {
    x = circle.centre.x + offset(column, first_column, width + between_columns)
    y = circle.centre.y + offset(row, 0.0, height + between_rows)
    Area {
      left: x - width / 2.0,
      top: y - height / 2.0,
      right: x + width / 2.0,
      bottom: y + height / 2.0,
    }
  })
}

// Returns how far the middle of a column or a row is from the centre, if the first is `gap` away.
fn offset(count: Int, gap: F64, size: F64) -> F64 {
  F64(count.sign()) * (gap + (F64(count.abs()) - 0.5) * size)
}
