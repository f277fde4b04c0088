type Quarter = Int where -80 <= it <= 80
type Side = Int where 1 <= it <= 80
data Drawn { x: Quarter, y: Quarter, width: Side, height: Side }

// A Drawn is in quarters of a pixel.
fn Drawn.area(self, spare: F64 = 0.0) -> Area {
  Area {
    left: F64(@x) / 4.0 - spare,
    top: F64(@y) / 4.0 - spare,
    right: F64(@x + @width) / 4.0 + spare,
    bottom: F64(@y + @height) / 4.0 + spare,
  }
}

test "what overlaps an area meets it, and what's a pixel away doesn't" (
  added: [Drawn; 2],
  tried: Drawn,
) {
  var taken = Areas(1.0)
  for one in added { taken.add(one.area()) }
  if added.any(one => one.area().meets(tried.area())) { expect taken.meets(tried.area()) }
  if not added.any(one => one.area(1.0).meets(tried.area())) {
    expect not taken.meets(tried.area())
  }
}

test "an area takes just the cells that it touches, whatever their size" (
  added: Drawn,
  x: Quarter,
  y: Quarter,
) {
  var taken = Areas(each(1.0, 6.0))
  area = added.area()
  taken.add(area)
  (first, last) = (taken.cell_at(area.left, area.top), taken.cell_at(area.right, area.bottom))
  cell = taken.cell_at(F64(x) / 4.0, F64(y) / 4.0)
  is_touched = first.0 <= cell.0 <= last.0 and first.1 <= cell.1 <= last.1
  expect taken.count_taken([first, cell, last]) == if is_touched { 3 } else { 2 }
  taken.add_cell(cell)
  expect taken.count_taken([cell]) == 1
}
