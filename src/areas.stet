// Upright rectangles on the page, to keep things from being drawn over each other.

pub data Area { left: F64, top: F64, right: F64, bottom: F64 }

pub fn Area.meets(self, other: Area) -> Bool {
  @left < other.right and other.left < @right and @top < other.bottom and other.top < @bottom
}

pub fn Area.holds(self, other: Area) -> Bool {
  @left <= other.left and other.right <= @right and @top <= other.top and other.bottom <= @bottom
}

// The page is divided into square cells, to keep track of what's where.
pub type Cell = (Int, Int)

pub fn Area.cells(self, size: F64) -> List<Cell> {
  var cells = List<Cell>()
  for column in whole(@left / size)..=whole(@right / size) {
    for row in whole(@top / size)..=whole(@bottom / size) { cells.push((column, row)) }
  }

  cells
}

pub fn whole(value: F64) -> Int {
  value.floor().to_int() else panic("the page has a finite size")
}

// The pixels that some areas touch. Each cell has a bit for each of its 64, so a crowd of areas is
// no slower to search than one.
pub type Areas { pixels: Map<Cell, u64> }

const cell_size = 8

pub fn Areas.new() -> Areas { Areas { pixels: Map() } }

pub fn Areas.add(edit self, area: Area) {
  for cell in area.cells(F64(cell_size)) { @pixels.get_or_insert(cell, 0) |= area.pixels_in(cell) }
}

// This doesn't make a list of the cells, since in a crowd the first one usually has the answer.
pub fn Areas.meets(self, area: Area) -> Bool {
  size = F64(cell_size)
  for column in whole(area.left / size)..=whole(area.right / size) {
    for row in whole(area.top / size)..=whole(area.bottom / size) {
      taken = @pixels.get((column, row)) else continue
      if (taken & area.pixels_in((column, row))) != 0 { return true }
    }
  }

  false
}

fn Area.pixels_in(self, cell: Cell) -> u64 {
  (x, y) = (cell.0 * cell_size, cell.1 * cell_size)
  var row: u64 = 0, pixels: u64 = 0
  for at in max(whole(@left) - x, 0)..min(whole(@right) - x + 1, cell_size) { row |= u64(1) << at }
  for at in max(whole(@top) - y, 0)..min(whole(@bottom) - y + 1, cell_size) {
    pixels |= row << (at * cell_size)
  }

  pixels
}
