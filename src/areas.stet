// Upright rectangles on the page, to keep things from being drawn over each other.

pub data Area { left: F64, top: F64, right: F64, bottom: F64 }

pub fn Area.meets(self, other: Area) -> Bool {
  @left < other.right and other.left < @right and @top < other.bottom and other.top < @bottom
}

pub fn Area.holds(self, other: Area) -> Bool {
  @left <= other.left and other.right <= @right and @top <= other.top and other.bottom <= @bottom
}

// The page is divided into square cells, to keep track of what's where.
pub type Cell = (Int, Int)

pub fn whole(value: F64) -> Int {
  value.floor().to_int() else panic("the page has a finite size")
}

// The cells that some areas touch. They're kept in square blocks, with a bit for each of a block's
// 64 cells, so a crowd of areas is no slower to search than one.
pub type Areas { cell_size: F64, blocks: Map<(Int, Int), u64> }

const block_size = 8

// The first and last cells of a rectangle, in each direction.
data Cells { left: Int, top: Int, right: Int, bottom: Int }

// `cell_size` is in pixels. Two areas that touch the same cell count as meeting.
pub fn Areas.new(cell_size: F64) -> Areas { Areas { cell_size, blocks: Map() } }

pub fn Areas.cell_at(self, x: F64, y: F64) -> Cell {
  (whole(x / @cell_size), whole(y / @cell_size))
}

pub fn Areas.add(edit self, area: Area) {
  cells = @cells_under(area)
  for column in block_of(cells.left)..=block_of(cells.right) {
    for row in block_of(cells.top)..=block_of(cells.bottom) {
      @blocks.get_or_insert((column, row), 0) |= cells.bits_in(column, row)
    }
  }
}

pub fn Areas.meets(self, area: Area) -> Bool {
  cells = @cells_under(area)
  for column in block_of(cells.left)..=block_of(cells.right) {
    for row in block_of(cells.top)..=block_of(cells.bottom) {
      taken = @blocks.get((column, row)) else continue
      if (taken & cells.bits_in(column, row)) != 0 { return true }
    }
  }

  false
}

pub fn Areas.add_cell(edit self, cell: Cell) {
  @blocks.get_or_insert((block_of(cell.0), block_of(cell.1)), 0) |= bit_of(cell)
}

// Returns how many of the cells are taken. Neighbours mostly share a block, which is looked up
// once.
pub fn Areas.count_taken(self, cells: [Cell]) -> Int {
  var count = 0, last_block: (Int, Int)? = none, taken: u64 = 0
  for cell in cells {
    block = (block_of(cell.0), block_of(cell.1))
    if last_block != block {
      last_block = block
      taken = @blocks.get(block) else 0
    }

    if (taken & bit_of(cell)) != 0 { count += 1 }
  }

  count
}

fn Areas.cells_under(self, area: Area) -> Cells {
  (left, top) = @cell_at(area.left, area.top)
  (right, bottom) = @cell_at(area.right, area.bottom)
  Cells { left, top, right, bottom }
}

fn block_of(cell_number: Int) -> Int { cell_number.floor_div(block_size) }

fn bit_of(cell: Cell) -> u64 {
  u64(1) << (cell.1.floor_mod(block_size) * block_size + cell.0.floor_mod(block_size))
}

// Returns the bits of those of the cells that are in this block.
fn Cells.bits_in(self, column: Int, row: Int) -> u64 {
  (x, y) = (column * block_size, row * block_size)
  var across: u64 = 0, bits: u64 = 0
  for at in max(@left - x, 0)..min(@right - x + 1, block_size) { across |= u64(1) << at }
  for at in max(@top - y, 0)..min(@bottom - y + 1, block_size) {
    bits |= across << (at * block_size)
  }

  bits
}
