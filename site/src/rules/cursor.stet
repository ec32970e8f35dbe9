// Finds cells for the selection and for a drag.
import ./grid { Cell, Line, gap_cells }
import ./tune { Place, chime_count }

pub table Direction | down_by: Int | right_by: Int {
  up                | -1           | 0
  down              | 1            | 0
  left              | 0            | -1
  right             | 0            | 1
}

// The selection stops at the edges.
pub fn moved(cell: Cell, direction: Direction, row_count: Size) -> Cell {
  require row_count > 0
  claim result.row < row_count

  Cell {
    row: (cell.row + direction.down_by).clamp(0, row_count - 1),
    place: (cell.place + direction.right_by).clamp(0, chime_count - 1),
  }
}

pub fn first_gap(grid: [Line]) -> Cell? {
  row = try grid.find_where(line => line.has(none))
  Cell { row, place: try grid[row].find(none) }
}

// Of two rows that are as near, it's the upper one's first gap.
pub fn gap_nearest(row: Size, grid: [Line]) -> Cell? {
  gap_cells(grid).min_by(cell => (cell.row - row).abs())
}

pub fn gap_after(cell: Cell, grid: [Line]) -> Cell? {
  for place in cell.place + 1..chime_count {
    if grid[cell.row][place] is none { return Cell { ..cell, place } }
  }

  none
}

// A drag from one square to a diagonal neighbor clips the corners of two others, so only a circle
// of this radius, in squares, counts as being in one.
const catch_radius = 0.42

// Finds the cell at a point that's measured in squares from the top left corner of `start`.
pub fn cell_under(start: Cell, across: F64, down: F64, row_count: Size) -> Cell? {
  claim if result is some(cell) { cell.row < row_count }

  (off_x, off_y) = (across - across.floor() - 0.5, down - down.floor() - 0.5)
  if off_x * off_x + off_y * off_y > catch_radius * catch_radius { return none }
  row = try start.row.checked_add(try down.floor().to_int())
  place = try start.place.checked_add(try across.floor().to_int())
  if 0 <= row < row_count { Cell { row, place: try Place.of(place) } } else { none }
}
