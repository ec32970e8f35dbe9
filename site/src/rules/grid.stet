// A grid is a table that's being filled in, so it may have gaps and mistakes.
import json { Json }
import ./tune { Chime, Place, Tune, chime_count }

pub type Line = [Chime?; chime_count]

pub const empty_line: Line = [none; chime_count]

pub data Cell is Json { row: Size, place: Place }

pub fn line_of(tune: Tune) -> Line {
  claim every place in 0..chime_count { result[place] == tune.chimes[place] }

  [a, b, c, d, e] = tune.chimes
  [a, b, c, d, e]
}

// Whether the tune agrees with every chime that the line has.
pub fn fits(tune: Tune, line: Line) -> Bool {
  claim result
    == every place in 0..chime_count { line[place] is none or line[place] == tune.chimes[place] }

  for place, placed in line {
    if placed is some(chime) and chime != tune.chimes[place] { return false }
  }

  true
}

// Whether these rows are one way to fill the gaps in the grid.
pub spec fn completes(rows: [Tune], grid: [Line]) -> Bool {
  rows.size == grid.size and every row in 0..grid.size { fits(rows[row], grid[row]) }
}

pub spec fn is_full(grid: [Line]) -> Bool {
  every row in 0..grid.size {
    every place in 0..chime_count { grid[row][place] is not none }
  }
}

pub fn with_tune(grid: [Line], row: Size, tune: Tune) -> List<Line> {
  require row < grid.size
  claim result.size == grid.size
  claim every at in 0..grid.size {
    result[at] == if at == row { line_of(tune) } else { grid[at] }
  }

  var changed: List<Line> = grid
  changed[row] = line_of(tune)
  changed
}

// It's none if the line has a gap, or has a chime twice.
pub fn tune_in(line: Line) -> Tune? {
  claim every tune: Tune { (result == tune) == (line == line_of(tune)) }

  Tune.of([try line[0], try line[1], try line[2], try line[3], try line[4]])
}

pub fn gaps_in(grid: [Line]) -> Int { grid.sum(line => line.count(placed => placed is none)) }

// The cells that have no chime, from the top down.
pub fn gap_cells(grid: [Line]) -> List<Cell> {
  claim every cell: Cell {
    result.has(cell) == (cell.row < grid.size and grid[cell.row][cell.place] is none)
  }

  claim result.is_empty() == is_full(grid)

  var cells = List<Cell>()
  for row, line in grid {
    for place in 0..chime_count {
      if line[place] is none { cells.push(Cell { row, place }) }
    }
  }

  cells
}

// It's none for a gap, or for a cell that's below the last row.
pub fn chime_at(grid: [Line], cell: Cell) -> Chime? {
  if cell.row < grid.size { grid[cell.row][cell.place] } else { none }
}
