// Weighs the tunes that could go in one row, as a person would: list those that the chimes can move
// to, and cross out each that breaks a rule.
import ./clue { Clue }
import ./grid { Line, completes, fits, line_of }
import ./judge { answers, is_in_step, keeps_clue }
import ./peal { changes_by_neighbors }
import ./reach { reach_in }
import ./tune { Tune }

// Each skill includes those before it.
pub table Skill | avoids_repeats: Bool | looks_ahead: Bool {
  clues         | false                | false
  memory        | true                 | false
  foresight     | true                 | true
}

pub type Objection =
  | breaks(Clue)
  | repeats(other: Size)     // That row has the tune already.
  | strands(neighbor: Size)  // No tune could go in that row, which is the one above or below.

pub data Option { tune: Tune, objection: Objection? }

// The tunes that are within every chime's reach, and that swaps can join to the rows on each side.
pub fn shortlist(grid: [Line], row: Size) -> List<Tune> {
  require 0 < row < grid.size - 1
  claim every rows: List<Tune>, clues: List<Clue> {
    if answers(rows, grid, clues) { result.has(rows[row]) }
  }

  claim every tune in result { is_in_step(tune, grid, row) }

  reach_in(grid, row).tunes().filter(tune => joins(tune, grid, row))
}

fn joins(tune: Tune, grid: [Line], row: Size) -> Bool {
  require 0 < row < grid.size - 1
  claim every rows: List<Tune> {
    if completes(rows, grid) and changes_by_neighbors(rows) and rows[row] == tune { result }
  }

  claim if result { is_in_step(tune, grid, row) }

  neighbors = tune.neighbors()
  neighbors.any(above => fits(above, grid[row - 1]))
    and neighbors.any(below => fits(below, grid[row + 1]))
}

// The simplest reason why the tune can't go in this row, if the skill is enough to see one.
pub fn objection_to(
  tune: Tune,
  grid: [Line],
  clues: [Clue],
  row: Size,
  skill: Skill,
) -> Objection? {
  require 0 < row < grid.size - 1
  claim every rows: List<Tune> {
    if answers(rows, grid, clues) and rows[row] == tune { result is none }
  }

  claim if result is none {
    every clue in clues { keeps_clue(tune, grid, row, clue) }
  }

  for clue in clues {
    if breaks(clue, tune, grid, row) { return :breaks(clue) }
  }

  if skill.avoids_repeats and earlier_row_with(tune, grid, row) is some(earlier) {
    return :repeats(earlier)
  }

  if skill.looks_ahead {
    if strands(tune, grid, clues, row, row + 1) { return :strands(row + 1) }
    if strands(tune, grid, clues, row, row - 1) { return :strands(row - 1) }
  }

  none
}

fn breaks(clue: Clue, tune: Tune, grid: [Line], row: Size) -> Bool {
  require 0 < row < grid.size - 1
  claim every rows: List<Tune> {
    if answers(rows, grid, [clue]) and rows[row] == tune { not result }
  }

  claim result or keeps_clue(tune, grid, row, clue)

  neighbors = tune.neighbors()
  prove every rows: List<Tune> {
    if answers(rows, grid, [clue]) and rows[row] == tune {
      neighbors.has(rows[row - 1]) and neighbors.has(rows[row + 1])
    }
  }

  not clue.allows(tune)
    or not neighbors.any(
      above => fits(above, grid[row - 1]) and clue.allows_change(row, above, tune)
    )
    or not neighbors.any(
      below => fits(below, grid[row + 1]) and clue.allows_change(row + 1, tune, below)
    )
}

// The last row is meant to match the first, so it's never counted as a repeat.
fn earlier_row_with(tune: Tune, grid: [Line], row: Size) -> Size? {
  require row < grid.size
  claim if result is some(earlier) {
    earlier < row < grid.size - 1 and grid[earlier] == line_of(tune)
  }

  if row == grid.size - 1 { none } else { grid[..row].find(line_of(tune)) }
}

// Whether having the tune in this row would leave nothing that could go in the neighboring one.
fn strands(tune: Tune, grid: [Line], clues: [Clue], row: Size, neighbor: Size) -> Bool {
  require row < grid.size and neighbor < grid.size and (row - neighbor).abs() == 1
  claim every rows: List<Tune> {
    if answers(rows, grid, clues) and rows[row] == tune { not result }
  }

  reach = reach_in(grid, neighbor)
  neighbors = tune.neighbors()
  not neighbors.any(next => {
    (above, below) = if row < neighbor { (tune, next) } else { (next, tune) }
    reach.admits(next)
      and is_allowed(next, grid, clues, neighbor)
      and clues.all(clue => clue.allows_change(max(row, neighbor), above, below))
  })
}

fn is_allowed(tune: Tune, grid: [Line], clues: [Clue], row: Size) -> Bool {
  require row < grid.size
  claim every rows: List<Tune> {
    if answers(rows, grid, clues) and rows[row] == tune { result }
  }

  earlier_row_with(tune, grid, row) is none and clues.all(clue => clue.allows(tune))
}
