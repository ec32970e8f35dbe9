// Weighs the tunes that could go in one row, as a person would: list those that the chimes can move
// to, and cross out each that breaks a rule.
import ./clue { Clue }
import ./grid { Line, completes, fits, line_of }
import ./judge { answers, is_in_step, keeps_clue }
import ./peal { changes_by_neighbors }
import ./reach { is_within_reach, reach_in }
import ./tune { Tune, moves_one_place_at_most }

// Each skill includes those before it.
pub table Skill | avoids_repeats: Bool | looks_ahead: Bool {
  clues         | false                | false
  memory        | true                 | false
  foresight     | true                 | true
}

pub type Objection =
  | breaks(Clue)
  | repeats(other: Size)     // That row has the tune already.
  | strands(neighbor: Size)  // No tune could go in that row, which is the one above or below.

pub data Option { tune: Tune, objection: Objection? }

// Whether what the objection says of having the tune in this row is so.
pub spec fn is_true_of(
  objection: Objection,
  tune: Tune,
  grid: [Line],
  clues: [Clue],
  row: Size,
) -> Bool {
  match objection {
    :breaks(clue) => clues.has(clue) and every above: Tune, below: Tune {
      if can_adjoin(tune, above, grid[row - 1]) and can_adjoin(tune, below, grid[row + 1]) {
        not (clue.allows(tune)
          and clue.allows_change(row, above, tune)
          and clue.allows_change(row + 1, tune, below))
      }
    }
    :repeats(other) => other != row and other < grid.size and grid[other] == line_of(tune)
    :strands(neighbor) => (neighbor == row - 1 or neighbor == row + 1)
      and every next: Tune { not can_go_beside(tune, row, next, neighbor, grid, clues) }
  }
}

// Whether swaps turn the tune into `next`, which fits the line.
spec fn can_adjoin(tune: Tune, next: Tune, line: Line) -> Bool {
  next != tune and moves_one_place_at_most(tune, next) and fits(next, line)
}

// Whether nothing speaks against `next` in the neighboring row, once `tune` is in its own.
spec fn can_go_beside(
  tune: Tune,
  row: Size,
  next: Tune,
  neighbor: Size,
  grid: [Line],
  clues: [Clue],
) -> Bool {
  can_adjoin(tune, next, grid[neighbor])
    and is_within_reach(next, grid, neighbor)
    and (neighbor == grid.size - 1 or not grid[..neighbor].has(line_of(next)))
    and every clue in clues {
      clue.allows(next)
        and if row < neighbor {
          clue.allows_change(neighbor, tune, next)
        } else {
          clue.allows_change(row, next, tune)
        }
    }
}

// Whether swaps can bring the tune to this row, given the chimes around it.
pub spec fn can_come_to(tune: Tune, grid: [Line], row: Size) -> Bool {
  is_within_reach(tune, grid, row)
    and (any above: Tune { can_adjoin(tune, above, grid[row - 1]) })
    and any below: Tune { can_adjoin(tune, below, grid[row + 1]) }
}

// The tunes that are within every chime's reach, and that swaps can join to the rows on each side.
pub fn shortlist(grid: [Line], row: Size) -> List<Tune> {
  require 0 < row < grid.size - 1
  claim every rows: List<Tune>, clues: List<Clue> {
    if answers(rows, grid, clues) { result.has(rows[row]) }
  }

  claim every tune in result { is_in_step(tune, grid, row) }
  claim every tune: Tune {
    if can_come_to(tune, grid, row) { result.has(tune) }
  }

  reach_in(grid, row).tunes().filter(tune => joins(tune, grid, row))
}

fn joins(tune: Tune, grid: [Line], row: Size) -> Bool {
  require 0 < row < grid.size - 1
  claim every rows: List<Tune> {
    if completes(rows, grid) and changes_by_neighbors(rows) and rows[row] == tune { result }
  }

  claim if result { is_in_step(tune, grid, row) }

  neighbors = tune.neighbors()
  neighbors.any(above => fits(above, grid[row - 1]))
    and neighbors.any(below => fits(below, grid[row + 1]))
}

// The simplest reason why the tune can't go in this row, if the skill is enough to see one.
pub fn objection_to(
  tune: Tune,
  grid: [Line],
  clues: [Clue],
  row: Size,
  skill: Skill,
) -> Objection? {
  require 0 < row < grid.size - 1
  claim every rows: List<Tune> {
    if answers(rows, grid, clues) and rows[row] == tune { result is none }
  }

  claim if result is none {
    every clue in clues { keeps_clue(tune, grid, row, clue) }
  }

  claim if result is some(objection) { is_true_of(objection, tune, grid, clues, row) }

  for clue in clues {
    if breaks(clue, tune, grid, row) { return :breaks(clue) }
  }

  if skill.avoids_repeats and earlier_row_with(tune, grid, row) is some(earlier) {
    return :repeats(earlier)
  }

  if skill.looks_ahead {
    if strands(tune, grid, clues, row, row + 1) { return :strands(row + 1) }
    if strands(tune, grid, clues, row, row - 1) { return :strands(row - 1) }
  }

  none
}

fn breaks(clue: Clue, tune: Tune, grid: [Line], row: Size) -> Bool {
  require 0 < row < grid.size - 1
  claim every rows: List<Tune> {
    if answers(rows, grid, [clue]) and rows[row] == tune { not result }
  }

  claim result or keeps_clue(tune, grid, row, clue)
  claim if result { is_true_of(:breaks(clue), tune, grid, [clue], row) }

  neighbors = tune.neighbors()
  prove every rows: List<Tune> {
    if answers(rows, grid, [clue]) and rows[row] == tune {
      neighbors.has(rows[row - 1]) and neighbors.has(rows[row + 1])
    }
  }

  not clue.allows(tune)
    or not neighbors.any(
      above => fits(above, grid[row - 1]) and clue.allows_change(row, above, tune)
    )
    or not neighbors.any(
      below => fits(below, grid[row + 1]) and clue.allows_change(row + 1, tune, below)
    )
}

// The last row is meant to match the first, so it's never counted as a repeat.
fn earlier_row_with(tune: Tune, grid: [Line], row: Size) -> Size? {
  require row < grid.size
  claim if result is some(earlier) {
    earlier < row < grid.size - 1 and grid[earlier] == line_of(tune)
  }

  if row == grid.size - 1 { none } else { grid[..row].find(line_of(tune)) }
}

// Whether having the tune in this row would leave nothing that could go in the neighboring one.
fn strands(tune: Tune, grid: [Line], clues: [Clue], row: Size, neighbor: Size) -> Bool {
  require row < grid.size and neighbor < grid.size and (row - neighbor).abs() == 1
  claim every rows: List<Tune> {
    if answers(rows, grid, clues) and rows[row] == tune { not result }
  }

  claim if result { is_true_of(:strands(neighbor), tune, grid, clues, row) }

  reach = reach_in(grid, neighbor)
  neighbors = tune.neighbors()
  not neighbors.any(next => {
    (above, below) = if row < neighbor { (tune, next) } else { (next, tune) }
    reach.admits(next)
      and is_allowed(next, grid, clues, neighbor)
      and clues.all(clue => clue.allows_change(max(row, neighbor), above, below))
  })
}

fn is_allowed(tune: Tune, grid: [Line], clues: [Clue], row: Size) -> Bool {
  require row < grid.size
  claim every rows: List<Tune> {
    if answers(rows, grid, clues) and rows[row] == tune { result }
  }

  earlier_row_with(tune, grid, row) is none and clues.all(clue => clue.allows(tune))
}
