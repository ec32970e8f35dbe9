// Decides whether a grid is solved, and finds what's visibly wrong with one that isn't.
import ./clue { Clue }
import ./grid { Cell, Line, completes, fits, is_full, line_of, tune_in, with_tune }
import ./peal { Peal, changes_by_neighbors, is_peal, only_ends_match }
import ./tune { Chime, Tune, all_chimes, chime_count, home_tune, moves_one_place_at_most }

// Whether these rows are a right answer to the grid and its clues.
pub spec fn answers(rows: [Tune], grid: [Line], clues: [Clue]) -> Bool {
  completes(rows, grid) and is_peal(rows) and every clue in clues { clue.holds_in(rows) }
}

// Returns the grid's rows if it's full and right.
pub fn solved_rows(grid: [Line], clues: [Clue]) -> Peal? {
  claim if result is some(peal) {
    answers(peal.rows, grid, clues) and grid == peal.rows.map(line_of)
  }

  claim every rows: List<Tune> {
    if grid == rows.map(line_of) and answers(rows, grid, clues) { result is not none }
  }

  var rows = List<Tune>()
  for line in grid { rows.push(try tune_in(line)) }
  if clues.all(clue => clue.holds_in(rows)) { Peal.of(rows) } else { none }
}

// A fault between two neighboring rows is filed under the lower one.
pub type Fault =
  | twice(row: Size, chime: Chime)
  | leap(row: Size, chime: Chime)
  | repeat(row: Size, earlier: Size)
  | broken(row: Size, clue: Clue)

// Lists the rules that the chimes already break, from the top of the grid down.
pub fn faults_in(grid: [Line], clues: [Clue]) -> List<Fault> {
  // Nobody is told of a mistake while their grid can still be finished.
  claim every rows: List<Tune> {
    if answers(rows, grid, clues) { result.is_empty() }
  }

  claim result.is_empty() == every row in 0..grid.size { is_sound(grid, clues, row) }

  var faults = List<Fault>()
  for row in 0..grid.size { faults.append(faults_in_row(grid, clues, row)) }
  faults
}

// Whether the row passes every check against itself and the rows above it.
spec fn is_sound(grid: [Line], clues: [Clue], row: Size) -> Bool {
  (every chime in all_chimes { not is_twice(grid[row], chime) })
    and (every chime in all_chimes { row == 0 or not leaps(grid[row - 1], grid[row], chime) })
    and (every earlier in 0..row { not is_repeat(grid, earlier, row) })
    and every clue in clues { not is_broken(clue, grid, row) }
}

fn faults_in_row(grid: [Line], clues: [Clue], row: Size) -> List<Fault> {
  require row < grid.size
  claim every rows: List<Tune> {
    if answers(rows, grid, clues) { result.is_empty() }
  }

  claim result.is_empty() == is_sound(grid, clues, row)

  var faults = List<Fault>()
  for chime in all_chimes {
    if is_twice(grid[row], chime) { faults.push(:twice(row, chime)) }
    if row > 0 and leaps(grid[row - 1], grid[row], chime) { faults.push(:leap(row, chime)) }
  }

  for earlier in 0..row {
    if is_repeat(grid, earlier, row) { faults.push(:repeat(row, earlier)) }
  }

  for clue in clues {
    if is_broken(clue, grid, row) { faults.push(:broken(row, clue)) }
  }

  faults
}

fn is_twice(line: Line, chime: Chime) -> Bool {
  claim every tune: Tune {
    if fits(tune, line) { not result }
  }

  any_pair(line, chime, line, chime, (a, b) => a != b)
}

fn leaps(above: Line, line: Line, chime: Chime) -> Bool {
  claim every upper: Tune, tune: Tune {
    if fits(upper, above) and fits(tune, line) and moves_one_place_at_most(upper, tune) {
      not result
    }
  }

  any_pair(above, chime, line, chime, (a, b) => (a - b).abs() > 1)
}

// Whether one line has `chime`, and the other has `other_chime`, at two places that pass the test.
fn any_pair(
  line: Line,
  chime: Chime,
  other_line: Line,
  other_chime: Chime,
  passes: fn(Int, Int) -> Bool,
) -> Bool {
  for a in 0..chime_count {
    for b in 0..chime_count {
      if line[a] == chime and other_line[b] == other_chime and passes(a, b) { return true }
    }
  }

  false
}

fn is_repeat(grid: [Line], earlier: Size, row: Size) -> Bool {
  require earlier < row < grid.size
  claim every rows: List<Tune> {
    if completes(rows, grid) and is_peal(rows) { not result }
  }

  are_ends = earlier == 0 and row == grid.size - 1
  not are_ends and tune_in(grid[row]) is not none and grid[earlier] == grid[row]
}

fn is_broken(clue: Clue, grid: [Line], row: Size) -> Bool {
  require row < grid.size
  claim every above: Tune, tune: Tune {
    if fits(tune, grid[row]) and clue.allows(tune) {
      if row == 0 or (fits(above, grid[row - 1]) and clue.allows_change(row, above, tune)) {
        not result
      }
    }
  }

  claim every rows: List<Tune> {
    if completes(rows, grid) and clue.holds_in(rows) { not result }
  }

  line = grid[row]
  match clue {
    :apart(first, second) => any_pair(line, first, line, second, (a, b) => (a - b).abs() == 1)
    :ahead(first, second) => any_pair(line, first, line, second, (a, b) => a >= b)
    :never_at(chime, place) => line[place] == chime
    :restless(chime) => row > 0 and any_pair(grid[row - 1], chime, line, chime, (a, b) => a == b)
    :swaps(_, _) => row > 0
      and tune_in(grid[row - 1]) is some(above)
      and tune_in(line) is some(tune)
      and not clue.allows_change(row, above, tune)
  }
}

// A full grid with nothing marked is solved. No fault says that the ends differ, so it's up to the
// puzzle to give them.
pub proof fn faultless_is_solved(grid: [Line], clues: [Clue]) {
  require grid.size >= 3 and grid[0] == grid[grid.size - 1]
  require is_full(grid) and faults_in(grid, clues).is_empty()
  claim solved_rows(grid, clues) is not none

  rows = grid.map(line => tune_in(line) else home_tune)
  prove every row in 0..grid.size { grid[row] == line_of(rows[row]) } by {
    full_line_is_a_tune(grid[row])
  }

  prove grid == rows.map(line_of)
  prove only_ends_match(rows)
  prove every row in 1..grid.size { moves_one_place_at_most(rows[row - 1], rows[row]) } by {
    far_move_is_a_leap(rows[row - 1], rows[row])
  }

  prove every clue in clues { clue.holds_in(rows) } by { unbroken_clue_holds(clue, rows, grid) }
}

proof fn far_move_is_a_leap(above: Tune, tune: Tune) {
  require every chime in all_chimes { not leaps(line_of(above), line_of(tune), chime) }
  claim moves_one_place_at_most(above, tune)
}

proof fn unbroken_clue_holds(clue: Clue, rows: [Tune], grid: [Line]) {
  require grid.size == rows.size
  require every row in 0..grid.size {
    grid[row] == line_of(rows[row]) and not is_broken(clue, grid, row)
  }

  claim clue.holds_in(rows)

  prove every row in 0..grid.size { clue.allows(rows[row]) }
  prove every row in 1..grid.size { clue.allows_change(row, rows[row - 1], rows[row]) }
}

proof fn full_line_is_a_tune(line: Line) {
  require every place in 0..chime_count { line[place] is not none }
  require every chime in all_chimes { not is_twice(line, chime) }
  claim tune_in(line) is not none
}

// Whether no chime of the tune has to leap to reach the rows on each side of this one.
pub spec fn is_in_step(tune: Tune, grid: [Line], row: Size) -> Bool {
  (any above: Tune {
    fits(above, grid[row - 1]) and moves_one_place_at_most(above, tune)
  })
    and any below: Tune {
      fits(below, grid[row + 1]) and moves_one_place_at_most(tune, below)
    }
}

// Whether the clue allows the tune in this row, given what the rows on each side have so far.
pub spec fn keeps_clue(tune: Tune, grid: [Line], row: Size, clue: Clue) -> Bool {
  clue.allows(tune)
    and (any above: Tune {
      fits(above, grid[row - 1]) and clue.allows_change(row, above, tune)
    })
    and any below: Tune {
      fits(below, grid[row + 1]) and clue.allows_change(row + 1, tune, below)
    }
}

// Whether nothing speaks against the tune in this row, unless it's a repeat.
pub spec fn suits(tune: Tune, grid: [Line], clues: [Clue], row: Size) -> Bool {
  0 < row < grid.size - 1
    and is_in_step(tune, grid, row)
    and every clue in clues { keeps_clue(tune, grid, row, clue) }
}

// In a grid that can be finished, a new tune that suits its row brings no fault.
pub proof fn adds_no_fault(rows: [Tune], grid: [Line], clues: [Clue], row: Size, tune: Tune) {
  require answers(rows, grid, clues) and suits(tune, grid, clues, row)
  require not grid.has(line_of(tune))
  claim faults_in(with_tune(grid, row, tune), clues).is_empty()

  changed = with_tune(grid, row, tune)
  prove every at in 0..grid.size { is_sound(changed, clues, at) } by {
    stays_sound(rows, grid, changed, clues, row, tune, at)
  }
}

proof fn stays_sound(
  rows: [Tune],
  grid: [Line],
  changed: [Line],
  clues: [Clue],
  row: Size,
  tune: Tune,
  at: Size,
) {
  require answers(rows, grid, clues) and suits(tune, grid, clues, row)
  require not grid.has(line_of(tune)) and at < grid.size
  require changed == with_tune(grid, row, tune)
  claim is_sound(changed, clues, at)

  prove fits(tune, changed[row])
  prove at == row or fits(rows[at], changed[at])
  prove at == 0 or at - 1 == row or fits(rows[at - 1], changed[at - 1])
  prove every earlier in 0..at { not is_repeat(grid, earlier, at) }
  prove every clue in clues { not is_broken(clue, changed, at) }
}

// Whether the chime that's in this cell is part of the fault.
pub fn Fault.involves(self, cell: Cell, chime: Chime) -> Bool {
  match self {
    :twice(row, it) => cell.row == row and chime == it
    :leap(row, it) | :broken(row, :restless(it)) => row - 1 <= cell.row <= row and chime == it
    :repeat(row, earlier) => cell.row == row or cell.row == earlier
    :broken(row, :apart(a, b) | :ahead(a, b)) => cell.row == row and (chime == a or chime == b)
    :broken(row, :never_at(_, place)) => cell.row == row and cell.place == place
    :broken(row, :swaps(_, _)) => cell.row == row
  }
}

// People count rows from 1.
pub fn Fault.text(self) -> Text {
  match self {
    :twice(row, chime) => "Row {row + 1} has chime {chime} more than once."
    :leap(row, chime) => "Chime {chime} moves more than one place between rows {row} and {row + 1}."
    :repeat(row, earlier) => "Row {row + 1} repeats the tune of row {earlier + 1}."
    :broken(row, clue) => "Row {row + 1} breaks a clue: {clue.text()}"
  }
}
