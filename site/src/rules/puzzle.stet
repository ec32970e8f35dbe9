// A puzzle is a grid and some clues that have exactly one answer.
import ./clue { Clue }
import ./grid { Line, completes, fits, is_full, line_of }
import ./hint_solver { follow_hints }
import ./judge { answers, faultless_is_solved, faults_in, solved_rows }
import ./peal { Peal, changes_by_neighbors, only_ends_match }
import ./search { Wanted, find_table }
import ./sheet { Sheet }
import ./shortlist { Skill }
import ./street_solver { solve_for_street }
import ./tune { Tune, home_tune }

pub type Puzzle {
  pub readonly givens: List<Line>,
  pub readonly clues: List<Clue>,
  pub readonly answer: Peal,
  // A table that would be right if tunes could repeat. Where there is one, no reasoning can reach
  // the answer without avoiding an earlier tune.
  pub readonly decoy: List<Tune>?,
}
  // The answer is right, and no other table is.
  claim answers(@answer.rows, @givens, @clues)
  claim every rows: List<Tune> {
    if answers(rows, @givens, @clues) { rows == @answer.rows }
  }
  // It has a decoy exactly when there is one.
  claim if @decoy is some(rows) { is_decoy(rows, @givens, @clues) }
  claim every rows: List<Tune> {
    if is_decoy(rows, @givens, @clues) { @decoy is not none }
  }
  // The first and last rows are given, and both are 1 2 3 4 5.
  claim @givens.first() == line_of(home_tune) and @givens.last() == line_of(home_tune)

// A player who has filled every spot is never left wondering. Whatever they wrote, either the table
// is solved or a fault is shown, and never both.
pub proof fn full_table_gets_a_verdict(puzzle: Puzzle, sheet: Sheet) {
  spec grid = sheet.over(puzzle.givens)
  claim if is_full(grid) {
    faults_in(grid, puzzle.clues).is_empty() == (solved_rows(grid, puzzle.clues) is not none)
  }

  if is_full(grid) and faults_in(grid, puzzle.clues).is_empty() {
    faultless_is_solved(grid, puzzle.clues)
  }
}

// Whether the rows keep every rule and clue, except that a tune comes twice.
spec fn is_decoy(rows: [Tune], givens: [Line], clues: [Clue]) -> Bool {
  completes(rows, givens)
    and changes_by_neighbors(rows)
    and rows.first() == rows.last()
    and (every clue in clues { clue.holds_in(rows) })
    and not only_ends_match(rows)
}

// It's none unless both ends are given as the home tune, and the street solver fills the rest.
pub fn Puzzle.for_street(givens: [Line], clues: [Clue], skill: Skill) -> Puzzle? {
  claim if result is some(puzzle) { puzzle.givens == givens and puzzle.clues == clues }

  Puzzle.from_work(givens, clues, solve_for_street(givens, clues, skill))
}

// The same, where it's the hint solver that has to fill the rest.
pub fn Puzzle.by_hints(givens: [Line], clues: [Clue]) -> Puzzle? {
  claim if result is some(puzzle) { puzzle.givens == givens and puzzle.clues == clues }
  claim if result is some(puzzle) {
    follow_hints(givens, clues) == puzzle.answer.rows.map(line_of)
  }

  claim every rows: List<Tune> {
    if answers(rows, givens, clues)
        and has_home_ends(givens)
        and is_full(follow_hints(givens, clues)) {
      result is not none
    }
  }

  Puzzle.from_work(givens, clues, follow_hints(givens, clues))
}

fn Puzzle.from_work(givens: [Line], clues: [Clue], worked: [Line]) -> Puzzle? {
  proved require every rows: List<Tune> {
    if answers(rows, givens, clues) { answers(rows, worked, clues) }
  }

  claim if result is some(puzzle) { puzzle.givens == givens and puzzle.clues == clues }
  claim if result is some(puzzle) { worked == puzzle.answer.rows.map(line_of) }
  claim every rows: List<Tune> {
    if answers(rows, givens, clues) and has_home_ends(givens) and is_full(worked) {
      result is not none
    }
  }

  prove every rows: List<Tune> {
    if answers(rows, worked, clues) and is_full(worked) { worked == rows.map(line_of) }
  }

  if not has_home_ends(givens) { return none }
  answer = try solved_rows(worked, clues)
  if not is_filling(answer.rows, givens) { return none }
  decoy = find_table(Wanted { grid: givens, clues, may_repeat: true, besides: answer.rows })
  Puzzle { givens, clues, answer, decoy }
}

pub fn has_home_ends(givens: [Line]) -> Bool {
  givens.first() == line_of(home_tune) and givens.last() == line_of(home_tune)
}

fn is_filling(rows: [Tune], givens: [Line]) -> Bool {
  claim result == completes(rows, givens)

  if rows.size != givens.size { return false }
  for row, tune in rows {
    if not fits(tune, givens[row]) { return false }
  }

  true
}
