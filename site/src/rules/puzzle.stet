// A puzzle is a grid and some clues that have exactly one answer.
import ./clue { Clue }
import ./deduce { work_out }
import ./grid { Line, completes, fits, is_full, line_of, tune_in }
import ./judge { answers, faultless_is_solved, faults_in, solved_rows }
import ./peal { Peal, changes_by_neighbors, only_ends_match }
import ./reach { Reach, reach_in }
import ./sheet { Sheet }
import ./shortlist { Skill }
import ./tune { Tune, home_tune }

pub type Puzzle {
  pub readonly givens: List<Line>,
  pub readonly clues: List<Clue>,
  pub readonly answer: Peal,
  // A table that would be right if tunes could repeat. Where there is one, no reasoning can reach
  // the answer without avoiding an earlier tune.
  pub readonly decoy: List<Tune>?,
}
  // The answer is right, and no other table is.
  claim answers(@answer.rows, @givens, @clues)
  claim every rows: List<Tune> {
    if answers(rows, @givens, @clues) { rows == @answer.rows }
  }
  claim if @decoy is some(rows) { is_decoy(rows, @givens, @clues) }
  // The first and last rows are given, and both are 1 2 3 4 5.
  claim @givens.first() == line_of(home_tune) and @givens.last() == line_of(home_tune)

// A player who has filled every spot is never left wondering. Whatever they wrote, either the table
// is solved or a fault is shown, and never both.
pub proof fn full_table_gets_a_verdict(puzzle: Puzzle, sheet: Sheet) {
  spec grid = sheet.over(puzzle.givens)
  claim if is_full(grid) {
    faults_in(grid, puzzle.clues).is_empty() == (solved_rows(grid, puzzle.clues) is not none)
  }

  if is_full(grid) and faults_in(grid, puzzle.clues).is_empty() {
    faultless_is_solved(grid, puzzle.clues)
  }
}

// Whether the rows keep every rule and clue, except that a tune comes twice.
spec fn is_decoy(rows: [Tune], givens: [Line], clues: [Clue]) -> Bool {
  completes(rows, givens)
    and changes_by_neighbors(rows)
    and rows.first() == rows.last()
    and (every clue in clues { clue.holds_in(rows) })
    and not only_ends_match(rows)
}

// It's none unless both ends are given as the home tune, and steps at this skill fill the rest.
pub fn Puzzle.of(givens: [Line], clues: [Clue], skill: Skill) -> Puzzle? {
  claim if result is some(puzzle) { puzzle.givens == givens and puzzle.clues == clues }

  home = line_of(home_tune)
  if givens.first() != home or givens.last() != home { return none }
  worked = work_out(givens, clues, skill)
  answer = try solved_rows(worked, clues)
  if not is_filling(answer.rows, givens) { return none }
  decoy = find_decoy(givens, clues)
  if decoy is some(rows) and not checks_as_decoy(rows, givens, clues) { panic("a decoy is wrong") }
  Puzzle { givens, clues, answer, decoy }
}

fn is_filling(rows: [Tune], givens: [Line]) -> Bool {
  claim result == completes(rows, givens)

  if rows.size != givens.size { return false }
  for row, tune in rows {
    if not fits(tune, givens[row]) { return false }
  }

  true
}

fn checks_as_decoy(rows: [Tune], givens: [Line], clues: [Clue]) -> Bool {
  claim if result { is_decoy(rows, givens, clues) }

  for row in 1..rows.size {
    if not rows[row - 1].neighbors().has(rows[row]) { return false }
  }

  rows.size >= 2
    and is_filling(rows, givens)
    and rows.first() == rows.last()
    and clues.all(clue => clue.holds_in(rows))
    and Peal.of(rows) is none
}

fn find_decoy(givens: [Line], clues: [Clue]) -> List<Tune>? {
  var rows: List<Tune> = [try tune_in(try givens.first())]
  reaches = List.filled_by(givens.size, row => reach_in(givens, row))
  if extend_to_decoy(edit rows, reaches, clues) { rows } else { none }
}

// Tries every way to go on from these rows, and leaves them as they were if none is a decoy.
fn extend_to_decoy(edit rows: List<Tune>, reaches: [Reach], clues: [Clue]) -> Bool {
  row = rows.size
  if row == reaches.size { return rows.first() == rows.last() and Peal.of(rows) is none }
  above = rows[row - 1]
  for tune in above.neighbors() {
    if not reaches[row].admits(tune) { continue }
    if not clues.all(clue => clue.allows(tune) and clue.allows_change(row, above, tune)) {
      continue
    }

    rows.push(tune)
    if extend_to_decoy(edit rows, reaches, clues) { return true }
    rows.truncate(row)
  }

  false
}
