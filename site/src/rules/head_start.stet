// A head start makes a puzzle gentler, by giving one more whole row of its answer.
import ./grid { Line, gaps_in, line_of, with_tune }
import ./hint_solver { follow_hints }
import ./puzzle { Puzzle }

const fewest_gaps = 3

// `puzzle` is the one that's played once the row is given.
pub data HeadStart { row: Size, puzzle: Puzzle }

// A save says only that a head start was taken, so a door's row has to stay as it is.
pub fn head_start_for(puzzle: Puzzle) -> HeadStart? {
  // One row that had three gaps or more becomes the answer's, and no other row or clue changes.
  claim if result is some(it) {
    0 < it.row < puzzle.givens.size - 1
      and puzzle.givens[it.row].count(placed => placed is none) >= 3
      and it.puzzle.givens == with_tune(puzzle.givens, it.row, puzzle.answer.rows[it.row])
      and it.puzzle.clues == puzzle.clues
  }

  // The answer is the same, and hints still reach it.
  claim if result is some(it) {
    it.puzzle.answer.rows == puzzle.answer.rows
      and follow_hints(it.puzzle.givens, it.puzzle.clues) == puzzle.answer.rows.map(line_of)
  }

  // A step depends on avoiding an earlier tune just if one did before.
  claim if result is some(it) { (it.puzzle.decoy is none) == (puzzle.decoy is none) }

  for row in middle_first(puzzle.givens) {
    if gaps_in([puzzle.givens[row]]) < fewest_gaps { continue }
    givens = with_tune(puzzle.givens, row, puzzle.answer.rows[row])
    gentler = Puzzle.by_hints(givens, puzzle.clues) else continue
    if (gentler.decoy is none) == (puzzle.decoy is none) {
      return HeadStart { row, puzzle: gentler }
    }
  }

  none
}

// The ends are a way in already, so the rows that are farthest from both help most.
fn middle_first(givens: [Line]) -> List<Size> {
  List
    .filled_by(givens.size, row => Size(row))
    .sorted_by(row => ((row - givens.size / 2).abs(), -gaps_in([givens[row]])))
}
