// A frame is what a table has before anything is written on it. With it, a door and the draft are
// played alike.
import ./clue { Clue }
import ./draft { Draft }
import ./grid { Line }
import ./puzzle { Puzzle }

// Nothing can be written on one that's frozen.
pub data Frame { givens: List<Line> = [], clues: List<Clue> = [], is_frozen: Bool = false }

pub fn Frame.of_puzzle(puzzle: Puzzle) -> Frame {
  Frame { givens: puzzle.givens, clues: puzzle.clues }
}

// While the clues are being chosen, it has what a friend would be given.
pub fn Frame.of_draft(draft: Draft) -> Frame {
  plan = draft.plan() else return Frame { givens: draft.ends() }
  Frame { givens: plan.design.givens, clues: plan.design.clues, is_frozen: true }
}
