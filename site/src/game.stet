// What's on the table: the scene's puzzle, and the work that's saved there. moves.stet changes it.
import ./address
import ./rules/frame { Frame }
import ./rules/grid { Cell, chime_at }
import ./rules/head_start { HeadStart, head_start_for }
import ./rules/judge { faults_in, solved_rows }
import ./rules/puzzle { Puzzle }
import ./rules/scene { Scene }
import ./rules/sheet { Sheet }
import ./rules/street_puzzle { puzzle_at }
import ./saving

pub var scene = address.wanted_scene()

pub fn show(next: Scene) { @scene = next }

live posed: Puzzle? = match @scene {
  :street(door) => puzzle_at(door)
  :friend(invitation) => invitation.design.puzzle()
  :draft | :bad_link => none
}

// The door's head start, whether or not it has been taken.
live head_start: HeadStart? = if @scene is :street(_) and @posed is some(it) {
  head_start_for(it)
} else {
  none
}

pub live offers_head_start = @head_start is not none and @sheet.is_blank()
pub live head_start_row: Size? = if @sheet.has_head_start { @head_start?.row } else { none }
pub live puzzle = puzzle_under(@sheet)

fn puzzle_under(written: Sheet) -> Puzzle? {
  if written.has_head_start and @head_start is some(it) { it.puzzle } else { @posed }
}

pub fn is_solved_by(written: Sheet) -> Bool {
  puzzle_under(written) is some(it) and solved_rows(written.over(it.givens), it.clues) is not none
}

live frame = if @scene == :draft {
  Frame.of_draft(saving.draft)
} else {
  @puzzle.map(it => Frame.of_puzzle(it)) else Frame {}
}

pub live givens = @frame.givens
pub live clues = @frame.clues
pub live is_frozen = @frame.is_frozen

pub live work = saving.work_at(@scene)
pub live sheet = @work?.sheet() else Sheet {}
pub live grid = @sheet.over(@givens)
pub live faults = faults_in(@grid, @clues)
pub live is_solved = @puzzle is not none and solved_rows(@grid, @clues) is not none
pub live is_locked = @is_solved or @is_frozen

pub fn is_given(cell: Cell) -> Bool { chime_at(@givens, cell) is not none }

pub fn can_change(cell: Cell) -> Bool { not @is_locked and not is_given(cell) }

// Whether the cell has neither a chime nor a note.
pub fn is_empty(cell: Cell) -> Bool {
  chime_at(@grid, cell) is none and @sheet.notes_at(cell).is_empty()
}
