// What the setter does to the draft, apart from the moves that are the same as at any door.
import ./game
import ./rules/design { RowCount }
import ./saving

pub live is_composing = game.scene == :draft
pub live answer = saving.draft.answer()

// Whether "Bring it home" has failed on the table as it stands.
pub var is_stuck = false

task forget_when_changed {
  restart on game.scene, game.grid
  @is_stuck = false
}

pub fn choose_rows(rows: RowCount) { game.rewrite(rows, saving.draft.sheet_for(rows)) }

pub fn bring_home() {
  sheet = saving.draft.brought_home()
  @is_stuck = sheet is none
  if sheet is some(full) { game.rewrite(saving.draft.rows, full) }
}
