// What the setter does to the draft, apart from the moves that are the same as at any door.
import ./game
import ./rules/clue { Clue }
import ./rules/design { RowCount }
import ./rules/draft { Draft }
import ./rules/grid { Cell }
import ./saving

pub live is_composing = game.scene == :draft and not game.is_choosing
pub live answer = saving.draft.answer()
pub live verdict = game.plan.map(plan => plan.verdict())

// Whether "Bring it home" has failed on the table as it stands.
pub var is_stuck = false

task forget_when_changed {
  restart on game.scene, game.grid
  @is_stuck = false
}

pub fn choose_rows(rows: RowCount) { game.rewrite(rows, saving.draft.sheet_for(rows)) }

pub fn bring_home() {
  sheet = saving.draft.brought_home()
  @is_stuck = sheet is none
  if sheet is some(full) { game.rewrite(saving.draft.rows, full) }
}

pub fn start_choosing() {
  change(it => it.start_choosing())
  game.select(Cell { row: 1, place: 0 })
}

pub fn go_back() { change(it => it.is_choosing = false) }

pub fn toggle_shown(cell: Cell) {
  if game.is_choosing { change(it => it.toggle_shown(cell)) }
}

pub fn add_clue(clue: Clue) { change(it => it.clues.push(clue)) }

pub fn remove_clue(clue: Clue) { change(it => it.clues.retain(other => other != clue)) }

pub fn show_enough() {
  plan = game.plan else return
  cells = plan.enough()
  change(it => for cell in cells { it.shown.add(cell) })
}

fn change(make_change: fn(edit Draft)) {
  var changed = copy saving.draft
  make_change(edit changed)
  if changed != saving.draft { saving.record_draft(changed) }
}
