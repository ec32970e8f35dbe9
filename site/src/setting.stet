// What the setter does to the draft, apart from the moves that are the same as at any door.
import ./game
import ./moves
import ./rules/clue { Clue }
import ./rules/design { RowCount }
import ./rules/draft { Draft }
import ./rules/grid { Cell }
import ./rules/invitation { Invitation, name_from }
import ./rules/plan { Plan }
import ./rules/scene { Scene }
import ./saving
import ./selection

// The draft, while its clues are being chosen.
pub live plan: Plan? = if game.scene == :draft { saving.draft.plan() } else { none }
pub live is_choosing = @plan is not none
pub live is_composing = game.scene == :draft and not @is_choosing
pub live answer = saving.draft.answer()
pub live verdict = @plan?.verdict()

// Only a door that's ready has one.
pub live invitation: Invitation? = if @plan is some(plan) and @verdict == :ready {
  Invitation { design: plan.design, name: saving.draft.name }
} else {
  none
}

tested claim if @invitation is some(it) { Scene.from_link(it.code()) == :friend(it) }

// Whether "Bring it home" has failed on the table as it stands.
pub var is_stuck = false

task forget_when_changed {
  restart on game.scene, game.grid
  @is_stuck = false
}

pub fn choose_rows(rows: RowCount) { moves.rewrite(:draft(rows, saving.draft.sheet_for(rows))) }

pub fn bring_home() {
  sheet = saving.draft.brought_home()
  @is_stuck = sheet is none
  if sheet is some(full) { moves.rewrite(:draft(saving.draft.rows, full)) }
}

pub fn start_choosing() {
  change(it => it.start_choosing())
  selection.pick(Cell { row: 1, place: 0 })
}

pub fn go_back() { change(it => it.is_choosing = false) }

pub fn toggle_shown(cell: Cell) {
  if @is_choosing { change(it => it.toggle_shown(cell)) }
}

pub fn add_clue(clue: Clue) { change(it => it.clues.push(clue)) }

pub fn remove_clue(clue: Clue) { change(it => it.clues.retain(other => other != clue)) }

pub fn show_enough() {
  cells = @plan?.enough() else return
  change(it => for cell in cells { it.shown.add(cell) })
}

pub fn rename(typed: Str) { change(it => it.name = name_from(typed)) }

fn change(make_change: fn(edit Draft)) {
  var changed = copy saving.draft
  make_change(edit changed)
  if changed != saving.draft { saving.record_draft(changed) }
}
