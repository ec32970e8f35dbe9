// Undo and Redo. Each change to the table is saved through here, so that none is left out.
import extra/undo
import ./game
import ./rules/work { Work }
import ./saving
import ./selection

var steps = undo.History<Work>.new()
pub live can_undo = @steps.can_undo() and not game.is_frozen
pub live can_redo = @steps.can_redo() and not game.is_frozen

// How often this tab has saved a table, by a step, an Undo or a Redo.
pub var save_count = 0

// Once another tab has saved, Undo here could erase its work.
task forget_when_overtaken {
  restart on saving.outside_changes(game.scene)
  forget()
}

pub fn forget() { @steps.clear() }

// Returns false, and takes no step, if nothing would change.
pub fn take_step(changed: Work, is_same_step: Bool = false) -> Bool {
  before = game.work else return false
  if changed == before { return false }
  if not is_same_step { @steps.record(before) }
  save(changed)
  true
}

pub fn undo_step() {
  selection.forget_trail()
  var work = copy (game.work else return)
  if @can_undo and @steps.undo(edit work) { save(work) }
}

pub fn redo_step() {
  selection.forget_trail()
  var work = copy (game.work else return)
  if @can_redo and @steps.redo(edit work) { save(work) }
}

fn save(work: Work) {
  @save_count += 1
  saving.record(work, game.is_solved_by(work.sheet()))
}
