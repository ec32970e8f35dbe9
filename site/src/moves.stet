// What the player does to the table, at a door or in the draft.
import ./celebration
import ./game
import ./history
import ./ringing
import ./rules/cursor { gap_nearest }
import ./rules/grid { Cell, chime_at }
import ./rules/hint { Hint }
import ./rules/sheet { Sheet }
import ./rules/tune { Chime }
import ./rules/work { Work }
import ./selection

pub var is_penciling = false
pub live can_erase = game.can_change(selection.cell) and not game.is_empty(selection.cell)

pub fn toggle_pencil() { @is_penciling = not @is_penciling }

// Puts the chime in the picked spot, or a note of it if the pencil is on.
pub fn enter(chime: Chime) {
  ringing.echo(chime)
  cell = selection.cell
  if not game.can_change(cell) { return }
  if not @is_penciling {
    change(it => it.place(cell, chime))
    selection.add_to_trail(cell)
    selection.go_past(cell)
  } else if chime_at(game.grid, cell) is none {
    change(it => it.toggle_note(cell, chime))
    selection.add_to_trail(cell)
  }
}

// Puts a dragged chime in an empty spot, unless the puzzle has already placed it in that row.
pub fn lay(cell: Cell, chime: Chime, is_same_step: Bool = false) -> Bool {
  if chime_at(game.grid, cell) is not none or game.givens[cell.row].has(chime) { return false }
  ringing.echo(chime)
  change(it => it.place(cell, chime), is_same_step: is_same_step)
  true
}

// The selection goes to the hint's row, which brings the change into view.
pub fn follow(hint: Hint) {
  change(it => it = hint.followed_on(it))
  selection.pick(match hint {
    :mistake(cell, _) => cell
    :step(step) => Cell { row: step.row, place: game.grid[step.row].find(none) else 0 }
  })
}

pub fn take_head_start() {
  if not game.offers_head_start { return }
  change(it => it.has_head_start = true)
  row = game.head_start_row else return
  selection.pick(gap_nearest(row, game.grid) else selection.cell)
}

pub fn erase() {
  cell = selection.cell
  if game.can_change(cell) { change(it => it.erase(cell)) }
}

pub fn backspace() {
  selection.step_back()
  erase()
}

pub fn clear() {
  change(it => it = Sheet {})
  selection.pick_first_gap()
}

// Replaces the whole table, as one step of Undo.
pub fn rewrite(work: Work) {
  selection.forget_trail()
  _ = history.take_step(work)
}

fn change(make_change: fn(edit Sheet), is_same_step: Bool = false) {
  var sheet = copy game.sheet
  make_change(edit sheet)
  changed = game.work?.with_sheet(sheet) else return
  is_changed = history.take_step(changed, is_same_step: is_same_step)
  if is_changed and game.is_solved { celebration.celebrate() }
}
