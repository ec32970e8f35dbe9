// The puzzle that's being played, and what the player does to it.
import extra/undo
import widgets/toasts
import ./address
import ./ringing
import ./rules/clue { Clue }
import ./rules/cursor { Direction, first_gap, gap_after, gap_nearest, moved }
import ./rules/grid { Cell, Line, chime_at }
import ./rules/head_start { HeadStart, head_start_for }
import ./rules/hint { Hint }
import ./rules/judge { faults_in, solved_rows }
import ./rules/puzzle { Puzzle }
import ./rules/scene { Scene }
import ./rules/sheet { Sheet }
import ./rules/street_puzzle { puzzle_at }
import ./rules/tune { Chime }
import ./rules/work { Work }
import ./saving
import ./setting

pub var scene = address.wanted_scene()

live posed: Puzzle? = match @scene {
  :street(door) => puzzle_at(door)
  :friend(invitation) => invitation.design.puzzle()
  :draft | :bad_link => none
}

// The door's head start, whether or not it has been taken.
live head_start: HeadStart? = if @scene is :street(_) and @posed is some(it) {
  head_start_for(it)
} else {
  none
}

pub live offers_head_start = @head_start is not none and @sheet.is_blank()
pub live head_start_row: Size? = if @sheet.has_head_start { @head_start?.row } else { none }
pub live puzzle = puzzle_under(@sheet)

fn puzzle_under(written: Sheet) -> Puzzle? {
  if written.has_head_start and @head_start is some(it) { it.puzzle } else { @posed }
}

pub fn is_solved_by(written: Sheet) -> Bool {
  puzzle_under(written) is some(it) and solved_rows(written.over(it.givens), it.clues) is not none
}

// What the table has before anything is written on it. While it's frozen, nothing can be.
pub data Frame { givens: List<Line> = [], clues: List<Clue> = [], is_frozen: Bool = false }

live frame = if @puzzle is some(it) {
  Frame { givens: it.givens, clues: it.clues }
} else {
  setting.frame else Frame {}
}

pub live givens = @frame.givens
pub live clues = @frame.clues
pub live is_frozen = @frame.is_frozen

pub live work = saving.work_at(@scene)
pub live sheet = @work?.sheet() else Sheet {}

var history = undo.History<Work>.new()
pub live can_undo = @history.can_undo() and not @is_frozen
pub live can_redo = @history.can_redo() and not @is_frozen

// Whether this tab's last save was Start over.
var has_just_started_over = false

// Once another tab has saved, Undo here could erase its work.
task forget_history {
  restart on saving.outside_changes(@scene)
  @history.clear()
}

pub live grid = @sheet.over(@givens)
pub live faults = faults_in(@grid, @clues)
pub live is_solved = @puzzle is not none and solved_rows(@grid, @clues) is not none
pub live is_locked = @is_solved or @is_frozen

var picked = starting_cell()

// The draft can lose the row that was picked.
pub live selected = Cell { ..@picked, row: min(@picked.row, max(@grid.size - 1, 0)) }

// The cells typed in since the last Undo, Redo or move by hand, for Backspace to return to.
var trail = List<Cell>()

pub var is_penciling = false
pub live can_erase = can_change(@selected) and not is_empty(@selected)

fn starting_cell() -> Cell { first_gap(@grid) else Cell { row: 0, place: 0 } }

pub fn visit(next: Scene) {
  ringing.leave_door()
  @scene = next
  @history.clear()
  select(starting_cell())
}

pub fn is_given(cell: Cell) -> Bool { chime_at(@givens, cell) is not none }

pub fn can_change(cell: Cell) -> Bool { not @is_locked and not is_given(cell) }

// Whether the cell has neither a chime nor a note.
fn is_empty(cell: Cell) -> Bool {
  chime_at(@grid, cell) is none and @sheet.notes_at(cell).is_empty()
}

pub fn toggle_pencil() { @is_penciling = not @is_penciling }

pub fn select(cell: Cell) {
  @picked = cell
  @trail.clear()
}

pub fn move_selection(direction: Direction) { select(moved(@selected, direction, @grid.size)) }

// After a chime is placed, the selection moves along the row, so that its gaps can be filled in one
// go.
pub fn enter(chime: Chime) {
  ringing.echo(chime)
  cell = @selected
  if not can_change(cell) { return }
  if not @is_penciling {
    change(it => it.place(cell, chime))
    @trail.push(cell)
    @picked = gap_after(cell, @grid) else cell
  } else if chime_at(@grid, cell) is none {
    change(it => it.toggle_note(cell, chime))
    @trail.push(cell)
  }
}

// Puts a dragged chime in an empty spot, unless the puzzle has already placed it in that row.
pub fn lay(cell: Cell, chime: Chime, is_same_step: Bool = false) -> Bool {
  if chime_at(@grid, cell) is not none or @givens[cell.row].has(chime) { return false }
  ringing.echo(chime)
  change(it => it.place(cell, chime), is_same_step: is_same_step)
  true
}

// The selection goes to the hint's row, which brings the change into view.
pub fn follow(hint: Hint) {
  change(it => it = hint.followed_on(it))
  select(match hint {
    :mistake(cell, _) => cell
    :step(step) => Cell { row: step.row, place: @grid[step.row].find(none) else 0 }
  })
}

pub fn take_head_start() {
  if not @offers_head_start { return }
  change(it => it.has_head_start = true)
  if @head_start_row is some(row) { select(gap_nearest(row, @grid) else @selected) }
}

pub fn erase() {
  cell = @selected
  if can_change(cell) { change(it => it.erase(cell)) }
}

// As in text, this steps back to what was typed last, if any of that is still there.
pub fn backspace() {
  @picked = @trail.last_where(cell => not is_empty(cell)) else @selected
  erase()
}

pub fn start_over() {
  ringing.stop()
  change(it => it = Sheet {})
  select(starting_cell())
  @has_just_started_over = true
}

// Only a toast with a button goes when its task is stopped. So this has a blank one, which
// style.css hides.
task promise_undo {
  run while @has_just_started_over and @sheet.is_blank() and @can_undo

  promise = "The table is clear. Undo brings your chimes back, until you leave or reload."
  _ = await toasts.show_with_button(promise, "", duration: 5s)
}

pub fn undo_change() {
  @trail.clear()
  var earlier = copy (@work else return)
  if @can_undo and @history.undo(edit earlier) { save(earlier) }
}

pub fn redo_change() {
  @trail.clear()
  var later = copy (@work else return)
  if @can_redo and @history.redo(edit later) { save(later) }
}

// Replaces the whole table, as one step of Undo.
pub fn rewrite(changed: Work) {
  @trail.clear()
  take_step(changed)
}

fn change(make_change: fn(edit Sheet), is_same_step: Bool = false) {
  before = @work else return
  var changed = copy @sheet
  make_change(edit changed)
  take_step(before.with_sheet(changed), is_same_step: is_same_step)
}

fn take_step(changed: Work, is_same_step: Bool = false) {
  before = @work else return
  if changed == before { return }
  if not is_same_step { @history.record(before) }
  save(changed)
  if @is_solved { celebrate() }
}

// The wait lets the handler that placed the last chime finish with the focus first.
action celebrate() {
  restart if running

  ringing.ring_to_celebrate()
  await next_draw()
  Window.focus("welcome")
  Window.scroll_into_view("welcome")
}

fn save(changed: Work) {
  @has_just_started_over = false
  saving.record(changed, is_solved_by(changed.sheet()))
}
