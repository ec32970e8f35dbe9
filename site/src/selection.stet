// The spot that's picked, and the trail that Backspace follows.
import ./game
import ./rules/cursor { Direction, first_gap, gap_after, moved }
import ./rules/grid { Cell }

var last_picked = starting_cell()

// If the table has lost the row that was picked, its last row stands in.
pub live cell = Cell { ..@last_picked, row: min(@last_picked.row, max(game.grid.size - 1, 0)) }

// The cells typed in since the last Undo, Redo or move by hand.
var trail = List<Cell>()

fn starting_cell() -> Cell { first_gap(game.grid) else Cell { row: 0, place: 0 } }

pub fn pick(wanted: Cell) {
  @last_picked = wanted
  forget_trail()
}

pub fn pick_first_gap() { pick(starting_cell()) }

pub fn move(direction: Direction) { pick(moved(@cell, direction, game.grid.size)) }

// Goes on along the row, so that its gaps can be filled in one go.
pub fn go_past(typed: Cell) { @last_picked = gap_after(typed, game.grid) else typed }

pub fn add_to_trail(typed: Cell) { @trail.push(typed) }

// As in text, this steps back to what was typed last, if any of that is still there.
pub fn step_back() {
  @last_picked = @trail.last_where(typed => not game.is_empty(typed)) else @cell
}

pub fn forget_trail() { @trail.clear() }
