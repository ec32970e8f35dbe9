// The puzzle that's being played.
import ./rules/compose { puzzle_at }
import ./rules/door { first_door }
import ./rules/grid { Cell, chime_at }

pub var door = first_door
pub live puzzle = puzzle_at(@door)
pub live grid = @puzzle.givens

pub fn is_given(cell: Cell) -> Bool { chime_at(@puzzle.givens, cell) is not none }
