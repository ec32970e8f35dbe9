// Dragging a chime lays its thread through the empty spots that it passes.
import ./game
import ./moves
import ./rules/cursor { cell_under }
import ./rules/grid { Cell, Line }
import ./rules/tune { Chime }

// `left` is the grid as this drag last left it. While that's still the grid, the drag adds to the
// same step of Undo.
pub data Drag { chime: Chime, start: Cell, pointer: Int, left: List<Line>? = none }

// The event is measured from the square where the drag started.
pub fn Drag.go_on(self, event: PointerEvent) -> Drag {
  if event.id != @pointer { return self }
  (across, down) = (event.x / event.width, event.y / event.height)
  cell = cell_under(@start, across, down, game.grid.size) else return self
  is_laid = moves.lay(cell, @chime, is_same_step: @left == game.grid)
  if is_laid { Drag { ..self, left: game.grid } } else { self }
}
