// The buttons under the chimes.
import icons { Icon }
import ../game
import ../hints
import ../history
import ../moves
import ../ringing

pub view Tools() {
  <div class="tools">
    <button aria-pressed={moves.is_penciling} on.click={moves.toggle_pencil()}>
      <Icon name={icons.pencil}/>"Pencil"
    </button>
    <button disabled={not moves.can_erase} on.click={moves.erase()}>
      <Icon name={icons.eraser}/>"Erase"
    </button>
    <button disabled={not history.can_undo} on.click={history.undo_step()}>
      <Icon name={icons.undo_2}/>"Undo"
    </button>
    <button disabled={not history.can_redo} on.click={history.redo_step()}>
      <Icon name={icons.redo_2}/>"Redo"
    </button>
    if game.puzzle is not none {
      <button disabled={game.is_solved} on.click={hints.ask()}>
        <Icon name={icons.lightbulb}/>"Hint"
      </button>
    }
    <button on.click={ringing.toggle_table()}>
      if ringing.is_ringing {
        <Icon name={icons.square}/>"Stop"
      } else {
        <Icon name={icons.bell_ring}/>"Ring all"
      }
    </button>
  </div>
}
