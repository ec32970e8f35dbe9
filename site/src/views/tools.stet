// The buttons under the chimes.
import icons { Icon }
import ../game
import ../hints
import ../ringing

pub view Tools() {
  <div class="tools">
    <button aria-pressed={game.is_penciling} on.click={game.toggle_pencil()}>
      <Icon name={icons.pencil}/>"Pencil"
    </button>
    <button disabled={not game.can_erase} on.click={game.erase()}>
      <Icon name={icons.eraser}/>"Erase"
    </button>
    <button disabled={not game.can_undo} on.click={game.undo_change()}>
      <Icon name={icons.undo_2}/>"Undo"
    </button>
    <button disabled={not game.can_redo} on.click={game.redo_change()}>
      <Icon name={icons.redo_2}/>"Redo"
    </button>
    if game.puzzle is not none {
      <button disabled={game.is_solved} on.click={hints.ask()}>
        <Icon name={icons.lightbulb}/>"Hint"
      </button>
    }
    <button on.click={ringing.toggle_table()}>
      if ringing.is_ringing {
        <Icon name={icons.square}/>"Stop"
      } else {
        <Icon name={icons.bell_ring}/>"Ring all"
      }
    </button>
  </div>
}
