// The buttons under the chimes.
import icons { Icon }
import ../game
import ../hints
import ../ringing
import ../rules/grid { chime_at }

pub view Tools() {
  live can_erase = game.can_change(game.selected) and chime_at(game.grid, game.selected) is not none

  <div class="tools">
    <button disabled={not @can_erase} on.click={game.erase()}>
      <Icon name={icons.eraser}/>"Erase"
    </button>
    <button disabled={not game.can_undo} on.click={game.undo_change()}>
      <Icon name={icons.undo_2}/>"Undo"
    </button>
    <button disabled={not game.can_redo} on.click={game.redo_change()}>
      <Icon name={icons.redo_2}/>"Redo"
    </button>
    <button disabled={game.is_solved} on.click={hints.ask()}>
      <Icon name={icons.lightbulb}/>"Hint"
    </button>
    <button on.click={ringing.toggle_table()}>
      if ringing.is_ringing {
        <Icon name={icons.square}/>"Stop"
      } else {
        <Icon name={icons.bell_ring}/>"Ring all"
      }
    </button>
  </div>
}
