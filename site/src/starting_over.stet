// Start over, which doesn't ask first, and so says that Undo takes it back.
import widgets/toasts
import ./game
import ./history
import ./moves
import ./ringing

// What history.save_count was just after the last Start over.
var count_when_cleared: Int? = none
live is_last_save = @count_when_cleared == history.save_count

pub fn start_over() {
  ringing.stop()
  moves.clear()
  @count_when_cleared = history.save_count
}

// Only a toast with a button goes when its task is stopped. So this has a blank one, which
// style.css hides.
task promise_undo {
  run while @is_last_save and game.sheet.is_blank() and history.can_undo

  promise = "The table is clear. Undo brings your chimes back, until you leave or reload."
  _ = await toasts.show_with_button(promise, "", duration: 5s)
}
