// What happens when a move solves the door.
import ./ringing

// The wait lets the handler that placed the last chime finish with the focus first.
pub action celebrate() {
  restart if running

  ringing.ring_to_celebrate()
  await next_draw()
  Window.focus("welcome")
  Window.scroll_into_view("welcome")
}
