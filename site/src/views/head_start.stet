// Offers a door's head start, and then says which row it gave.
import ../game
import ../moves
import ./board { focus_selection }

pub view HeadStart() {
  if game.offers_head_start {
    <button class="offer" on.click={take_it()}>"Head start"</button>
  }

  // This is there even when it's empty, so that a screen reader says what comes into it.
  <div class="named" aria-live="polite">
    if game.head_start_row is some(row) {
      <p class="head-start">"Head start: row {row + 1} is given."</p>
    }
  </div>
}

// Showing the rows on each side shows this one too, and the gap that's picked.
fn take_it() {
  moves.take_head_start()
  focus_selection()
  row = game.head_start_row else return
  for beside in [row + 1, row - 1] { Window.scroll_into_view("row-{beside}") }
}
