// Offers a door's head start, and then says which row it gave.
import ../game
import ./board { focus_selection }

pub view HeadStart() {
  if game.offers_head_start {
    <button class="small offer" on.click={take_it()}>"Head start"</button>
  }

  // This is there even when it's empty, so that a screen reader says what comes into it.
  <div class="named" aria-live="polite">
    if game.head_start_row is some(row) {
      <p class="head-start">"Head start: row {row + 1} is given."</p>
    }
  </div>
}

fn take_it() {
  game.take_head_start()
  focus_selection()
}
