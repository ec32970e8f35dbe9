// The title, and the buttons that aren't about one puzzle.
import icons { Icon }
import ../game
import ../ringing

pub view Masthead() {
  <header class="masthead">
    <h1>"The Doorbell " <em>"Never Repeats"</em></h1>
    <button
      class="ghost icon"
      aria-label="Start over"
      data-tip="Start over"
      disabled={game.sheet.is_blank()}
      on.click={game.start_over()}
    >
      <Icon name={icons.rotate_ccw}/>
    </button>
    <button
      class="ghost icon"
      aria-label="Place chimes silently"
      aria-pressed={ringing.is_quiet}
      data-tip="Place chimes silently"
      on.click={ringing.toggle_quiet()}
    >
      <Icon name={if ringing.is_quiet { icons.volume_x } else { icons.volume_2 }}/>
    </button>
  </header>
}
