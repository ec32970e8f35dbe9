// The title, and the buttons that aren't about one puzzle.
import icons { Icon }
import ../address
import ../game
import ../ringing
import ../starting_over
import ./help { Help }

pub view Masthead() {
  var shows_help = false

  <header class="masthead">
    <h1>"The Doorbell " <em>"Never Repeats"</em></h1>
    <p class="tagline">
      "Five chimes, and a new tune for every visitor. Can you fill in the gaps?"
    </p>
    <div class="buttons">
      <a
        class="button ghost set"
        href={address.link_to_draft}
        aria-current={if game.scene == :draft { "page" }}
      >
        "Set a door"
      </a>
      <button
        class="ghost icon"
        aria-label="Choose a door"
        data-tip="Choose a door"
        on.click={Window.scroll_to("streets")}
      >
        <Icon name={icons.house}/>
      </button>
      <button
        class="ghost icon"
        aria-label="Start over"
        data-tip="Start over"
        disabled={game.sheet.is_blank()}
        on.click={starting_over.start_over()}
      >
        <Icon name={icons.rotate_ccw}/>
      </button>
      <button
        class="ghost icon"
        aria-label="Place chimes silently"
        aria-pressed={ringing.is_quiet}
        data-tip="Place chimes silently"
        on.click={ringing.toggle_quiet()}
      >
        <Icon name={if ringing.is_quiet { icons.volume_x } else { icons.volume_2 }}/>
      </button>
      <button
        class="ghost icon"
        aria-label="How to play"
        data-tip="How to play"
        on.click={@shows_help = true}
      >
        <Icon name={icons.circle_question_mark}/>
      </button>
    </div>
  </header>
  if @shows_help { <Help on.close={@shows_help = false}/> }
}
