// The door that the puzzle belongs to. It opens when the table is right.
import icons { Icon }
import ../game
import ../ringing
import ../rules/grid { chime_at }
import ../rules/tune { Chime, all_chimes }
import ./residents { resident_at }

pub view Porch() {
  live street = if game.scene is :street(door) { door.street.name } else { "friends" }

  <div class="porch street-{@street}" class.open={game.is_solved}>
    <div class="front">
      <Doorway/>
      if game.is_solved {
        <span class="resident"><Icon name={resident_at(game.scene).icon}/></span>
      }
      <button
        class="plain push"
        aria-label="Ring the doorbell"
        data-tip="Each press rings the next row"
        on.click={ringing.ring_for_visitor()}
      ></button>
    </div>
    <div class="plate">
      <h2 dir="auto">{game.scene.title()}</h2>
      // On a small screen the rules are out of sight, so the gist of them is here.
      <p class="gist">"Neighbors swap from row to row, and no tune comes twice."</p>
    </div>
  </div>
}

view Doorway() {
  live sounding = if ringing.playhead is some(cell) { chime_at(game.grid, cell) } else { none }

  <svg viewBox="0 0 320 200" aria-hidden="true">
    <defs>
      <pattern id="bricks" width="32" height="20" patternUnits="userSpaceOnUse">
        <path class="mortar" d="M0 .5h32M0 10.5h32M8 0v10M24 10v10"/>
      </pattern>
      <radialGradient id="lamplight">
        <stop offset="0" stop-color="#ffd98a" stop-opacity="0.5"/>
        <stop offset="1" stop-color="#ffd98a" stop-opacity="0"/>
      </radialGradient>
    </defs>
    <rect class="wall" width="320" height="200"/>
    <rect width="320" height="200" fill="url(#bricks)"/>
    <circle cx="76" cy="72" r="85" fill="url(#lamplight)"/>
    <path class="lantern" d="M68 62h16l-3 22H71z"/>
    <path class="iron" d="M65 62l11-9 11 9zM76 53v-6M71 84h10M76 84v7"/>
    <path class="frame" d="M112 188V58a48 48 0 0 1 96 0v130z"/>
    for chime in all_chimes { <Pane chime={chime} is_lit={@sounding == chime}/> }
    <rect class="hall" x="120" y="63" width="80" height="125"/>
    <g class="leaf">
      <rect class="paint" x="120" y="63" width="80" height="125"/>
      <path
        class="panels"
        d="M130 104h25v30h-25zM165 104h25v30h-25zM130 143h25v35h-25zM165 143h25v35h-25z"
      />
      if game.scene is :street(door) {
        <text class="numeral" x="160" y="92">"{door.number}"</text>
      } else {
        <path class="heart" d="M160 95l-9-9a5.6 5.6 0 1 1 9-6.6a5.6 5.6 0 1 1 9 6.6z"/>
      }
      <circle class="knob" cx="194" cy="138" r="3"/>
    </g>
    <path class="step" d="M102 188h116v6h10v6H92v-6h10z"/>
    <path class="leaves" d="M52 170a19 19 0 1 1 20 0zM258 170a19 19 0 1 1 20 0z"/>
    <path
      class="pots"
      d="M48 176h28l-4 24H52zM254 176h28l-4 24h-20zM60 168h4v8h-4zM266 168h4v8h-4z"
    />
  </svg>
}

// The fanlight has a pane for each chime, which glows as it rings.
view Pane(chime: Chime, is_lit: Bool) {
  <path
    class="pane chime-{chime}"
    class.lit={is_lit}
    d="M160 58H120A40 40 0 0 1 127.64 34.49z"
    transform="rotate({(chime - 1) * 36} 160 58)"
  />
}
