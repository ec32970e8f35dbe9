// The doorbell's five chimes, which are also the buttons that place them.
import ../game
import ../rules/tune { all_chimes }
import ./disc { Disc }

pub view Chimes() {
  <div class="chimes" role="group" aria-label="Chimes">
    for chime in all_chimes {
      <button class="plain hanger" aria-label="Chime {chime}" on.click={game.enter(chime)}>
        <span class="tube" style.--length="{chime}"><Disc chime={chime}/></span>
      </button>
    }
  </div>
}
