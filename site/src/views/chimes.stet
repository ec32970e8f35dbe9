// The doorbell's five chimes, which are also the buttons that place them.
import ../moves
import ../ringing
import ../rules/tune { Chime, all_chimes }
import ./disc { Disc }

pub view Chimes() {
  <div class="chimes" role="group" aria-label="Chimes">
    for chime in all_chimes {
      <button class="plain hanger" aria-label="Chime {chime}" on.click={moves.enter(chime)}>
        <Tube key={ringing.strikes[chime - 1]} chime={chime}/>
      </button>
    }
  </div>
}

// It's drawn afresh at each strike, which starts its swing again.
view Tube(chime: Chime) {
  <span class="tube" class.struck={ringing.strikes[chime - 1] > 0} style.--length="{chime}">
    <Disc chime={chime}/>
  </span>
}
