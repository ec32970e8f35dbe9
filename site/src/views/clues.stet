// What the player has to go on: this door's clues, and the rules of every door.
import ../game
import ../rules/clue { Clue }
import ../setting
import ./disc { Sentence }

pub view Clues() {
  <section class="clues side-panel">
    <h2>"Clues for this door"</h2>
    <ul>
      for clue in game.clues if not clue.is_mark() key clue {
        <li class="clue" class.broken={is_broken(clue)}><Sentence text={clue.text()}/></li>
      }
      if game.clues.any(clue => clue.is_mark()) {
        <li class="key">
          "Between two rows, " <span class="swap-mark">"×"</span> " means that one pair swaps, and "
          <span class="swap-mark">"××"</span> " that two do."
        </li>
      }
      if game.clues.is_empty() {
        <li class="key">"There are none but the chimes in the table."</li>
      }
      if game.puzzle?.decoy is not none {
        <li class="key echo">"At least one step here depends on avoiding an earlier tune."</li>
      }
    </ul>
  </section>
}

// The draft has this in place of its clues. At the second step it's CluePicker that has to stay at
// hand, so that becomes the side panel, and this scrolls with the page.
pub view Guide() {
  if setting.is_choosing {
    <section>
      <h2>"Step 2 · Choose the clues"</h2>
      <p class="key">"Press a chime to show or hide it. Your friend has to find the faint ones."</p>
    </section>
  } else {
    <section class="side-panel">
      <h2>"Step 1 · Compose"</h2>
      <p class="key">
        "Weave any braid that keeps the rules. “Bring it home” fills the gaps that you leave."
      </p>
    </section>
  }
}

pub fn is_broken(clue: Clue) -> Bool {
  game.faults.any(fault => fault is :broken(_, it) and it == clue)
}

pub view Rules() {
  <section class="rules">
    <h2>"At every door"</h2>
    <ul>
      <li>"Each row has every chime once."</li>
      <li>"From one row to the next, neighbors swap, so no chime moves more than one place."</li>
      <li>"No tune comes twice. Only the first and last rows match."</li>
    </ul>
  </section>
}
