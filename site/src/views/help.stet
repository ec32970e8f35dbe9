// Explains the game.
import widgets/dialog
import widgets/shortcuts
import ../keys
import ../rules/grid { Line }
import ./braid { Braid }
import ./disc { Disc }

pub view Help(on.close) {
  <dialog.Dialog class="help" aria-label="How to play" on.close={on.close()}>
    <h2 tabindex="-1" autofocus>"How to play"</h2>
    <p>
      "This doorbell plays its five chimes once for each visitor. Then it swaps one or two "
      "neighboring pairs, so the next visitor hears a new tune. It never repeats itself until it's "
      "back at the first. Each row is one tune, and you have to work out the missing chimes."
    </p>
    <div class="examples">
      <Example rows={[[1, 2, 3, 4, 5], [2, 1, 3, 5, 4]]} caption="Right: two pairs swap."/>
      <Example
        rows={[[1, 2, 3, 4, 5], [2, 3, 1, 4, 5]]}
        caption="Wrong: chime 1 moves two places."
      />
    </div>
    <ul>
      <li>
        "Pick a spot, then strike a chime or type its number. Or drag a chime up or down the table to lay its thread."
      </li>
      <li>"Press the bell beside any row to hear it."</li>
      <li>"Each door has one answer, and you never have to guess. A hint shows the next step."</li>
      <li>
        "For a gentler puzzle at any door on the streets, press “Head start” before you put in a "
        "chime or a note. It gives you one more whole row."
      </li>
    </ul>
    <h3>"Set a door of your own"</h3>
    <ol>
      <li>
        "Press “Set a door”, and compose a table of 5 to 13 rows. “Bring it home” fills any gaps."
      </li>
      <li>
        "Choose the clues. Press a chime to show or hide it, and add any true clue. You're told "
        "when the door is ready, and “Show enough” shows more chimes until it is."
      </li>
      <li>
        "Name it, and send its link. Any door that you open from a link is kept under “Friends' "
        "doors”, beside the streets."
      </li>
    </ol>
    <details>
      <summary>"Keys"</summary>
      <p>"The arrows move about the table, 1 to 5 place a chime, and Backspace takes one back."</p>
      <p>"While you choose a door's clues, Space or Enter shows or hides a chime."</p>
      <shortcuts.Sheet commands={keys.others}/>
    </details>
    <footer><button class="primary" on.click={on.close()}>"Got it"</button></footer>
  </dialog.Dialog>
}

view Example(rows: List<Line>, caption: Str) {
  <figure>
    <div class="example" aria-hidden="true">
      <Braid grid={rows}/>
      for row, line in rows key row {
        for place, placed in line key place {
          if placed is some(chime) { <Disc chime={chime}/> }
        }
      }
    </div>
    <figcaption>{caption}</figcaption>
  </figure>
}
