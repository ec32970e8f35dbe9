// What a setter has while they compose, besides the chimes and the tools.
import widgets/menus
import ../game
import ../rules/design { RowCount, fewest_rows, most_rows }
import ../setting
import ./board { focus_selection }

pub view Composer() {
  <div class="composer">
    <menus.Select aria-label="Rows">
      view label() { "{game.grid.size} rows" }
      for rows in fewest_rows..=most_rows {
        <menus.Option selected={rows == game.grid.size} on.click={choose_rows(rows)}>
          "{rows} rows"
        </menus.Option>
      }
    </menus.Select>
    <button disabled={setting.answer is not none} on.click={bring_home()}>"Bring it home"</button>
    <button
      id="choose-clues"
      class="primary"
      disabled={setting.answer is none}
      on.click={
        setting.start_choosing()
        focus_selection()
      }
    >
      "Choose the clues"
    </button>
  </div>
}

// If the list's button kept the focus, the next chime that's typed would open it again.
fn choose_rows(rows: RowCount) {
  setting.choose_rows(rows)
  focus_selection()
}

// The button is disabled once it has worked, so the focus has to go on.
fn bring_home() {
  setting.bring_home()
  if setting.answer is not none { Window.focus("choose-clues") }
}
