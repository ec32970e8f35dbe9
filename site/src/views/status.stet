// One line that says how things stand.
import ../game
import ../moves
import ../rules/grid { gaps_in }
import ../setting
import ./disc { Sentence }

pub view Status() {
  live others = game.faults.size - 1

  <p class="standing" class.wrong={setting.is_stuck or not game.faults.is_empty()} role="status">
    if game.is_solved {
      "The bell is home again, and no tune came twice on the way."
    } else if setting.is_stuck {
      "No table fits these chimes."
    } else if setting.is_composing and setting.answer is not none {
      "The table is full, and keeps the rules."
    } else if game.faults.first() is some(fault) {
      <Sentence text={fault.text()}/>
      if @others > 0 { " There's more to mend, too." }
    } else if moves.is_penciling {
      "The pencil is on, so a chime that you strike in an empty spot is only a note."
    } else if game.grid == game.givens {
      "Pick an empty spot and strike a chime, or drag a chime along its path."
    } else {
      "{gaps_in(game.grid).with_noun("chime", "chimes")} to place."
    }
  </p>
}
