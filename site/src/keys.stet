// The keyboard's shortcuts.
import widgets/shortcuts { Command }
import ./game
import ./hints
import ./history
import ./moves
import ./ringing
import ./rules/cursor { Direction }
import ./rules/tune { Chime }
import ./selection
import ./views/board

pub type Shortcut =
  | enter(Chime)
  | move(Direction)
  | backspace
  | erase
  | ring_row
  | ring_table
  | pencil
  | hint
  | undo
  | redo

const typing: List<Command<Shortcut>> = [
  Command { id: :enter(1), label: "Place chime 1", keys: "1" },
  Command { id: :enter(2), label: "Place chime 2", keys: "2" },
  Command { id: :enter(3), label: "Place chime 3", keys: "3" },
  Command { id: :enter(4), label: "Place chime 4", keys: "4" },
  Command { id: :enter(5), label: "Place chime 5", keys: "5" },
  Command { id: :move(:up), label: "Move up", keys: "up" },
  Command { id: :move(:down), label: "Move down", keys: "down" },
  Command { id: :move(:left), label: "Move left", keys: "left" },
  Command { id: :move(:right), label: "Move right", keys: "right" },
  Command { id: :backspace, label: "Take back a chime", keys: "backspace" },
  Command { id: :erase, label: "Erase", keys: "delete" },
]

// The help lists these one by one.
pub const others: List<Command<Shortcut>> = [
  Command { id: :ring_row, label: "Ring this row", keys: "r" },
  Command { id: :ring_table, label: "Ring every row, or stop", keys: "a" },
  Command { id: :pencil, label: "Pencil on or off", keys: "p" },
  Command { id: :hint, label: "Hint", keys: "h" },
  Command { id: :undo, label: "Undo", keys: "mod+z" },
  Command { id: :redo, label: "Redo", keys: "mod+shift+z" },
]

var listener = shortcuts.Listener()

// A list lets through the keys that it has no use for. A shortcut would then change the table
// behind it, and take away the focus that it needs to hear Escape.
fn is_list_open() -> Bool {
  not Window.find("[role=listbox], [role=menu]", "id").is_empty()
}

pub fn press(event: KeyEvent) {
  if game.scene == :bad_link or is_list_open() { return }
  shortcut = @listener.press(event, typing + others) else return
  if event.repeat and shortcut is not :move(_) | :undo | :redo { return }
  match shortcut {
    :enter(chime) => moves.enter(chime)
    :move(direction) => selection.move(direction)
    :backspace => moves.backspace()
    :erase => moves.erase()
    :ring_row => ringing.ring_row(selection.cell.row)
    :ring_table => ringing.toggle_table()
    :pencil => moves.toggle_pencil()
    :hint => return hints.ask()
    :undo => history.undo_step()
    :redo => history.redo_step()
  }

  board.focus_selection()
}
