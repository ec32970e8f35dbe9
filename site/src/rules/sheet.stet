// A sheet is what the player has written at one door. It's kept apart from the puzzle's own chimes,
// so nothing that's done to it can disturb them.
import json { Json }
import ./grid { Cell, Line }
import ./tune { Chime, all_chimes, chime_count }

// A chime that's penciled in as a maybe. The rules take no notice of it.
pub data Note is Json { cell: Cell, chime: Chime }

pub data Sheet is Json { chimes: Map<Cell, Chime> = Map(), notes: Set<Note> = Set() }

pub fn Sheet.is_blank(self) -> Bool { self == Sheet {} }

pub fn Sheet.over(self, givens: [Line]) -> List<Line> {
  // A given chime is always there, and each other cell has what the player put in it.
  claim result.size == givens.size
  claim every row in 0..givens.size {
    every place in 0..chime_count {
      result[row][place]
        == if givens[row][place] is none {
          @chimes.get(Cell { row, place })
        } else {
          givens[row][place]
        }
    }
  }

  List.filled_by(givens.size, row => @line_over(givens[row], row))
}

fn Sheet.line_over(self, given: Line, row: Size) -> Line {
  var line = given
  for place in 0..chime_count {
    if given[place] is none { line[place] = @chimes.get(Cell { row, place }) }
  }

  line
}

// If the player has this chime elsewhere in the row, it moves. Notes that it settles are rubbed
// out.
pub fn Sheet.place(edit self, cell: Cell, chime: Chime) {
  claim @chimes.get(cell) == chime
  claim every other, had in old @chimes {
    if other != cell {
      (@chimes.get(other) == had) == (other.row != cell.row or had != chime)
    }
  }

  @chimes.retain((other, had) => other.row != cell.row or had != chime)
  @chimes[cell] = chime
  @notes.retain(note => note.cell != cell and (note.cell.row != cell.row or note.chime != chime))
}

pub fn Sheet.notes_at(self, cell: Cell) -> List<Chime> {
  all_chimes.filter(chime => @notes.has(Note { cell, chime }))
}

pub fn Sheet.toggle_note(edit self, cell: Cell, chime: Chime) {
  note = Note { cell, chime }
  if @notes.has(note) { _ = @notes.swap_remove(note) } else { @notes.add(note) }
}

pub fn Sheet.erase(edit self, cell: Cell) {
  _ = @chimes.swap_remove(cell)
  @notes.retain(note => note.cell != cell)
}
