// A sheet is what the player has written at one door. It's kept apart from the puzzle's own chimes,
// so nothing that's done to it can disturb them.
import json { Json }
import ./grid { Cell, Line }
import ./tune { Chime, all_chimes, chime_count }

// A chime that's penciled in as a maybe. The rules take no notice of it.
pub data Note is Json { cell: Cell, chime: Chime }

// Only a door on the streets has a head start. Its row is among the puzzle's chimes, and not these.
pub data Sheet is Json {
  chimes: Map<Cell, Chime> = Map(),
  notes: Set<Note> = Set(),
  has_head_start: Bool = false,
}

pub fn Sheet.is_blank(self) -> Bool { self == Sheet {} }

pub fn Sheet.over(self, givens: [Line]) -> List<Line> {
  // A given chime is always there, and each other cell has what the player put in it.
  claim result.size == givens.size
  claim every row in 0..givens.size {
    every place in 0..chime_count {
      result[row][place]
        == if givens[row][place] is none {
          @chimes.get(Cell { row, place })
        } else {
          givens[row][place]
        }
    }
  }

  List.filled_by(givens.size, row => @line_over(givens[row], row))
}

fn Sheet.line_over(self, given: Line, row: Size) -> Line {
  var line = given
  for place in 0..chime_count {
    if given[place] is none { line[place] = @chimes.get(Cell { row, place }) }
  }

  line
}

// If the player has this chime elsewhere in the row, it moves. Notes that it settles are rubbed
// out.
pub fn Sheet.place(edit self, cell: Cell, chime: Chime) {
  claim @has_head_start == old @has_head_start
  claim @chimes.get(cell) == chime
  claim every other, had in old @chimes {
    if other != cell {
      (@chimes.get(other) == had) == (other.row != cell.row or had != chime)
    }
  }

  claim every other, has in @chimes { other == cell or (old @chimes).get(other) == has }
  claim every note: Note {
    is_settled = note.cell == cell or (note.cell.row == cell.row and note.chime == chime)
    @notes.has(note) == (old @notes.has(note) and not is_settled)
  }

  @chimes.retain((other, had) => other.row != cell.row or had != chime)
  @chimes[cell] = chime
  @notes.retain(note => note.cell != cell and (note.cell.row != cell.row or note.chime != chime))
}

// Places each chime that the line has, and leaves its gaps alone.
pub fn Sheet.place_all(edit self, row: Size, line: Line) {
  claim @has_head_start == old @has_head_start
  claim every cell: Cell {
    if has_no_chime_twice(line) {
      had = (old @chimes).get(cell)
      @chimes.get(cell) == if cell.row == row { overlaid(line, cell.place, had) } else { had }
    }
  }

  spec before = @chimes
  for place in 0..chime_count {
    invariant every cell: Cell {
      if has_no_chime_twice(line) {
        had = before.get(cell)
        @chimes.get(cell)
          == if cell.row == row { overlaid(line[..place], cell.place, had) } else { had }
      }
    }

    if line[place] is some(chime) { @place(Cell { row, place }, chime) }
  }
}

spec fn has_no_chime_twice(line: Line) -> Bool {
  every later in 0..chime_count {
    every earlier in 0..later { line[later] is none or line[earlier] != line[later] }
  }
}

// What's in a place once these chimes are in its row. A chime that's placed elsewhere has moved.
spec fn overlaid(placed: [Chime?], place: Size, had: Chime?) -> Chime? {
  if place < placed.size and placed[place] is not none {
    placed[place]
  } else if placed.has(had) {
    none
  } else {
    had
  }
}

pub fn Sheet.notes_at(self, cell: Cell) -> List<Chime> {
  all_chimes.filter(chime => @notes.has(Note { cell, chime }))
}

pub fn Sheet.toggle_note(edit self, cell: Cell, chime: Chime) {
  claim @has_head_start == old @has_head_start
  claim @chimes == old @chimes
  claim every any_note: Note {
    (@notes.has(any_note) != old @notes.has(any_note)) == (any_note == Note { cell, chime })
  }

  note = Note { cell, chime }
  if @notes.has(note) { _ = @notes.swap_remove(note) } else { @notes.add(note) }
}

pub fn Sheet.erase(edit self, cell: Cell) {
  claim @has_head_start == old @has_head_start
  claim every other: Cell {
    @chimes.get(other) == if other == cell { none } else { (old @chimes).get(other) }
  }

  claim every note: Note {
    @notes.has(note) == (old @notes.has(note) and note.cell != cell)
  }

  _ = @chimes.swap_remove(cell)
  @notes.retain(note => note.cell != cell)
}
