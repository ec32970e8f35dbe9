// The door that the player is setting.
import json { Json }
import ./clue { Clue }
import ./design { RowCount }
import ./grid { Cell, Line, completes, empty_line, line_of }
import ./invitation { Name }
import ./judge { answers, solved_rows }
import ./peal { Peal }
import ./plan { Plan }
import ./search { Wanted, find_table }
import ./sheet { Sheet }
import ./tune { Tune, home_tune }

// `shown` and `clues` wait as they are while the setter goes back and changes the table.
pub data Draft is Json {
  rows: RowCount = 7,
  sheet: Sheet = Sheet {},
  is_choosing: Bool = false,
  shown: Set<Cell> = Set(),
  clues: List<Clue> = [],
  name: Name = "",
}

// The first and last rows, with nothing between them.
pub fn Draft.ends(self) -> List<Line> {
  List.filled_by(@rows, row => if 0 < row < @rows - 1 { empty_line } else { line_of(home_tune) })
}

pub fn Draft.grid(self) -> List<Line> { @sheet.over(@ends()) }

// It's none unless the table is full, and keeps the rules.
pub fn Draft.answer(self) -> Peal? { solved_rows(@grid(), []) }

// The sheet once the table has this many rows. They come and go just above the last.
pub fn Draft.sheet_for(self, rows: RowCount) -> Sheet {
  claim every cell: Cell {
    result.chimes.get(cell)
      == if cell.row < min(rows, @rows) - 1 { @sheet.chimes.get(cell) } else { none }
  }

  kept_rows = min(rows, @rows) - 1
  var sheet = copy @sheet
  sheet.chimes.retain((cell, _) => cell.row < kept_rows)
  sheet.notes.retain(note => note.cell.row < kept_rows)
  sheet
}

// The sheet after "Bring it home".
pub fn Draft.brought_home(self) -> Sheet? {
  // The table is full and keeps the rules, and has every chime that was there before.
  claim if result is some(sheet) {
    any rows: List<Tune> {
      answers(rows, @grid(), []) and sheet.over(@ends()) == rows.map(line_of)
    }
  }

  // It gives up only if that's impossible.
  claim every rows: List<Tune> {
    if answers(rows, @grid(), []) { result is not none }
  }

  tunes = try find_table(Wanted { grid: @grid() })
  var sheet = Sheet {}
  for row in 1..@rows - 1 {
    invariant every cell: Cell {
      if 0 < cell.row < row { sheet.chimes.get(cell) == tunes[cell.row].chimes[cell.place] }
    }

    sheet.place_all(row, line_of(tunes[row]))
  }

  prove every row in 0..@rows { sheet.over(@ends())[row] == line_of(tunes[row]) }
  prove answers(tunes, @grid(), []) and sheet.over(@ends()) == tunes.map(line_of)
  sheet
}

// A change to the table goes back to composing, and keeps all that was chosen.
pub fn Draft.with_table(self, rows: RowCount, sheet: Sheet) -> Draft {
  Draft { ..self, rows, sheet, is_choosing: false }
}

// It's none while the table is being composed.
pub fn Draft.plan(self) -> Plan? {
  if @is_choosing { Plan(try @answer(), @shown, @clues) } else { none }
}

pub fn Draft.is_inner(self, cell: Cell) -> Bool { 0 < cell.row < @rows - 1 }

// Goes on to choosing the clues, if the table is full and keeps the rules. What was chosen before
// is kept, apart from spots that have gone, and clues that are no longer true.
pub fn Draft.start_choosing(edit self) {
  claim @rows == old @rows and @sheet == old @sheet and @name == old @name
  claim every cell: Cell {
    if @is_inner(cell) { @shown.has(cell) == old @shown.has(cell) }
  }

  answer = @answer() else return
  @is_choosing = true
  @shown = Set.of(@shown.keys().filter(cell => @is_inner(cell)))
  @clues = Plan(answer, @shown, @clues).design.clues
}

pub fn Draft.toggle_shown(edit self, cell: Cell) {
  if @shown.has(cell) { _ = @shown.swap_remove(cell) } else if @is_inner(cell) { @shown.add(cell) }
}

// `seen` is the draft that the setter was looking at when they made the change.
pub fn Draft.record(edit self, seen: Draft, changed: Draft) {
  // Work that the setter hasn't seen is never replaced, and any other change is recorded.
  claim self == if old self == seen { changed } else { old self }

  if self == seen { self = changed }
}
