// A plan is a finished table, with the chimes and clues that its setter has chosen to show.
import ./clue { Clue, possible_clues }
import ./design { Design }
import ./grid { Cell, Line, fits, gap_cells, is_full, line_of }
import ./hint_solver { follow_hints }
import ./judge { answers }
import ./peal { Peal }
import ./puzzle { has_home_ends }
import ./search { Wanted, find_table }
import ./tune { Tune, chime_count, home_tune }

pub type Plan { pub readonly answer: Peal, pub readonly design: Design }
  // Every chime that's shown, and every clue, is true of the table.
  claim answers(@answer.rows, @design.givens, @design.clues)
  claim has_home_ends(@design.givens)

// The first and last rows are always shown, and a clue that isn't true is left out.
pub fn Plan.new(answer: Peal, shown: Set<Cell>, clues: [Clue]) -> Plan {
  require answer.rows.first() == home_tune and answer.rows.last() == home_tune
  claim result.answer == answer
  claim every row in 1..answer.rows.size - 1 {
    every place in 0..chime_count {
      (result.design.givens[row][place] is not none) == shown.has(Cell { row, place })
    }
  }

  claim every clue in possible_clues(answer.rows.size) {
    result.design.clues.has(clue) == (clues.has(clue) and clue.holds_in(answer.rows))
  }

  givens = List.filled_by(answer.rows.size, row => shown_in(answer.rows, row, shown))
  Plan { answer, design: Design(givens, clues.filter(clue => clue.holds_in(answer.rows))) }
}

fn shown_in(rows: [Tune], row: Size, shown: Set<Cell>) -> Line {
  require row < rows.size
  claim fits(rows[row], result)
  claim if row == 0 or row == rows.size - 1 { result == line_of(rows[row]) }
  claim every place in 0..chime_count {
    if 0 < row < rows.size - 1 {
      (result[place] is not none) == shown.has(Cell { row, place })
    }
  }

  var line = line_of(rows[row])
  for place in 0..chime_count {
    if 0 < row < rows.size - 1 and not shown.has(Cell { row, place }) { line[place] = none }
  }

  line
}

pub fn Plan.true_clues(self) -> List<Clue> {
  claim every clue in result { clue.holds_in(@answer.rows) }

  possible_clues(@answer.rows.size).filter(clue => clue.holds_in(@answer.rows))
}

pub table Verdict | text: Str {
  nothing_left    | "Nothing is left to solve."
  ambiguous(Cell) | "More than one table fits."
  too_hard        | "One table fits, but hints can't finish it."
  ready           | "Ready to send."
}

pub fn Plan.verdict(self) -> Verdict {
  spec givens = @design.givens
  spec is_only_answer = every rows: List<Tune> {
    if answers(rows, givens, @design.clues) { rows == @answer.rows }
  }

  // It's the first verdict that applies.
  claim (result == :nothing_left) == is_full(givens)
  claim if result is :too_hard | :ready { is_only_answer }
  claim if result == :too_hard { not is_full(follow_hints(givens, @design.clues)) }

  // The marked spot is hidden, and another table that fits has a different chime there.
  claim if result is :ambiguous(cell) {
    cell.row < givens.size and givens[cell.row][cell.place] is none and any rows: List<Tune> {
      answers(rows, givens, @design.clues)
        and rows[cell.row].chimes[cell.place] != @answer.rows[cell.row].chimes[cell.place]
    }
  }

  // A door is ready just when it has something to solve and hints fill it, and so just when its
  // link would open.
  claim (result == :ready) == (not is_full(givens) and is_full(follow_hints(givens, @design.clues)))
  claim (result == :ready) == (@design.puzzle() is not none)

  gaps = gap_cells(@design.givens)
  if gaps.is_empty() { return :nothing_left }
  if @design.puzzle() is not none { return :ready }
  wanted = Wanted { grid: @design.givens, clues: @design.clues, besides: @answer.rows }
  other = find_table(wanted) else return :too_hard
  spot =
    gaps.first_where(it => other[it.row].chimes[it.place] != @answer.rows[it.row].chimes[it.place])
  :ambiguous(spot else panic("two tables differ somewhere"))
}

// The hidden chimes that "Show enough" shows.
pub fn Plan.enough(self) -> List<Cell> {
  // Hints finish the door with all of them, and don't without any one.
  claim is_full(@hinted_with(result))
  claim every cell in result { not is_full(@hinted_with(without(result, cell))) }

  var added = List<Cell>()
  loop {
    gaps = gap_cells(@hinted_with(added))
    if gaps.is_empty() { break }

    // Hints work inward from both ends, so a chime in the middle of what's left tells them most.
    added.push(gaps[gaps.size / 2])
  }

  // A chime that was added later can make an earlier one spare.
  while added.first_where(cell => gap_cells(@hinted_with(without(added, cell))).is_empty())
      is some(spare) {
    added = without(added, spare)
  }

  added
}

fn without(cells: [Cell], cell: Cell) -> List<Cell> { cells.filter(it => it != cell) }

// How far hints get if these chimes are shown too.
fn Plan.hinted_with(self, cells: [Cell]) -> List<Line> {
  var givens = copy @design.givens
  for cell in cells {
    givens[cell.row][cell.place] = @answer.rows[cell.row].chimes[cell.place]
  }

  follow_hints(givens, @design.clues)
}
