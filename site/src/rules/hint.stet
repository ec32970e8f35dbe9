// A hint points out a mistake if there is one, and otherwise gives the easiest next step.
import ./grid { Cell, Line, chime_at, completes, fits, line_of, with_tune }
import ./hint_solver { next_step }
import ./judge { adds_no_fault, faults_in, suits }
import ./puzzle { Puzzle }
import ./sheet { Sheet }
import ./step { Step, is_truthful }
import ./tune { Chime, Tune, chime_count }

pub type Hint = mistake(Cell, Chime) | step(Step)

// Whether the hint is right about the puzzle's answer, which stays so whatever the player does
// next.
pub fn is_right(hint: Hint, puzzle: Puzzle) -> Bool {
  hint.row() < puzzle.givens.size and match hint {
    :mistake(cell, chime) => puzzle.answer.rows[cell.row].chimes[cell.place] != chime
    :step(step) => fits(puzzle.answer.rows[step.row], step.found)
  }
}

pub fn hint_for(puzzle: Puzzle, grid: [Line]) -> Hint? {
  require grid.size == puzzle.givens.size

  // A hint never leads away from the answer, or blames a chime that's right.
  claim if result is some(hint) { is_right(hint, puzzle) }
  claim if result is some(:mistake(cell, chime)) {
    chime_at(grid, cell) == chime and puzzle.answer.rows[cell.row].chimes[cell.place] != chime
  }

  // If any chime is wrong, that's pointed out first.
  claim (result is some(:mistake(_, _))) == not completes(puzzle.answer.rows, grid)

  // Otherwise it's the table's next step.
  claim if completes(puzzle.answer.rows, grid) {
    result == next_step(grid, puzzle.clues).map(step => Hint.step(step))
  }

  // Every reason that it gives is so.
  claim if result is some(:step(step)) { is_truthful(step, grid, puzzle.clues) }

  // A tune that's said to fit can be put in the row, and no rule will be marked as broken.
  claim if result is some(:step(step)) and step.reason is :shortlist(options) {
    every option in options {
      if option.objection is none {
        faults_in(with_tune(grid, step.row, option.tune), puzzle.clues).is_empty()
      }
    }
  }

  for row, line in grid {
    for place in 0..chime_count {
      if line[place] is some(chime) and chime != puzzle.answer.rows[row].chimes[place] {
        return :mistake(Cell { row, place }, chime)
      }
    }
  }

  prove completes(puzzle.answer.rows, grid)
  next = try next_step(grid, puzzle.clues)
  prove every tune: Tune {
    if suits(tune, grid, puzzle.clues, next.row) and not grid.has(line_of(tune)) {
      faults_in(with_tune(grid, next.row, tune), puzzle.clues).is_empty()
    }
  } by {
    adds_no_fault(puzzle.answer.rows, grid, puzzle.clues, next.row, tune)
  }

  :step(next)
}

pub fn Hint.row(self) -> Size {
  match self {
    :mistake(cell, _) => cell.row
    :step(step) => step.row
  }
}

// The sheet after "Fill it in" or "Take it out". The player may have gone on since they asked, so
// this takes any sheet at all.
pub fn Hint.followed_on(self, sheet: Sheet) -> Sheet {
  // It does what the hint says, and changes no other chime.
  claim every puzzle: Puzzle, cell: Cell {
    if is_right(self, puzzle) {
      result.chimes.get(cell) == @leaves(cell, sheet.chimes.get(cell))
    }
  }

  claim result.has_head_start == sheet.has_head_start

  var changed = copy sheet
  match self {
    :mistake(cell, chime) => if sheet.chimes.get(cell) == chime { changed.erase(cell) }
    :step(step) => changed.place_all(step.row, step.found)
  }

  changed
}

// What following the hint leaves in a cell that had `was` in it.
pub spec fn Hint.leaves(self, cell: Cell, was: Chime?) -> Chime? {
  match self {
    :mistake(at, chime) => if cell == at and was == chime { none } else { was }
    :step(step) => if cell.row != step.row {
      was
    } else if step.found[cell.place] is not none {
      step.found[cell.place]
    } else if step.found.has(was) {
      none  // The chime has moved to its right place.
    } else {
      was
    }
  }
}

// The hint was asked for on one table, and the sheet is whatever the player has written by now.
pub proof fn following_does_no_harm(
  puzzle: Puzzle,
  asked_on: [Line],
  hint: Hint,
  sheet: Sheet,
  followed: Sheet,
) {
  require asked_on.size == puzzle.givens.size and hint_for(puzzle, asked_on) == hint
  require identical(followed, hint.followed_on(sheet))

  spec before = sheet.over(puzzle.givens)
  spec now = followed.over(puzzle.givens)

  // The table never loses a right chime, or gains a wrong one.
  claim every row in 0..now.size {
    every place in 0..chime_count {
      is_no_worse(now[row][place], before[row][place], puzzle.answer.rows[row].chimes[place])
    }
  }

  // The hint's chimes are in the table, or the wrong one is out.
  claim match hint {
    :mistake(cell, chime) => chime_at(now, cell) != chime
    :step(step) => every place in 0..chime_count {
      step.found[place] is none or now[step.row][place] == step.found[place]
    }
  }

  prove is_right(hint, puzzle)
  prove every row in 0..now.size {
    every place in 0..chime_count {
      is_no_worse(now[row][place], before[row][place], puzzle.answer.rows[row].chimes[place])
    }
  } by {
    leaves_no_worse(puzzle, hint, Cell { row, place }, sheet.chimes.get(Cell { row, place }))
  }
}

proof fn leaves_no_worse(puzzle: Puzzle, hint: Hint, cell: Cell, was: Chime?) {
  require is_right(hint, puzzle) and cell.row < puzzle.givens.size
  claim is_no_worse(hint.leaves(cell, was), was, puzzle.answer.rows[cell.row].chimes[cell.place])
}

spec fn is_no_worse(now: Chime?, before: Chime?, right: Chime) -> Bool {
  now == before or (before != right and (now is none or now == right))
}

// A hint stays up while the player acts on it, so long as the chimes that it rests on are there.
pub fn Hint.still_helps(self, asked_on: [Line], grid: [Line]) -> Bool {
  match self {
    :mistake(cell, chime) => chime_at(grid, cell) == chime
    :step(step) => keeps(grid, asked_on) and not keeps([grid[step.row]], [step.found])
  }
}

fn keeps(grid: [Line], earlier: [Line]) -> Bool {
  for row, line in earlier {
    for place in 0..chime_count {
      if line[place] is some(chime) and chime_at(grid, Cell { row, place }) != chime {
        return false
      }
    }
  }

  true
}
