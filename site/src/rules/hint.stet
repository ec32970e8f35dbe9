// A hint points out a mistake if there is one, and otherwise gives the easiest next step.
import ./deduce { Step, cross_out_repeats, easiest_step, is_truthful }
import ./grid { Cell, Line, chime_at, completes, fits, line_of, with_tune }
import ./judge { adds_no_fault, faults_in, suits }
import ./puzzle { Puzzle }
import ./tune { Chime, Tune, chime_count }

pub type Hint = mistake(Cell, Chime) | step(Step)

pub fn hint_for(puzzle: Puzzle, grid: [Line]) -> Hint? {
  require grid.size == puzzle.givens.size

  // A hint never leads away from the answer, or blames a chime that's right.
  claim if result is some(:step(step)) { fits(puzzle.answer.rows[step.row], step.found) }
  claim if result is some(:mistake(cell, chime)) {
    chime_at(grid, cell) == chime and puzzle.answer.rows[cell.row].chimes[cell.place] != chime
  }

  // Every reason that it gives is so.
  claim if result is some(:step(step)) { is_truthful(step, grid, puzzle.clues) }

  // A tune that's said to fit can be put in the row, and no rule will be marked as broken.
  claim if result is some(:step(step)) and step.reason is :shortlist(options) {
    every option in options {
      if option.objection is none {
        faults_in(with_tune(grid, step.row, option.tune), puzzle.clues).is_empty()
      }
    }
  }

  for row, line in grid {
    for place in 0..chime_count {
      if line[place] is some(chime) and chime != puzzle.answer.rows[row].chimes[place] {
        return :mistake(Cell { row, place }, chime)
      }
    }
  }

  prove completes(puzzle.answer.rows, grid)
  next = cross_out_repeats(try easiest_step(grid, puzzle.clues), grid)
  prove every tune: Tune {
    if suits(tune, grid, puzzle.clues, next.row) and not grid.has(line_of(tune)) {
      faults_in(with_tune(grid, next.row, tune), puzzle.clues).is_empty()
    }
  } by {
    adds_no_fault(puzzle.answer.rows, grid, puzzle.clues, next.row, tune)
  }

  :step(next)
}

pub fn Hint.row(self) -> Size {
  match self {
    :mistake(cell, _) => cell.row
    :step(step) => step.row
  }
}

// A hint stays up while the player acts on it, so long as the chimes that it rests on are there.
pub fn Hint.still_helps(self, asked_on: [Line], grid: [Line]) -> Bool {
  match self {
    :mistake(cell, chime) => chime_at(grid, cell) == chime
    :step(step) => keeps(grid, asked_on) and not keeps([grid[step.row]], [step.found])
  }
}

fn keeps(grid: [Line], earlier: [Line]) -> Bool {
  for row, line in earlier {
    for place in 0..chime_count {
      if line[place] is some(chime) and chime_at(grid, Cell { row, place }) != chime {
        return false
      }
    }
  }

  true
}
