// The hint solver finds the steps that the Hint button offers. It starts from the basic steps, and
// also crosses out each tune that another row has, so it finishes more than the street solver does.
//
// It may get stronger, but never weaker. A friend's link opens only if `follow_hints` finishes its
// door, so a weaker one would refuse links that have been sent.
import ./clue { Clue }
import ./following { follows_every_hint, takes_next_step }
import ./grid { Line, empty_line, fits, line_of }
import ./judge { answers, suits }
import ./puzzle { Puzzle }
import ./sheet { Sheet }
import ./shortlist { Option, Skill }
import ./step {
  Step, agreed_by, basic_step_in, is_certain, is_truthful, is_well_weighed, merged,
  step_by_shortlist,
}
import ./tune { Tune, chime_count }

// A hint starts from the basic step that takes the least skill, and then the least weighing, and is
// then the highest.
pub fn easiest_basic_step(grid: [Line], clues: [Clue]) -> Step? {
  claim if result is some(step) {
    is_certain(step, grid, clues) and is_well_weighed(step, grid, clues)
  }

  claim if result is some(step) { is_truthful(step, grid, clues) }

  for skill in Skill.all {
    var easiest: Step? = none
    for row in 1..grid.size - 1 {
      step = basic_step_in(grid, clues, row, skill) else continue
      if easiest is some(best) and best.effort() <= step.effort() { continue }
      easiest = step
    }

    if easiest is not none { return easiest }
  }

  none
}

// A basic step only notices the repeats that it needs, and only in the rows above it. The player
// can see them all, so a hint crosses out the rest too, which may settle more gaps.
fn cross_out_repeats(step: Step, grid: [Line]) -> Step {
  claim result.row == step.row
  claim every rows: List<Tune>, clues: List<Clue> {
    if answers(rows, grid, clues)
        and is_certain(step, grid, clues)
        and is_well_weighed(step, grid, clues) {
      fits(rows[step.row], result.found)
    }
  }

  claim every clues: List<Clue> {
    if is_well_weighed(step, grid, clues) and result.reason is :shortlist(options) {
      every option in options {
        if option.objection is none {
          suits(option.tune, grid, clues, step.row) and not grid.has(line_of(option.tune))
        }
      }
    }
  }

  claim every clues: List<Clue> {
    if is_well_weighed(step, grid, clues) and is_truthful(step, grid, clues) {
      is_truthful(result, grid, clues)
    }
  }

  :shortlist(weighed) = step.reason else return step
  options = weighed.map(option => crossed_if_repeated(option, grid))
  left = options.filter(option => option.objection is none).map(option => option.tune)
  prove every rows: List<Tune>, clues: List<Clue> {
    if answers(rows, grid, clues) and is_well_weighed(step, grid, clues) {
      left.has(rows[step.row])
    }
  } by {
    prove not grid.has(line_of(rows[step.row]))
    prove options.has(Option { tune: rows[step.row], objection: none })
  }

  Step { row: step.row, found: agreed_by(left, grid[step.row]), reason: :shortlist(options) }
}

fn crossed_if_repeated(option: Option, grid: [Line]) -> Option {
  if option.objection is not none { return option }
  other = grid.find(line_of(option.tune)) else return option
  Option { ..option, objection: :repeats(other) }
}

// Where no basic step is left, a row may still be settled by crossing out tunes that ring later.
fn step_by_later_rows(grid: [Line], clues: [Clue]) -> Step? {
  claim if result is some(step) {
    is_certain(step, grid, clues) and is_well_weighed(step, grid, clues)
  }

  claim if result is some(step) { is_truthful(step, grid, clues) }

  for row in 1..grid.size - 1 {
    if not grid[row].has(none) { continue }
    step = step_by_shortlist(grid, clues, row, :foresight) else continue
    if cross_out_repeats(step, grid).found != empty_line { return step }
  }

  none
}

// The step that the Hint button offers, where no chime is wrong.
pub fn next_step(grid: [Line], clues: [Clue]) -> Step? {
  // It fills a gap, so hints can't go on for ever.
  claim if result is some(step) {
    any place in 0..chime_count {
      grid[step.row][place] is none and step.found[place] is not none
    }
  }

  easiest = easiest_basic_step(grid, clues) else try step_by_later_rows(grid, clues)
  step = cross_out_repeats(easiest, grid)

  // If every tune is crossed out, the grid has no answer.
  if step.found == empty_line { none } else { step }
}

// What a player gets by following one hint after another, and doing nothing else.
pub fn follow_hints(givens: [Line], clues: [Clue]) -> List<Line> {
  claim every rows: List<Tune> {
    if answers(rows, givens, clues) { answers(rows, result, clues) }
  }

  // It's the very table that the Hint button leaves them with.
  claim every puzzle: Puzzle, sheets: List<Sheet> {
    if puzzle.givens == givens and puzzle.clues == clues and follows_every_hint(puzzle, sheets) {
      result == sheets[sheets.size - 1].over(givens)
    }
  }

  var grid: List<Line> = givens
  spec var round = 0
  while next_step(grid, clues) is some(step) {
    invariant every rows: List<Tune> {
      if answers(rows, givens, clues) { answers(rows, grid, clues) }
    }

    invariant every puzzle: Puzzle, sheets: List<Sheet> {
      if puzzle.givens == givens and puzzle.clues == clues and follows_every_hint(puzzle, sheets) {
        0 <= round < sheets.size and grid == sheets[round].over(givens)
      }
    }

    prove every puzzle: Puzzle, sheets: List<Sheet> {
      if puzzle.givens == givens and puzzle.clues == clues and follows_every_hint(puzzle, sheets) {
        round + 1 < sheets.size
          and sheets[round + 1].over(givens)
            == grid.with_item_at(step.row, merged(grid[step.row], step.found))
      }
    } by {
      takes_next_step(puzzle, sheets, round)
    }

    grid[step.row] = merged(grid[step.row], step.found)
    spec round += 1
  }

  prove every puzzle: Puzzle, sheets: List<Sheet> {
    if puzzle.givens == givens and puzzle.clues == clues and follows_every_hint(puzzle, sheets) {
      round == sheets.size - 1
    }
  } by {
    takes_next_step(puzzle, sheets, round)
  }

  grid
}
