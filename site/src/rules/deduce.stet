// Solves a grid in steps that a person could follow. Hints are these steps, and a puzzle is only
// set if they finish it, so nobody has to guess.
import ./clue { Clue }
import ./following { follows_every_hint, takes_next_step }
import ./grid { Line, empty_line, fits, line_of }
import ./judge { answers, suits }
import ./puzzle { Puzzle }
import ./reach { is_within_reach, reach_in }
import ./sheet { Sheet }
import ./shortlist { Option, Skill, can_come_to, is_true_of, objection_to, shortlist }
import ./tune { Chime, Tune, all_chimes, chime_count }

// A full row has seven neighbors, and nobody is asked to weigh more tunes than that at once.
const longest_shortlist = 7

pub type Reason = only_place(Chime) | shortlist(List<Option>)

// `found` has just the chimes that the step adds to its row.
pub data Step { row: Size, found: Line, reason: Reason }

// Whether every answer to the grid has the step's chimes where the step puts them.
pub spec fn is_certain(step: Step, grid: [Line], clues: [Clue]) -> Bool {
  step.row < grid.size and every rows: List<Tune> {
    if answers(rows, grid, clues) { fits(rows[step.row], step.found) }
  }
}

// Whether the step's list, if it has one, leaves every answer's tune, and none that doesn't suit.
pub spec fn is_well_weighed(step: Step, grid: [Line], clues: [Clue]) -> Bool {
  if step.reason is :shortlist(options) {
    step.row < grid.size
      and grid[step.row].has(none)
      and (every option in options {
        option.objection is not none or suits(option.tune, grid, clues, step.row)
      })
      and every rows: List<Tune> {
        if answers(rows, grid, clues) {
          options.has(Option { tune: rows[step.row], objection: none })
        }
      }
  }
}

// Whether each reason that the step gives is so. A chime that's said to have one place to go has no
// other, and a list has every tune that swaps can bring to the row.
pub spec fn is_truthful(step: Step, grid: [Line], clues: [Clue]) -> Bool {
  0 < step.row < grid.size - 1 and match step.reason {
    :only_place(chime) => every tune: Tune {
      if is_within_reach(tune, grid, step.row) { step.found[tune.place_of(chime)] == chime }
    }
    :shortlist(options) => (every option in options {
      if option.objection is some(objection) {
        is_true_of(objection, option.tune, grid, clues, step.row)
      }
    })
      and every tune: Tune {
        if can_come_to(tune, grid, step.row) { options.any(option => option.tune == tune) }
      }
  }
}

// The step that takes the least skill, and then the least weighing, and is then the highest.
pub fn easiest_step(grid: [Line], clues: [Clue]) -> Step? {
  claim if result is some(step) {
    is_certain(step, grid, clues) and is_well_weighed(step, grid, clues)
  }

  claim if result is some(step) { is_truthful(step, grid, clues) }

  for skill in Skill.all {
    var easiest: Step? = none
    for row in 1..grid.size - 1 {
      step = step_in(grid, clues, row, skill) else continue
      if easiest is some(best) and best.effort() <= step.effort() { continue }
      easiest = step
    }

    if easiest is not none { return easiest }
  }

  none
}

fn Step.effort(self) -> Int {
  match @reason {
    :only_place(_) => 0
    :shortlist(options) => options.size
  }
}

// A step only notices the repeats that it needs, and only in the rows above it. The player can see
// them all, so a hint crosses out the rest too, which may settle more gaps. Puzzles are made
// without this, since it would change them.
fn cross_out_repeats(step: Step, grid: [Line]) -> Step {
  claim result.row == step.row
  claim every rows: List<Tune>, clues: List<Clue> {
    if answers(rows, grid, clues)
        and is_certain(step, grid, clues)
        and is_well_weighed(step, grid, clues) {
      fits(rows[step.row], result.found)
    }
  }

  claim every clues: List<Clue> {
    if is_well_weighed(step, grid, clues) and result.reason is :shortlist(options) {
      every option in options {
        if option.objection is none {
          suits(option.tune, grid, clues, step.row) and not grid.has(line_of(option.tune))
        }
      }
    }
  }

  claim every clues: List<Clue> {
    if is_well_weighed(step, grid, clues) and is_truthful(step, grid, clues) {
      is_truthful(result, grid, clues)
    }
  }

  :shortlist(weighed) = step.reason else return step
  options = weighed.map(option => crossed_if_repeated(option, grid))
  left = options.filter(option => option.objection is none).map(option => option.tune)
  prove every rows: List<Tune>, clues: List<Clue> {
    if answers(rows, grid, clues) and is_well_weighed(step, grid, clues) {
      left.has(rows[step.row])
    }
  } by {
    prove not grid.has(line_of(rows[step.row]))
    prove options.has(Option { tune: rows[step.row], objection: none })
  }

  Step { row: step.row, found: agreed_by(left, grid[step.row]), reason: :shortlist(options) }
}

fn crossed_if_repeated(option: Option, grid: [Line]) -> Option {
  if option.objection is not none { return option }
  other = grid.find(line_of(option.tune)) else return option
  Option { ..option, objection: :repeats(other) }
}

// Where no other step is left, a row may still be settled by crossing out tunes that ring later.
fn step_by_later_rows(grid: [Line], clues: [Clue]) -> Step? {
  claim if result is some(step) {
    is_certain(step, grid, clues) and is_well_weighed(step, grid, clues)
  }

  claim if result is some(step) { is_truthful(step, grid, clues) }

  for row in 1..grid.size - 1 {
    if not grid[row].has(none) { continue }
    step = step_by_shortlist(grid, clues, row, :foresight) else continue
    if cross_out_repeats(step, grid).found != empty_line { return step }
  }

  none
}

// The step that the Hint button offers, where no chime is wrong.
pub fn next_step(grid: [Line], clues: [Clue]) -> Step? {
  // It fills a gap, so hints can't go on for ever.
  claim if result is some(step) {
    any place in 0..chime_count {
      grid[step.row][place] is none and step.found[place] is not none
    }
  }

  easiest = easiest_step(grid, clues) else try step_by_later_rows(grid, clues)
  step = cross_out_repeats(easiest, grid)

  // If every tune is crossed out, the grid has no answer.
  if step.found == empty_line { none } else { step }
}

// What a player gets by following one hint after another, and doing nothing else.
pub fn follow_hints(givens: [Line], clues: [Clue]) -> List<Line> {
  claim every rows: List<Tune> {
    if answers(rows, givens, clues) { answers(rows, result, clues) }
  }

  // It's the very table that the Hint button leaves them with.
  claim every puzzle: Puzzle, sheets: List<Sheet> {
    if puzzle.givens == givens and puzzle.clues == clues and follows_every_hint(puzzle, sheets) {
      result == sheets[sheets.size - 1].over(givens)
    }
  }

  var grid: List<Line> = givens
  spec var round = 0
  while next_step(grid, clues) is some(step) {
    invariant every rows: List<Tune> {
      if answers(rows, givens, clues) { answers(rows, grid, clues) }
    }

    invariant every puzzle: Puzzle, sheets: List<Sheet> {
      if puzzle.givens == givens and puzzle.clues == clues and follows_every_hint(puzzle, sheets) {
        0 <= round < sheets.size and grid == sheets[round].over(givens)
      }
    }

    prove every puzzle: Puzzle, sheets: List<Sheet> {
      if puzzle.givens == givens and puzzle.clues == clues and follows_every_hint(puzzle, sheets) {
        round + 1 < sheets.size
          and sheets[round + 1].over(givens)
            == grid.with_item_at(step.row, merged(grid[step.row], step.found))
      }
    } by {
      takes_next_step(puzzle, sheets, round)
    }

    grid[step.row] = merged(grid[step.row], step.found)
    spec round += 1
  }

  prove every puzzle: Puzzle, sheets: List<Sheet> {
    if puzzle.givens == givens and puzzle.clues == clues and follows_every_hint(puzzle, sheets) {
      round == sheets.size - 1
    }
  } by {
    takes_next_step(puzzle, sheets, round)
  }

  grid
}

// Takes steps until there are none left at this skill.
pub fn work_out(givens: [Line], clues: [Clue], skill: Skill) -> List<Line> {
  claim every rows: List<Tune> {
    if answers(rows, givens, clues) { answers(rows, result, clues) }
  }

  var grid: List<Line> = givens, is_moving = true
  while is_moving {
    invariant every rows: List<Tune> {
      if answers(rows, givens, clues) { answers(rows, grid, clues) }
    }

    is_moving = false
    for row in 1..givens.size - 1 {
      step = step_in(grid, clues, row, skill) else continue
      grid[row] = merged(grid[row], step.found)
      is_moving = true
    }
  }

  grid
}

pub fn merged(line: Line, found: Line) -> Line {
  claim every tune: Tune {
    if fits(tune, line) and fits(tune, found) { fits(tune, result) }
  }

  claim every place in 0..chime_count {
    result[place] == if found[place] is none { line[place] } else { found[place] }
  }

  var both = line
  for place in 0..chime_count {
    if found[place] is not none { both[place] = found[place] }
  }

  both
}

fn step_in(grid: [Line], clues: [Clue], row: Size, skill: Skill) -> Step? {
  require 0 < row < grid.size - 1
  claim if result is some(step) { step.row == row and is_certain(step, grid, clues) }
  claim if result is some(step) { is_well_weighed(step, grid, clues) }
  claim if result is some(step) { is_truthful(step, grid, clues) }

  if not grid[row].has(none) { return none }
  if step_by_reach(grid, clues, row) is some(step) { return step }
  step = try step_by_shortlist(grid, clues, row, skill)
  if step.found == empty_line { none } else { step }
}

fn step_by_reach(grid: [Line], clues: [Clue], row: Size) -> Step? {
  require 0 < row < grid.size - 1
  claim if result is some(step) { step.row == row and is_certain(step, grid, clues) }
  claim if result is some(step) { is_well_weighed(step, grid, clues) }
  claim if result is some(step) { is_truthful(step, grid, clues) }

  reach = reach_in(grid, row)
  for chime in all_chimes {
    place = reach.only_place(chime) else continue
    if grid[row][place] is not none { continue }
    var found = empty_line
    found[place] = chime
    return Step { row, found, reason: :only_place(chime) }
  }

  none
}

// The step may find no chime.
fn step_by_shortlist(grid: [Line], clues: [Clue], row: Size, skill: Skill) -> Step? {
  require 0 < row < grid.size - 1 and grid[row].has(none)
  claim if result is some(step) { step.row == row and is_certain(step, grid, clues) }
  claim if result is some(step) { is_well_weighed(step, grid, clues) }
  claim if result is some(step) { is_truthful(step, grid, clues) }

  tunes = shortlist(grid, row)
  if tunes.size > longest_shortlist { return none }
  var options = List<Option>(), left = List<Tune>()
  for at, tune in tunes {
    invariant every rows: List<Tune> {
      if answers(rows, grid, clues) and tunes[..at].has(rows[row]) { left.has(rows[row]) }
    }

    invariant every option in options {
      option.objection is not none or suits(option.tune, grid, clues, row)
    }

    objection = objection_to(tune, grid, clues, row, skill)
    if objection is none { left.push(tune) }
    options.push(Option { tune, objection })
  }

  Step { row, found: agreed_by(left, grid[row]), reason: :shortlist(options) }
}

// The chimes that all of the tunes put in the same gap of the line.
fn agreed_by(tunes: [Tune], line: Line) -> Line {
  claim every tune in tunes { fits(tune, result) }

  first = tunes.first() else return empty_line
  var agreed = empty_line
  for place, chime in first.chimes {
    if line[place] is none and tunes.all(tune => tune.chimes[place] == chime) {
      agreed[place] = chime
    }
  }

  agreed
}
