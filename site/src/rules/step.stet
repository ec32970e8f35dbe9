// One step that a person could take in one row. Both solvers are built on these basic steps, so
// they mustn't change, for the reason that street_solver.stet gives.
import ./clue { Clue }
import ./grid { Line, empty_line, fits }
import ./judge { answers, suits }
import ./reach { is_within_reach, reach_in }
import ./shortlist { Option, Skill, can_come_to, is_true_of, objection_to, shortlist }
import ./tune { Chime, Tune, all_chimes, chime_count }

// A full row has seven neighbors, and nobody is asked to weigh more tunes than that at once.
const longest_shortlist = 7

pub type Reason = only_place(Chime) | shortlist(List<Option>)

// `found` has just the chimes that the step adds to its row.
pub data Step { row: Size, found: Line, reason: Reason }

// How many tunes have to be weighed.
pub fn Step.effort(self) -> Int {
  match @reason {
    :only_place(_) => 0
    :shortlist(options) => options.size
  }
}

// Whether every answer to the grid has the step's chimes where the step puts them.
pub spec fn is_certain(step: Step, grid: [Line], clues: [Clue]) -> Bool {
  step.row < grid.size and every rows: List<Tune> {
    if answers(rows, grid, clues) { fits(rows[step.row], step.found) }
  }
}

// Whether the step's list, if it has one, leaves every answer's tune, and none that doesn't suit.
pub spec fn is_well_weighed(step: Step, grid: [Line], clues: [Clue]) -> Bool {
  if step.reason is :shortlist(options) {
    step.row < grid.size
      and grid[step.row].has(none)
      and (every option in options {
        option.objection is not none or suits(option.tune, grid, clues, step.row)
      })
      and every rows: List<Tune> {
        if answers(rows, grid, clues) {
          options.has(Option { tune: rows[step.row], objection: none })
        }
      }
  }
}

// Whether each reason that the step gives is so. A chime that's said to have one place to go has no
// other, and a list has every tune that swaps can bring to the row.
pub spec fn is_truthful(step: Step, grid: [Line], clues: [Clue]) -> Bool {
  0 < step.row < grid.size - 1 and match step.reason {
    :only_place(chime) => every tune: Tune {
      if is_within_reach(tune, grid, step.row) { step.found[tune.place_of(chime)] == chime }
    }
    :shortlist(options) => (every option in options {
      if option.objection is some(objection) {
        is_true_of(objection, option.tune, grid, clues, step.row)
      }
    })
      and every tune: Tune {
        if can_come_to(tune, grid, step.row) { options.any(option => option.tune == tune) }
      }
  }
}

// The step that this skill finds in the row, if any.
pub fn basic_step_in(grid: [Line], clues: [Clue], row: Size, skill: Skill) -> Step? {
  require 0 < row < grid.size - 1
  claim if result is some(step) { step.row == row and is_certain(step, grid, clues) }
  claim if result is some(step) { is_well_weighed(step, grid, clues) }
  claim if result is some(step) { is_truthful(step, grid, clues) }

  if not grid[row].has(none) { return none }
  if step_by_reach(grid, clues, row) is some(step) { return step }
  step = try step_by_shortlist(grid, clues, row, skill)
  if step.found == empty_line { none } else { step }
}

fn step_by_reach(grid: [Line], clues: [Clue], row: Size) -> Step? {
  require 0 < row < grid.size - 1
  claim if result is some(step) { step.row == row and is_certain(step, grid, clues) }
  claim if result is some(step) { is_well_weighed(step, grid, clues) }
  claim if result is some(step) { is_truthful(step, grid, clues) }

  reach = reach_in(grid, row)
  for chime in all_chimes {
    place = reach.only_place(chime) else continue
    if grid[row][place] is not none { continue }
    var found = empty_line
    found[place] = chime
    return Step { row, found, reason: :only_place(chime) }
  }

  none
}

// The step may find no chime.
pub fn step_by_shortlist(grid: [Line], clues: [Clue], row: Size, skill: Skill) -> Step? {
  require 0 < row < grid.size - 1 and grid[row].has(none)
  claim if result is some(step) { step.row == row and is_certain(step, grid, clues) }
  claim if result is some(step) { is_well_weighed(step, grid, clues) }
  claim if result is some(step) { is_truthful(step, grid, clues) }

  tunes = shortlist(grid, row)
  if tunes.size > longest_shortlist { return none }
  var options = List<Option>(), left = List<Tune>()
  for at, tune in tunes {
    invariant every rows: List<Tune> {
      if answers(rows, grid, clues) and tunes[..at].has(rows[row]) { left.has(rows[row]) }
    }

    invariant every option in options {
      option.objection is not none or suits(option.tune, grid, clues, row)
    }

    objection = objection_to(tune, grid, clues, row, skill)
    if objection is none { left.push(tune) }
    options.push(Option { tune, objection })
  }

  Step { row, found: agreed_by(left, grid[row]), reason: :shortlist(options) }
}

// The chimes that all of the tunes put in the same gap of the line.
pub fn agreed_by(tunes: [Tune], line: Line) -> Line {
  claim every tune in tunes { fits(tune, result) }

  first = tunes.first() else return empty_line
  var agreed = empty_line
  for place, chime in first.chimes {
    if line[place] is none and tunes.all(tune => tune.chimes[place] == chime) {
      agreed[place] = chime
    }
  }

  agreed
}

pub fn merged(line: Line, found: Line) -> Line {
  claim every tune: Tune {
    if fits(tune, line) and fits(tune, found) { fits(tune, result) }
  }

  claim every place in 0..chime_count {
    result[place] == if found[place] is none { line[place] } else { found[place] }
  }

  var both = line
  for place in 0..chime_count {
    if found[place] is not none { both[place] = found[place] }
  }

  both
}
