// The street solver decides which chimes and clues each door on the streets needs. It takes only
// basic steps, at the street's skill, so it's weaker than the hint solver.
//
// It mustn't change, even for the better, and nor must what it uses in step, shortlist and reach. A
// save or a link names only a door, so other results here would put another puzzle under someone's
// work. street_puzzle.tests pins all 120 doors.
import ./clue { Clue }
import ./grid { Line }
import ./judge { answers }
import ./shortlist { Skill }
import ./step { basic_step_in, merged }
import ./tune { Tune }

// Takes basic steps until there are none left at this skill.
pub fn solve_for_street(givens: [Line], clues: [Clue], skill: Skill) -> List<Line> {
  claim every rows: List<Tune> {
    if answers(rows, givens, clues) { answers(rows, result, clues) }
  }

  var grid: List<Line> = givens, is_moving = true
  while is_moving {
    invariant every rows: List<Tune> {
      if answers(rows, givens, clues) { answers(rows, grid, clues) }
    }

    is_moving = false
    for row in 1..givens.size - 1 {
      step = basic_step_in(grid, clues, row, skill) else continue
      grid[row] = merged(grid[row], step.found)
      is_moving = true
    }
  }

  grid
}
