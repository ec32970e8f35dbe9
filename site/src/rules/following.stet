// What it is to follow the Hint button from the start. Verdicts, "Show enough" and links all go by
// `follow_hints`, which claims to end on the same table.
import ./grid { Cell, completes }
import ./hint { Hint, hint_for, is_right }
import ./hint_solver { next_step }
import ./puzzle { Puzzle }
import ./sheet { Sheet }
import ./step { Step, merged }
import ./tune { chime_count }

// Whether these are the sheets of a player who starts with a blank one, and does what each hint
// says until there are no more.
pub spec fn follows_every_hint(puzzle: Puzzle, sheets: [Sheet]) -> Bool {
  sheets.size > 0
    and sheets[0].is_blank()
    and (every round in 1..sheets.size {
      hint_for(puzzle, sheets[round - 1].over(puzzle.givens)) is some(hint)
        and hint.followed_on(sheets[round - 1]) returns _
        and identical(sheets[round], hint.followed_on(sheets[round - 1]))
    })
    and hint_for(puzzle, sheets[sheets.size - 1].over(puzzle.givens)) returns _
    and hint_for(puzzle, sheets[sheets.size - 1].over(puzzle.givens)) is none
}

// At each round they take the grid's next step, and they stop only where it has none.
pub proof fn takes_next_step(puzzle: Puzzle, sheets: [Sheet], round: Int) {
  require follows_every_hint(puzzle, sheets) and 0 <= round < sheets.size

  spec grid = sheets[round].over(puzzle.givens)

  require completes(puzzle.answer.rows, grid)

  claim (next_step(grid, puzzle.clues) is none) == (round == sheets.size - 1)
  claim if next_step(grid, puzzle.clues) is some(step) {
    sheets[round + 1].over(puzzle.givens)
      == grid.with_item_at(step.row, merged(grid[step.row], step.found))
  }

  if round < sheets.size - 1 and hint_for(puzzle, grid) is some(:step(step)) {
    filling_in_merges(puzzle, sheets[round], step, sheets[round + 1])
  }
}

// Where no chime is wrong, "Fill it in" adds the step's chimes to the table, and does no more.
proof fn filling_in_merges(puzzle: Puzzle, sheet: Sheet, step: Step, followed: Sheet) {
  spec grid = sheet.over(puzzle.givens)

  require completes(puzzle.answer.rows, grid) and is_right(:step(step), puzzle)
  require identical(followed, Hint.step(step).followed_on(sheet))

  claim followed.over(puzzle.givens)
    == grid.with_item_at(step.row, merged(grid[step.row], step.found))

  spec now = followed.over(puzzle.givens)
  prove every row in 0..grid.size {
    every place in 0..chime_count {
      now[row][place]
        == if row == step.row and step.found[place] is not none {
          step.found[place]
        } else {
          grid[row][place]
        }
    }
  } by {
    prove followed.chimes.get(Cell { row, place })
      == Hint.step(step).leaves(Cell { row, place }, sheet.chimes.get(Cell { row, place }))
  }
}
