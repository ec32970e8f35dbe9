import random
import ./clue { Clue }
import ./door { Door, Street, all_doors }
import ./grid { tune_in }
import ./head_start { head_start_for }
import ./hint_solver { easiest_basic_step }
import ./samples { lines }
import ./shortlist { Option }
import ./step { merged }
import ./street_puzzle { puzzle_at }
import ./street_solver { solve_for_street }

test "there's a next step whatever order the right chimes go in" (street: Street, seed: u32) {
  var rng = random.new(seed)
  puzzle = puzzle_at(Door { street, number: 3 })
  var grid = copy puzzle.givens
  var cells = List.filled_by(grid.size * chime_count, at => {
    Cell { row: at / chime_count, place: at % chime_count }
  })

  rng.shuffle(edit cells)
  for cell in cells.filter(it => chime_at(grid, it) is none) {
    expect hint_for(puzzle, grid) is some(:step(_))
    grid[cell.row][cell.place] = puzzle.answer.rows[cell.row].chimes[cell.place]
  }

  expect hint_for(puzzle, grid) is none
}

// A hint has the basic step's row, tunes and objections, and adds the first row that has each
// repeat.
fn expect_only_repeats_added(row: Size, options: [Option], grid: [Line], puzzle: Puzzle) {
  basic = easiest_basic_step(grid, puzzle.clues) else panic("no step")
  :shortlist(weighed) = basic.reason else panic("no shortlist")
  expect row == basic.row and options.map(it => it.tune) == weighed.map(it => it.tune)
  for at, option in options {
    if option == weighed[at] { continue }
    some(:repeats(other)) = option.objection else panic("isn't a repeat")
    expect weighed[at].objection is none
    expect tune_in(grid[other]) == option.tune and other != row and other != grid.size - 1
  }
}

// Follows the hints to the answer, and checks each list against the page's own marks.
fn expect_hints_to_finish(puzzle: Puzzle, start: [Line]) {
  var grid: List<Line> = start
  while hint_for(puzzle, grid) is some(:step(step)) {
    if step.reason is :shortlist(options) {
      expect_only_repeats_added(step.row, options, grid, puzzle)
      left = options.filter(it => it.objection is none).map(it => it.tune)
      for tune in left {
        expect faults_in(with_tune(grid, step.row, tune), puzzle.clues) == []
      }

      // The step has a chime for just those gaps on which the remaining tunes agree.
      for place, placed in grid[step.row] {
        chimes = Set.of(left.map(tune => tune.chimes[place]))
        expect (step.found[place] is not none) == (placed is none and chimes.size == 1)
      }
    }

    grid[step.row] = merged(grid[step.row], step.found)
  }

  expect grid == puzzle.answer.rows.map(line_of)
}

test "hints alone finish every door, and no tune that they say fits would break a rule" {
  set_time_limit(120s)
  for door in all_doors {
    puzzle = puzzle_at(door)
    expect_hints_to_finish(puzzle, puzzle.givens)
  }
}

test "they do the same whichever rows the player has filled" (door: Door, seed: u32) {
  set_time_limit(120s)
  var rng = random.new(seed)
  puzzle = puzzle_at(door)
  var grid = copy puzzle.givens
  for row, tune in puzzle.answer.rows {
    if rng.below(3) == 0 { grid[row] = line_of(tune) }
  }

  expect_hints_to_finish(puzzle, grid)
}

test "they finish every door from its head start too" {
  set_time_limit(120s)
  for door in all_doors {
    head_start = head_start_for(puzzle_at(door)) else panic("no head start")
    expect_hints_to_finish(head_start.puzzle, head_start.puzzle.givens)
  }
}

test "a door that needs a later row's tune crossed out has a hint where the street solver stops" {
  givens = lines("12345 ....5 ...5. 32... ..... ..35. 12345")
  clues: List<Clue> = [:apart(1, 4)]
  expect Puzzle.for_street(givens, clues, :foresight) is none
  puzzle = Puzzle.by_hints(givens, clues) else panic("no puzzle")
  expect_hints_to_finish(puzzle, givens)

  // This player takes just the basic step of each hint, so the rest has to be offered again.
  var grid = solve_for_street(givens, clues, :foresight)
  while hint_for(puzzle, grid) is some(:step(step)) {
    grid[step.row] = merged(grid[step.row], step.found)
  }

  expect grid == puzzle.answer.rows.map(line_of)
}
