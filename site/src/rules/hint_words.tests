import random
import ./clue { Clue }
import ./door { Door, all_doors }
import ./grid { Line, line_of }
import ./hint { hint_for }
import ./plain { can_be, dead_ends_of, objections_to, ordinal_of, places, tunes_for }
import ./puzzle { Puzzle }
import ./samples { digits_of, rows_of }
import ./step { merged }
import ./street_puzzle { puzzle_at }
import ./tune { chime_count }

test "each objection says what's wrong with the tune" {
  expect objection_text(:breaks(:apart(2, 5)), 3) == "2 is next to 5"
  expect objection_text(:breaks(:ahead(1, 4)), 3) == "4 is before 1"
  expect objection_text(:breaks(:never_at(3, 4)), 3) == "3 is last"
  expect objection_text(:breaks(:restless(1)), 3) == "1 would stay put"
  expect objection_text(:breaks(:swaps(3, 1)), 3) == "breaks the × above"
  expect objection_text(:breaks(:swaps(4, 2)), 3) == "breaks the ×× below"
  expect objection_text(:repeats(2), 3) == "already rang in row 3"
  expect objection_text(:repeats(4), 3) == "rings later, in row 5"
  expect objection_text(:strands(4), 3) == "leaves no tune for row 5"
}

// Checks what a player reads of a step against what the plain rules say of the same table.
fn expect_true_words(step: Step, rows: [Text], clues: [Clue]) {
  (row, hint) = (step.row, Hint.step(step))
  expect nudge(hint).starts_with("Look at row {row + 1}. ")
  match step.reason {
    :only_place(chime) => {
      spots = places.filter(place => can_be(chime, place, rows, row))
      expect spots.size == 1 and nudge(hint).ends_with("Where can chime {chime} get to?")
      expect explanation(hint).contains("every other spot in row {row + 1} is taken or out of")
      expect conclusion(step) == "So chime {chime} is {ordinal_of(spots[0])}."
    }
    :shortlist(options) => {
      tunes = tunes_for(rows, row)
      expect options.map(option => digits_of([line_of(option.tune)])) == tunes
      count = if tunes.size == 1 { "1 tune" } else { "{tunes.size} tunes" }
      expect explanation(hint).ends_with("just {count} to row {row + 1}.")
      for at, option in options {
        objections = objections_to(tunes[at], rows, row, clues)
        if option.objection is some(objection) {
          truths = objections + dead_ends_of(tunes[at], rows, row, clues)
          expect truths.has(objection_text(objection, row))
        } else {
          expect objections == []
        }
      }
    }
  }
}

// Follows the hints to the answer, and returns each objection that was read, with its row.
fn read_hints(puzzle: Puzzle, start: [Line]) -> List<(Objection, Size)> {
  var grid: List<Line> = start, met = List<(Objection, Size)>()
  while hint_for(puzzle, grid) is some(:step(step)) {
    expect_true_words(step, rows_of(grid), puzzle.clues)
    if step.reason is :shortlist(options) {
      met.append(options.filter_map(option => option.objection).map(it => (it, step.row)))
    }

    grid[step.row] = merged(grid[step.row], step.found)
  }

  met
}

test "all that the hints say on the way through every door is true" {
  set_time_limit(120s)
  met = all_doors.flat_map(door => {
    puzzle = puzzle_at(door)
    read_hints(puzzle, puzzle.givens)
  })

  // Every kind of objection came up, on both sides of its row where it has a side.
  expect met.any(((it, _)) => it is :breaks(:apart(_, _)))
  expect met.any(((it, _)) => it is :breaks(:ahead(_, _)))
  expect met.any(((it, _)) => it is :breaks(:never_at(_, _)))
  expect met.any(((it, _)) => it is :breaks(:restless(_)))
  expect met.any(((it, row)) => it is :breaks(:swaps(at, _)) and at == row)
  expect met.any(((it, row)) => it is :breaks(:swaps(at, _)) and at > row)
  expect met.any(((it, row)) => it is :repeats(other) and other < row)
  expect met.any(((it, row)) => it is :repeats(other) and other > row)
  expect met.any(((it, row)) => it is :strands(other) and other < row)
  expect met.any(((it, row)) => it is :strands(other) and other > row)
}

test "it's true whichever chimes the player has placed" (door: Door, seed: u32) {
  set_time_limit(120s)
  var rng = random.new(seed)
  puzzle = puzzle_at(door)
  var grid = copy puzzle.givens
  for row, tune in puzzle.answer.rows {
    for place in 0..chime_count {
      if rng.below(6) == 0 { grid[row][place] = tune.chimes[place] }
    }
  }

  _ = read_hints(puzzle, grid)
}
