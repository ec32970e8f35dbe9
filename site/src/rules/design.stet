// A design is a door that a player has set: its rows, the chimes that are shown, and its clues.
import json { Json }
import ./clue { Clue, possible_clues }
import ./grid { Line, is_full }
import ./hint_solver { follow_hints }
import ./judge { answers }
import ./puzzle { Puzzle, has_home_ends }
import ./tune { Tune }

pub const fewest_rows = 5
pub const most_rows = 13

pub type RowCount = Int where fewest_rows <= it <= most_rows

// The clues are always in the same order, so that doors which are alike are equal.
pub type Design { pub readonly givens: List<Line>, pub readonly clues: List<Clue> }

pub Design is Json

pub fn Design.new(givens: [Line], clues: [Clue]) -> Design {
  claim result.givens == givens
  claim every clue: Clue {
    result.clues.has(clue) == (clues.has(clue) and possible_clues(givens.size).has(clue))
  }

  Design { givens, clues: possible_clues(givens.size).filter(clue => clues.has(clue)) }
}

// The order in which clues were chosen makes no difference.
pub proof fn alike_designs_are_equal(givens: [Line], clues: [Clue], same_clues: [Clue]) {
  require every clue: Clue { clues.has(clue) == same_clues.has(clue) }
  claim Design(givens, clues) == Design(givens, same_clues)

  proof same_picks(possible_clues(givens.size), clues, same_clues)
}

proof fn same_picks(possible: [Clue], clues: [Clue], same_clues: [Clue]) {
  require every clue: Clue { clues.has(clue) == same_clues.has(clue) }
  claim possible.filter(clue => clues.has(clue)) == possible.filter(clue => same_clues.has(clue))

  if possible.size > 0 { same_picks(possible[..possible.size - 1], clues, same_clues) }
}

// It's none unless the door is ready to send.
pub fn Design.puzzle(self) -> Puzzle? {
  claim if result is some(puzzle) {
    puzzle.givens == @givens
      and puzzle.clues == @clues
      and not is_full(@givens)
      and is_full(follow_hints(@givens, @clues))
  }

  // No door that has an answer and something to solve is refused if hints fill it.
  claim every rows: List<Tune> {
    if answers(rows, @givens, @clues)
        and has_home_ends(@givens)
        and not is_full(@givens)
        and is_full(follow_hints(@givens, @clues)) {
      result is not none
    }
  }

  if not @givens.any(line => line.has(none)) { return none }
  Puzzle.by_hints(@givens, @clues)
}
