// What it is to follow the Hint button from the start. Verdicts, "Show enough" and links all go by
// `follow_hints`, which claims to end on the same table.
import ./hint { hint_for }
import ./puzzle { Puzzle }
import ./sheet { Sheet }

// Whether these are the sheets of a player who starts with a blank one, and does what each hint
// says until there are no more.
pub spec fn follows_every_hint(puzzle: Puzzle, sheets: [Sheet]) -> Bool {
  sheets.size > 0
    and sheets[0].is_blank()
    and (every round in 1..sheets.size {
      hint_for(puzzle, sheets[round - 1].over(puzzle.givens)) is some(hint)
        and hint.followed_on(sheets[round - 1]) returns _
        and identical(sheets[round], hint.followed_on(sheets[round - 1]))
    })
    and hint_for(puzzle, sheets[sheets.size - 1].over(puzzle.givens)) returns _
    and hint_for(puzzle, sheets[sheets.size - 1].over(puzzle.givens)) is none
}
