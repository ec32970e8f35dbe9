import ./samples { lines, tunes }

test "a grid with two answers, or with none, isn't a puzzle" (skill: Skill) {
  expect Puzzle.for_street(lines("12345 ..... 21354 ..... 12345"), [], skill) is none
  expect Puzzle.for_street(lines("12345 21345 21354 21345 12345"), [], skill) is none
}

test "a puzzle has a decoy just when a repeat would let another table through" {
  tricky =
    Puzzle.for_street(lines("12345 21345 21354 ..... 12345"), [], :memory) else panic("no puzzle")
  expect tricky.answer.rows == tunes("12345 21345 21354 12354 12345")
  expect tricky.decoy == tunes("12345 21345 21354 21345 12345")

  plain =
    Puzzle.for_street(lines("12345 21345 21354 1.... 12345"), [], :clues) else panic("no puzzle")
  expect plain.answer == tricky.answer and plain.decoy is none
}

// A table whose ends differed would be wrong with no fault to show.
test "a grid that doesn't start and end on 1 2 3 4 5 isn't a puzzle" (skill: Skill) {
  expect Puzzle.for_street(lines("12345 21345 21354 12354 12345"), [], skill) is not none
  expect Puzzle.for_street(lines("12345 21345 21354 12354 1234."), [], skill) is none
  expect Puzzle.for_street(lines(".2345 21345 21354 12354 12345"), [], skill) is none
  expect Puzzle.for_street(lines("21345 21354 12354 12345 21345"), [], skill) is none
}

test "a grid that hints can't finish isn't a puzzle, whether it has two answers, one or none" {
  grid = lines(
    each(
      "12345 .1..5 1..5. ....3 .2... .1.4. 12345",
      "12345 ....5 .1... 1...5 ..... 12345",
      "12345 21345 12... 12354 12345",
    )
  )

  expect Puzzle.by_hints(grid, []) is none
}
