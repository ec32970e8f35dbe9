import ./samples { lines, tune, tunes }

test "the shortlist has the tunes that swaps can join to both neighbors" {
  expect shortlist(lines("12345 ..... ..... ..... 12345"), 1).size == 7
  expect shortlist(lines("12345 2.... ..... ..... 12345"), 1) == tunes("21345 21354 21435")

  // Chime 1 has to set off at once to be fourth by row 4.
  expect shortlist(lines("12345 ..... ..... ...1. ....."), 1) == tunes("21345 21354 21435")

  // Chime 4 can only get to the third place by passing chime 3, or by being there already.
  expect shortlist(lines("12345 21... ..43. ....."), 1) == tunes("21345 21435")
}

test "a clue is an objection at any skill" (skill: Skill) {
  grid = lines("12345 ..... ..... ..... 12345")
  clues: List<Clue> = [:apart(2, 4), :swaps(1, 2)]
  expect objection_to(tune("13254"), grid, clues, 1, skill) is none
  expect objection_to(tune("12435"), grid, clues, 1, skill) == :breaks(:apart(2, 4))
  expect objection_to(tune("21345"), grid, clues, 1, skill) == :breaks(:swaps(1, 2))
}

test "it takes memory to object to an earlier tune" {
  grid = lines("12345 21345 21354 ..... ..... 12345")
  expect objection_to(tune("21345"), grid, [], 3, :clues) is none
  expect objection_to(tune("21345"), grid, [], 3, :memory) == :repeats(1)
  expect objection_to(tune("12345"), grid, [], 3, :memory) == :repeats(0)
}

test "it takes foresight to see that the next row would have nothing left" {
  // Chime 4 has to be second in row 3, where it would be next to chime 1.
  cornered = lines("12345 ..... ..... 4.... .....")
  expect objection_to(tune("12435"), cornered, [:apart(1, 4)], 1, :memory) is none
  expect objection_to(tune("12435"), cornered, [:apart(1, 4)], 1, :foresight) == :strands(2)
}
