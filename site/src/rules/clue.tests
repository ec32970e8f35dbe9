import ./samples { tune, tunes }

test "each clue about one tune allows just what its words say" {
  expect Clue.apart(2, 5).text() == "Chimes 2 and 5 never sound one straight after the other."
  expect Clue.apart(2, 5).allows(tune("21534"))
  expect not Clue.apart(2, 5).allows(tune("12534")) and not Clue.apart(2, 5).allows(tune("15234"))

  expect Clue.ahead(1, 4).text() == "Chime 1 always sounds somewhere before chime 4."
  expect Clue.ahead(1, 4).allows(tune("21354")) and not Clue.ahead(1, 4).allows(tune("24135"))

  expect Clue.never_at(3, 4).text() == "Chime 3 never sounds last."
  expect Clue.never_at(3, 4).allows(tune("12435")) and not Clue.never_at(3, 4).allows(tune("12453"))
}

test "each clue about changes allows just what its words say" {
  rows = tunes("12345 21435 12435 12345")
  expect Clue.restless(2).text() == "Chime 2 moves at every change."
  expect Clue.restless(2).holds_in(rows[..3]) and not Clue.restless(2).holds_in(rows)

  expect Clue.swaps(1, 2).text() == "Two pairs swap between rows 1 and 2."
  expect Clue.swaps(1, 2).holds_in(rows) and not Clue.swaps(1, 1).holds_in(rows)
  expect Clue.swaps(2, 1).text() == "One pair swaps between rows 2 and 3."
  expect Clue.swaps(2, 1).holds_in(rows) and not Clue.swaps(2, 2).holds_in(rows)
}
