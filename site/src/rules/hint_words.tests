test "each objection says what's wrong with the tune" {
  expect objection_text(:breaks(:apart(2, 5)), 3) == "2 is next to 5"
  expect objection_text(:breaks(:ahead(1, 4)), 3) == "4 is before 1"
  expect objection_text(:breaks(:never_at(3, 4)), 3) == "3 is last"
  expect objection_text(:breaks(:restless(1)), 3) == "1 would stay put"
  expect objection_text(:breaks(:swaps(3, 1)), 3) == "breaks the × above"
  expect objection_text(:breaks(:swaps(4, 2)), 3) == "breaks the ×× below"
  expect objection_text(:repeats(2), 3) == "already rang in row 3"
  expect objection_text(:repeats(4), 3) == "rings later, in row 5"
  expect objection_text(:strands(4), 3) == "leaves no tune for row 5"
}
