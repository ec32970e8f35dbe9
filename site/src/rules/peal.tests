import ./samples { tunes }

fn is_accepted(rows: Str) -> Bool { Peal.of(tunes(rows)) is not none }

test "plain hunting, which bell ringers learn first, is a peal" {
  expect is_accepted("12345 21435 24153 42513 45231 54321 53412 35142 31524 13254 12345")
}

test "a table that breaks one rule is refused" {
  expect is_accepted("12345 21345 21354 12354 12345")
  expect not is_accepted("12345 21345 21354 12354")        // It doesn't come home.
  expect not is_accepted("12345 21345 23145 12345")        // Chime 1 leaps.
  expect not is_accepted("12345 21345 21354 21345 12345")  // A tune comes twice.
  expect not is_accepted("12345 21345 12345 12354 12345")  // It comes home early.
  expect not is_accepted("12345 12345")                    // Nothing swaps.
  expect not is_accepted("12345")
}
