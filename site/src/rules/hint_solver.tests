import ./samples { lines, tune }

test "the easiest step is a chime with only one place to go" {
  step = easiest_basic_step(lines("12345 ..... ..1.. ..... 12345"), []) else panic("no step")
  expect step.row == 1 and [step.found] == lines(".1...") and step.reason == :only_place(1)
}

test "a step places the chimes that all of the remaining tunes agree on" {
  // Two pairs swap, and 2 can't be first, which leaves only 13254.
  clues: List<Clue> = [:swaps(1, 2), :never_at(2, 0)]
  step = easiest_basic_step(lines("12345 ..... ..... ..... 12345"), clues) else panic("no step")
  expect step.row == 1 and [step.found] == lines("13254")
  :shortlist(options) = step.reason else panic("no shortlist")
  expect options.size == 7
  expect options.filter(it => it.objection is none).map(it => it.tune) == [tune("13254")]
}

test "there's no step where the grid leaves a free choice" {
  expect easiest_basic_step(lines("12345 ..... ..... ..... 12345"), []) is none
  expect easiest_basic_step(lines("12345 21345 21354 12354 12345"), []) is none
}
