import ./samples { lines }

test "a strand joins a chime only to itself in the next row" {
  expect strands_in(lines("12... 213.. ..... ..3.."))
    == [Strand { chime: 2, row: 0, from: 1, to: 0 }, Strand { chime: 1, row: 0, from: 0, to: 1 }]
}

test "a thread passes over and then under, and the part that is under is drawn first" {
  strands = strands_in(lines("123.. 213.. 231.."))
  expect strands.filter(it => it.chime == 1).map(it => (it.row, passes_over(it)))
    == [(1, false), (0, true)]
}

expect Strand { chime: 4, row: 2, from: 3, to: 2 }.path() == "M350 250C350 300 250 300 250 350"
