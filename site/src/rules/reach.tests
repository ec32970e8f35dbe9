import ./samples { lines, tune }

test "an empty row can have any of the 120 tunes" {
  tunes = reach_in(lines("..... ....."), 0).tunes()
  expect tunes.size == 120
  expect Set.of(tunes.map(it => it.text())).size == 120
}

test "a chime's reach widens by one place for each row" {
  grid = lines("1.... ..... ..... ..... .....")
  expect [0, 1, 2, 3, 4].map(row => reach_in(grid, row).spans[0].last) == [0, 1, 2, 3, 4]
  expect reach_in(grid, 1).admits(tune("21345")) and not reach_in(grid, 1).admits(tune("23145"))
}

test "a chime has only one place if the others are too far away or taken" {
  expect reach_in(lines("1.... ..... ..1.."), 1).only_place(1) == 1
  expect reach_in(lines("1.... .2..."), 1).only_place(1) == 0
  expect reach_in(lines("1.... ....."), 1).only_place(1) is none
}
