import ./samples { tune }

expect Tune.of([1, 2, 2, 4, 5]) is none
expect tune("31524").place_of(5) == 2
expect tune("31524").text() == "3 1 5 2 4"

test "a tune leads to the seven that swap neighbors" {
  next = home_tune.neighbors().map(it => it.text().replace(" ", "")).sorted()
  expect next == ["12354", "12435", "13245", "13254", "21345", "21354", "21435"]
}

test "a change moves two chimes for each pair that it swaps" (change: Change) {
  next = home_tune.after(change)
  expect all_chimes.count(chime => next.place_of(chime) != chime - 1) == 2 * change.pairs
  expect next.after(change) == home_tune
}
