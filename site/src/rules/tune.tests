import ./samples { tune }

test "there are 120 different tunes" {
  expect all_tunes.size == 120
  expect Set.of(all_tunes.map(it => it.text())).size == 120
}

expect Tune.of([1, 2, 2, 4, 5]) is none
expect tune("31524").place_of(5) == 2
expect tune("31524").text() == "3 1 5 2 4"

test "a tune leads to the seven that swap neighbors" {
  next = all_tunes.filter(it => home_tune.leads_to(it)).map(it => it.text().replace(" ", ""))
  expect next == ["12354", "12435", "13245", "13254", "21345", "21354", "21435"]
}

test "a change moves two chimes for each pair that it swaps" (change: Change) {
  next = home_tune.after(change)
  expect all_chimes.count(chime => next.place_of(chime) != chime - 1) == 2 * change.pairs
  expect next.after(change) == home_tune
}
