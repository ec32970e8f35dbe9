import ./door { first_door }

test "the next door skips those that are solved, and comes round to the first street" {
  var progress = Progress {}
  progress.record(Door { street: :market, number: 1 }, Sheet {}, Sheet {}, true)
  expect progress.next_unsolved(Door { street: :larkspur, number: 30 })
    == Door { street: :market, number: 2 }
  expect progress.next_unsolved(Door { street: :belfry, number: 30 }) == first_door

  for door in all_doors { progress.record(door, Sheet {}, Sheet {}, true) }
  expect progress.next_unsolved(first_door) is none and progress.solved.size == 120
}

test "each door's link names it" {
  for door in all_doors { expect Door.from_code(door.code()) == door }
}
