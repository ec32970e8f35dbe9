import codec
import sha256
import ./door { doors_per_street }
import ./hint_solver { easiest_basic_step }
import ./plain { has_no_repeat, tables_fitting }
import ./samples { digits_of, rows_of }
import ./step { merged }

// Takes basic steps from the start, and counts those that need to rule out an earlier tune.
fn repeats_in_steps(puzzle: Puzzle) -> Int {
  var grid = copy puzzle.givens, count = 0
  while easiest_basic_step(grid, puzzle.clues) is some(step) {
    grid[step.row] = merged(grid[step.row], step.found)
    if step.reason is :shortlist(options) and options.any(it => it.objection is some(:repeats(_))) {
      count += 1
    }
  }

  if grid != puzzle.answer.rows.map(line_of) { panic("the steps stop short of the answer") }
  count
}

test "every door's puzzle has one answer, and is as hard as its street says" {
  set_time_limit(120s)
  street = each(Street.larkspur, Street.market, Street.echo, Street.belfry)
  var seen = Set<Text>()
  for number in 1..=doors_per_street {
    puzzle = puzzle_at(Door { street, number })
    tables = tables_fitting(rows_of(puzzle.givens), puzzle.clues)
    without_repeats = tables.filter(has_no_repeat)
    expect without_repeats.map(rows => rows.join(" "))
      == [digits_of(puzzle.answer.rows.map(line_of))]
    expect puzzle.givens.size == street.rows
    expect 1 <= puzzle.clues.count(clue => not clue.is_mark()) <= street.sentences

    is_hard = street is :echo | :belfry
    expect (tables.size > 1) == is_hard
    expect (repeats_in_steps(puzzle) > 0) == is_hard
    seen.add(digits_of(puzzle.givens))
  }

  expect seen.size == doors_per_street
}

// Saved work and shared links name only a door, so its puzzle has to stay as it is.
test "a door's puzzle doesn't change" {
  gentle = puzzle_at(Door { street: :larkspur, number: 1 })
  expect digits_of(gentle.givens) == "12345 .1..5 1..5. ....3 .2... .1.4. 12345"
  expect gentle.clues == [:apart(2, 5)]

  hard = puzzle_at(Door { street: :belfry, number: 2 })
  expect digits_of(hard.givens)
    == "12345 ..... ..... ...1. ..... .3.1. ..... ..... ..... 2.... 2.4.. ..... 12345"
  expect hard.clues == [:ahead(2, 3), :never_at(5, 2), :swaps(8, 2), :swaps(4, 2), :swaps(3, 2)]
}

// What a clue means, whatever its words are.
fn meaning_of(clue: Clue) -> Text {
  match clue {
    :apart(a, b) => "apart {a} {b}"
    :ahead(a, b) => "ahead {a} {b}"
    :never_at(chime, place) => "never_at {chime} {place}"
    :restless(chime) => "restless {chime}"
    :swaps(row, pairs) => "swaps {row} {pairs}"
  }
}

// Each street's digest covers the given chimes, the clues and the answers of all its doors.
test "no door's puzzle changes" {
  (street, digest) = each(
    (Street.larkspur, "98404544c5c0f200"),
    (Street.market, "769db00e55b08f90"),
    (Street.echo, "be2ab38ffdc4854b"),
    (Street.belfry, "21b4437dcc3100b8"),
  )

  var written = ""
  for number in 1..=doors_per_street {
    puzzle = puzzle_at(Door { street, number })
    written.add("{digits_of(puzzle.givens)}\n{digits_of(puzzle.answer.rows.map(line_of))}\n")
    for clue in puzzle.clues { written.add("{meaning_of(clue)}\n") }
  }

  expect codec.hex(sha256.sha256(written)[..8]) == digest
}
