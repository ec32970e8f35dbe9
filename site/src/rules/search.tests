import random
import ./grid { line_of }
import ./plain { has_no_repeat, tables_fitting }
import ./samples { any_round_trip, lines, rows_of, thinned, tunes }

test "a table is found, and a second only if tunes may repeat" {
  (grid, only) = (lines("12345 21345 ..... 12435 12345"), tunes("12345 21345 21435 12435 12345"))
  expect find_table(Wanted { grid }) == only
  expect find_table(Wanted { grid, besides: only }) is none
  expect find_table(Wanted { grid, besides: only, may_repeat: true })
    == tunes("12345 21345 12345 12435 12345")
}

test "a dead end is found below any number of empty rows" {
  gaps = " .....".repeat(each(0..9))
  expect find_table(Wanted { grid: lines("12345{gaps} 21345 12... 12354 12345") }) is none
}

// These were the slowest that an automated hunt found. Each can be filled only by repeating a tune.
test "there's no table where the placed chimes leave too few tunes to go round" {
  grid = lines(
    each(
      "12345 ..... ..... ..... ..... ..5.. ..5.. ..5.. ..5.. ..5.. ..... ..... 12345",
      "12345 ..... ..... ..... .1... ..4.. ..4.. ..4.. ..4.. ..4.. ..... ..... 12345",
      "12345 ..3.. ..... ..1.. ..... 31... ..... 3.... ..2.. 1.... ..2.. ..... 12345",
    )
  )

  expect find_table(Wanted { grid }) is none
  expect find_table(Wanted { grid, may_repeat: true }) is not none
}

test "it finds a table just when the plain search does" (seed: u32, may_repeat: Bool) {
  var rng = random.new(seed)
  trip = any_round_trip(5 + rng.below(4), edit rng)
  grid = thinned(trip, 20 + rng.below(50), edit rng)
  some_clues: List<Clue> = [:apart(2, 5), :ahead(1, 3), :never_at(4, 2), :restless(2), :swaps(3, 1)]
  clues = rng.sample(some_clues, rng.below(3))
  others = tables_fitting(rows_of(grid), clues).filter(rows => {
    (may_repeat or has_no_repeat(rows)) and rows != rows_of(trip.map(line_of))
  })

  found = find_table(Wanted { grid, clues, may_repeat, besides: trip })
  expect if found is some(rows) {
    others.has(rows_of(rows.map(line_of)))
  } else {
    others.is_empty()
  }
}
