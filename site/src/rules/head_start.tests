import ./door { Door, Street, doors_per_street }
import ./plain { has_no_repeat, tables_fitting }
import ./samples { lines, rows_of }
import ./street_puzzle { puzzle_at }

fn head_start_at(door: Door) -> HeadStart {
  head_start_for(puzzle_at(door)) else panic("no head start")
}

test "every door has a head start, which keeps its one answer and what its street asks" {
  set_time_limit(120s)
  street = each(Street.larkspur, Street.market, Street.echo, Street.belfry)
  for number in 1..=doors_per_street {
    puzzle = puzzle_at(Door { street, number })
    head_start = head_start_for(puzzle) else panic("no head start")
    answer = rows_of(puzzle.answer.rows.map(line_of))
    var givens = rows_of(puzzle.givens)
    expect givens[head_start.row].bytes.count(digit => digit == '.') >= 3
    givens[head_start.row] = answer[head_start.row]
    expect rows_of(head_start.puzzle.givens) == givens and head_start.puzzle.clues == puzzle.clues

    // There's a gap to pick in each row beside it, unless that's an end.
    for beside in [head_start.row - 1, head_start.row + 1] {
      expect givens[beside].has('.') or beside == 0 or beside == givens.size - 1
    }

    tables = tables_fitting(givens, puzzle.clues)
    expect tables.filter(has_no_repeat) == [answer]
    expect (tables.size > 1) == (street is :echo | :belfry)
  }
}

test "a row is passed over if no step would then depend on avoiding an earlier tune" {
  door = Door { street: :echo, number: 12 }
  puzzle = puzzle_at(door)
  for row in 3..=9 {
    givens = with_tune(puzzle.givens, row, puzzle.answer.rows[row])
    expect tables_fitting(rows_of(givens), puzzle.clues).size == 1
  }

  expect head_start_at(door).row == 2
}

test "of the rows with three gaps, it's the nearest the middle, then the emptiest, then the highest" {
  (givens, row) = each(
    ("12345 2.... 21... ...5. 12345", some(2)),
    ("12345 21... 213.. ...5. 12345", some(3)),
    ("12345 21... 213.. 1..5. 12345", some(1)),
    ("12345 213.. 213.. 123.. 12345", none),
  )

  puzzle = Puzzle.by_hints(lines(givens), [:swaps(1, 1), :swaps(2, 1)]) else panic("no puzzle")
  expect head_start_for(puzzle)?.row == row
}

// Saved work says only that the head start was taken. Each digit is a door's row, counted from 0.
test "no door's head start changes" {
  (street, pinned) = each(
    (Street.larkspur, "333333333233333333333333333333"),
    (Street.market, "444444444444444444444444444444"),
    (Street.echo, "535555455552555555555455555555"),
    (Street.belfry, "666666666666665666666666666666"),
  )

  rows = List.filled_by(doors_per_street, at => head_start_at(Door { street, number: at + 1 }).row)
  expect rows.map(row => "{row}").join("") == pinned
}
