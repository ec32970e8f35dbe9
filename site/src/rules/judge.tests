import random { Rng }
import ./door { all_doors }
import ./grid { gaps_in }
import ./plain { complaints_about }
import ./puzzle { Puzzle }
import ./samples { lines, rows_of }
import ./street_puzzle { puzzle_at }
import ./tune { Change, Place, home_tune }

fn complaints(rows: Str, clues: [Clue] = []) -> List<Text> {
  faults_in(lines(rows), clues).map(fault => fault.text())
}

// Shows the grid with only the chimes that its first fault involves.
fn marked(rows: Str, clues: [Clue] = []) -> Text {
  grid = lines(rows)
  fault = faults_in(grid, clues)[0]
  var shown = ""
  for row, line in grid {
    for place in 0..chime_count {
      is_marked = line[place] is some(chime) and fault.involves(Cell { row, place }, chime)
      shown.add(if is_marked { "{line[place] else 0}" } else { "." })
    }

    shown.add(" ")
  }

  shown.trim()
}

test "only a full grid that keeps its clues is solved" {
  expect solved_rows(lines("12345 21345 21354 12354 12345"), [:apart(1, 5)]) is not none
  expect solved_rows(lines("12345 21345 21354 12354 12345"), [:apart(1, 3)]) is none
  expect solved_rows(lines("12345 21345 2135. 12354 12345"), []) is none
}

test "each rule has its own complaint" {
  expect complaints("12345 ..... ..... 12345").is_empty()
  expect complaints("12345 ..... 3.3.. ..... 12345") == ["Row 3 has chime 3 more than once."]
  expect complaints("12345 ..1.. ..... 12345")
    == ["Chime 1 moves more than one place between rows 1 and 2."]
  expect complaints("12345 21345 ..... 21345 12345") == ["Row 4 repeats the tune of row 2."]
  expect complaints("12345 ..... 12345 ..... 12345")
    == ["Row 3 repeats the tune of row 1.", "Row 5 repeats the tune of row 3."]
  expect complaints("12345 2.... ..... 12345", [:never_at(2, 0)])
    == ["Row 2 breaks a clue: Chime 2 never sounds first."]
}

test "a fault marks just the chimes that make it" {
  expect marked("..... 3.31. .3...") == "..... 3.3.. ....."
  expect marked("12345 2.1.. ..1..") == "1.... ..1.. ....."
  expect marked("12345 21345 ..... 21345 12345") == "..... 21345 ..... 21345 ....."
  expect marked("12345 213.. 1....", [:apart(1, 3)]) == "..... .13.. ....."
  expect marked("12345 213.. 1....", [:ahead(1, 2)]) == "..... 21... ....."
  expect marked("12345 213.. ...3.", [:restless(3)]) == "..3.. ..3.. ....."
  expect marked("12345 213.. 1....", [:never_at(1, 1)]) == "..... .1... ....."
  expect marked("12345 21345 1....", [:swaps(1, 2)]) == "..... 21345 ....."
}

// A walk by changes is mostly legal, so its faults are the subtle ones.
test "a full grid that isn't solved always has a fault to show" (
  changes: [Change; 3],
  clue: Clue,
  spoiled: (Place, Place, Chime)?,
) {
  var rows: List<Tune> = [home_tune]
  for change in changes { rows.push(rows[rows.size - 1].after(change)) }
  rows.push(home_tune)
  var grid = rows.map(line_of)
  if spoiled is some((row, place, chime)) and 0 < row < 4 { grid[row][place] = chime }
  expect faults_in(grid, [clue]).is_empty() == (solved_rows(grid, [clue]) is not none)
}

// The answer with a few slips in it: a row that's one change out, a row copied from another, a
// wrong chime or a gap.
fn spoiled_answer(puzzle: Puzzle, edit rng: Rng) -> List<Line> {
  rows = puzzle.answer.rows
  var grid = rows.map(line_of)
  for _ in 0..rng.below(4) {
    (row, place) = (1 + rng.below(rows.size - 2), rng.below(chime_count))
    match rng.below(4) {
      0 => grid[row] = line_of(rows[row].after(Change.all[rng.below(7)]))
      1 => grid[row] = line_of(rows[rng.below(rows.size)])
      2 => grid[row][place] = all_chimes[rng.below(chime_count)]
      else => grid[row][place] = none
    }
  }

  grid
}

fn marks_a_chime(fault: Fault, grid: [Line]) -> Bool {
  for row, line in grid {
    for place in 0..chime_count {
      if line[place] is some(chime) and fault.involves(Cell { row, place }, chime) { return true }
    }
  }

  false
}

test "at every door, a spoiled table gets just the complaints that a plain reading of it does" {
  set_time_limit(120s)
  var rng = random.new(1)
  for door in all_doors {
    puzzle = puzzle_at(door)
    var grids = List.filled_by(40, _ => spoiled_answer(puzzle, edit rng))
    if puzzle.decoy is some(rows) { grids.push(rows.map(line_of)) }
    for grid in grids {
      faults = faults_in(grid, puzzle.clues)
      expect faults.map(fault => fault.text()) == complaints_about(rows_of(grid), puzzle.clues)
      expect faults.all(fault => marks_a_chime(fault, grid))
      expect (solved_rows(grid, puzzle.clues) is not none)
        == (gaps_in(grid) == 0 and faults.is_empty())
    }
  }
}
