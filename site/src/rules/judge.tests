import ./samples { lines }
import ./tune { Change, Place, home_tune }

fn complaints(rows: Str, clues: [Clue] = []) -> List<Text> {
  faults_in(lines(rows), clues).map(fault => fault.text())
}

// Shows the grid with only the chimes that its first fault involves.
fn marked(rows: Str, clues: [Clue] = []) -> Text {
  grid = lines(rows)
  fault = faults_in(grid, clues)[0]
  var shown = ""
  for row, line in grid {
    for place in 0..chime_count {
      is_marked = line[place] is some(chime) and fault.involves(Cell { row, place }, chime)
      shown.add(if is_marked { "{line[place] else 0}" } else { "." })
    }

    shown.add(" ")
  }

  shown.trim()
}

test "only a full grid that keeps its clues is solved" {
  expect solved_rows(lines("12345 21345 21354 12354 12345"), [:apart(1, 5)]) is not none
  expect solved_rows(lines("12345 21345 21354 12354 12345"), [:apart(1, 3)]) is none
  expect solved_rows(lines("12345 21345 2135. 12354 12345"), []) is none
}

test "each rule has its own complaint" {
  expect complaints("12345 ..... ..... 12345").is_empty()
  expect complaints("12345 ..... 3.3.. ..... 12345") == ["Row 3 has chime 3 more than once."]
  expect complaints("12345 ..1.. ..... 12345")
    == ["Chime 1 moves more than one place between rows 1 and 2."]
  expect complaints("12345 21345 ..... 21345 12345") == ["Row 4 repeats the tune of row 2."]
  expect complaints("12345 ..... 12345 ..... 12345")
    == ["Row 3 repeats the tune of row 1.", "Row 5 repeats the tune of row 3."]
  expect complaints("12345 2.... ..... 12345", [:never_at(2, 0)])
    == ["Row 2 breaks a clue: Chime 2 never sounds first."]
}

test "a fault marks just the chimes that make it" {
  expect marked("..... 3.31. .3...") == "..... 3.3.. ....."
  expect marked("12345 2.1.. ..1..") == "1.... ..1.. ....."
  expect marked("12345 21345 ..... 21345 12345") == "..... 21345 ..... 21345 ....."
  expect marked("12345 213.. 1....", [:apart(1, 3)]) == "..... .13.. ....."
  expect marked("12345 213.. 1....", [:ahead(1, 2)]) == "..... 21... ....."
  expect marked("12345 213.. ...3.", [:restless(3)]) == "..3.. ..3.. ....."
  expect marked("12345 213.. 1....", [:never_at(1, 1)]) == "..... .1... ....."
  expect marked("12345 21345 1....", [:swaps(1, 2)]) == "..... 21345 ....."
}

// A walk by changes is mostly legal, so its faults are the subtle ones.
test "a full grid that isn't solved always has a fault to show" (
  changes: [Change; 3],
  clue: Clue,
  spoiled: (Place, Place, Chime)?,
) {
  var rows: List<Tune> = [home_tune]
  for change in changes { rows.push(rows[rows.size - 1].after(change)) }
  rows.push(home_tune)
  var grid = rows.map(line_of)
  if spoiled is some((row, place, chime)) and 0 < row < 4 { grid[row][place] = chime }
  expect faults_in(grid, [clue]).is_empty() == (solved_rows(grid, [clue]) is not none)
}
