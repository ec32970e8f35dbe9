// Short ways to write tunes and tables in tests.
import random { Rng }
import ./grid { Line, empty_line, line_of, tune_in }
import ./tune { Change, Chime, Tune, home_tune }

// Reads a tune such as "21354".
pub fn tune(digits: Str) -> Tune { tune_in(lines(digits)[0]) else panic("isn't a tune") }

// Reads rows such as "12345 21354".
pub fn tunes(rows: Str) -> List<Tune> { rows.split(' ').list().map(digits => tune(digits)) }

// Reads rows such as "12345 2..5.", where a dot is a gap.
pub fn lines(rows: Str) -> List<Line> {
  rows.split(' ').list().map(digits => {
    var line = empty_line
    for place, digit in digits.bytes { line[place] = Chime.of(Int(digit) - Int('0')) }
    line
  })
}

// Writes a grid as `lines` reads it.
pub fn digits_of(grid: [Line]) -> Text {
  grid
    .map(line => line.map(it => if it is some(chime) { "{chime}" } else { "." }).join(""))
    .join(" ")
}

// The same, with a text for each row.
pub fn rows_of(grid: [Line]) -> List<Text> { grid.map(line => digits_of([line])) }

// Wanders from 1 2 3 4 5 and back. A tune may come twice on the way.
pub fn any_round_trip(row_count: Size, edit rng: Rng) -> List<Tune> {
  loop {
    var rows: List<Tune> = [home_tune]
    while rows.size < row_count {
      rows.push(rows[rows.size - 1].after(Change.all[rng.below(7)]))
    }

    if rows.last() == home_tune { return rows }
  }
}

// Keeps about this many in a hundred of the chimes between the first and last rows.
pub fn thinned(rows: [Tune], percent: Int, edit rng: Rng) -> List<Line> {
  var grid = rows.map(line_of)
  for edit line in grid[1..rows.size - 1] {
    for edit placed in line {
      if rng.below(100) >= percent { placed = none }
    }
  }

  grid
}
