// Short ways to write tunes and tables in tests.
import ./grid { Line, empty_line, tune_in }
import ./tune { Chime, Tune }

// Reads a tune such as "21354".
pub fn tune(digits: Str) -> Tune { tune_in(lines(digits)[0]) else panic("isn't a tune") }

// Reads rows such as "12345 21354".
pub fn tunes(rows: Str) -> List<Tune> { rows.split(' ').list().map(digits => tune(digits)) }

// Reads rows such as "12345 2..5.", where a dot is a gap.
pub fn lines(rows: Str) -> List<Line> {
  rows.split(' ').list().map(digits => {
    var line = empty_line
    for place, digit in digits.bytes { line[place] = Chime.of(Int(digit) - Int('0')) }
    line
  })
}

// Writes a grid as `lines` reads it.
pub fn digits_of(grid: [Line]) -> Text {
  grid
    .map(line => line.map(it => if it is some(chime) { "{chime}" } else { "." }).join(""))
    .join(" ")
}

// The same, with a text for each row.
pub fn rows_of(grid: [Line]) -> List<Text> { grid.map(line => digits_of([line])) }
