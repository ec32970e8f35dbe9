// The braid joins each chime to itself in the row below.
import ./grid { Line }
import ./tune { Chime, Place, chime_count }

// It runs from a place in `row` to a place in the row after it.
pub data Strand { chime: Chime, row: Size, from: Place, to: Place }

pub fn Strand.is_leap(self) -> Bool { (@from - @to).abs() > 1 }

// Lists the strands in the order to draw them, so those that pass over come last.
pub fn strands_in(grid: [Line]) -> List<Strand> {
  var strands = List<Strand>()
  for below in 1..grid.size {
    for from in 0..chime_count {
      chime = grid[below - 1][from] else continue
      for to in 0..chime_count {
        if grid[below][to] == chime { strands.push(Strand { chime, row: below - 1, from, to }) }
      }
    }
  }

  strands.sorted_by(passes_over)
}

// A thread that keeps going the same way passes over and under in turn, as in a plait.
fn passes_over(strand: Strand) -> Bool {
  (strand.to > strand.from) == (min(strand.from, strand.to) % 2 == 0)
}

// An SVG path, in which each cell is 100 units square.
pub fn Strand.path(self) -> Text {
  (start_x, end_x) = (@from * 100 + 50, @to * 100 + 50)
  (start_y, middle_y, end_y) = (@row * 100 + 50, @row * 100 + 100, @row * 100 + 150)
  "M{start_x} {start_y}C{start_x} {middle_y} {end_x} {middle_y} {end_x} {end_y}"
}
