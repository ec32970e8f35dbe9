import random
import ./compose { puzzle_at }
import ./door { Door, Street }

test "there's a next step whatever order the right chimes go in" (street: Street, seed: u32) {
  var rng = random.new(seed)
  puzzle = puzzle_at(Door { street, number: 3 })
  var grid = copy puzzle.givens
  var cells = List.filled_by(grid.size * chime_count, at => {
    Cell { row: at / chime_count, place: at % chime_count }
  })

  rng.shuffle(edit cells)
  for cell in cells.filter(it => chime_at(grid, it) is none) {
    expect hint_for(puzzle, grid) is some(:step(_))
    grid[cell.row][cell.place] = puzzle.answer.rows[cell.row].chimes[cell.place]
  }

  expect hint_for(puzzle, grid) is none
}
