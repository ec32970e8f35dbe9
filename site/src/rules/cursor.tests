test "a point is in a cell only near its middle, and only within the grid" {
  start = Cell { row: 1, place: 1 }
  expect cell_under(start, -0.5, 1.5, 3) == Cell { row: 2, place: 0 }
  expect cell_under(start, 1.05, 0.95, 3) is none
  expect cell_under(start, -1.5, 0.5, 3) is none
  expect cell_under(start, 0.5, 2.5, 3) is none
}
