import ./samples { lines }

test "a row that hangs on an earlier tune is left until the skill is enough" {
  grid = lines("12345 21345 21354 ..3.. 12345")
  expect solve_for_street(grid, [:swaps(3, 1)], :clues) == grid
  expect solve_for_street(grid, [:swaps(3, 1)], :memory) == lines("12345 21345 21354 12354 12345")
}
