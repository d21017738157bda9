import ./helpers { grid_of }

test "the grid is the coarsest that has every sensor on it" {
  grid = grid_of("0.25 -1 10/3 0.5", "0.5")
  expect "{grid.nodes} / {grid.steps_per_unit}" == "[-3, -18, 34, 0] / 12"
}
