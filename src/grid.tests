import ./helpers { grid_of, number }

fn shown(grid: Grid) -> Text {
  "{grid.points.map(point => point?.node.decimal() else "-").join(" ")} / {grid.steps_per_unit}"
}

test "the grid is the coarsest that has every sensor on it" {
  grid = grid_of("0.25 -1 10/3 0.5", "0.5")
  expect shown(grid) == "-3 -18 34 0 / 12"
}

test "a failed sensor has no say in the grid" {
  positions = ["0.25", "-2.220446049250313e-16", "1"].map(text => number(text))
  expect shown(Grid(positions, number("0.5"), [0, 2])) == "-1 - 2 / 4"
}
