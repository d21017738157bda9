import ./helpers { Layout, LowOrder, Quarters, all_sensors, grid_in_quarters, grid_of }

fn summary(positions: Str, at: Str, order: Order) -> Text {
  grid = grid_of(positions, at)
  formula = Formula(grid, order, all_sensors(grid))
  weights = formula.weights()
  accuracy = "degree {formula.degree()}, error {formula.leading_error()}"
  "{weights.fractions()}, {accuracy}, gain {weights.noise_gain()}"
}

test "textbook formulas" {
  expect summary("0 0.1", "0", 1) == "[-10, 10], degree 1, error 1/20, gain 200"
  expect summary("1 3", "2", 1) == "[-1/2, 1/2], degree 2, error 1/6, gain 1/2"
  expect summary("2 1 0", "0", 1) == "[-1/2, 2, -3/2], degree 2, error -1/3, gain 13/2"
  expect summary("0 0.5 1", "0.5", 2) == "[4, -8, 4], degree 3, error 1/48, gain 96"
}

test "a layout that isn't symmetric can gain a degree too" {
  expect summary("-3 1 2", "0", 2) == "[1/10, -1/2, 2/5], degree 3, error 7/12, gain 21/50"
}

test "the stated degree is the last with no error" (layout: Layout, at: Quarters, order: LowOrder) {
  grid = grid_in_quarters(layout, at)
  formula = Formula(grid, order, all_sensors(grid))
  if not formula.has_enough_sensors() { return }
  for power in 0..=formula.degree() {
    expect formula.error_term(formula.weights(), power).numerator.is_zero()
  }

  expect not formula.leading_error().numerator.is_zero()
}
