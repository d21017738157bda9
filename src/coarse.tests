import ./helpers { number }

// Judges a second derivative at 1, from sensors that reach 5 below it.
fn is_coarse(errors: Str) -> Bool {
  positions = ["2", "-4", "4"].map(text => number(text))
  is_too_coarse(errors.words().map(word => number(word)), 2, positions, number("1"))
}

test "each term is scaled by its own power of the reach, whatever its sign" {
  sign = each("", "-")
  expect not is_coarse("{sign}0.002 {sign}0.01 {sign}0.05 {sign}0.25")
  expect is_coarse("{sign}0.0020001 0 0 0")
  expect is_coarse("0 {sign}0.0100001 0 0")
  expect is_coarse("0 0 {sign}0.0500001 0")
  expect is_coarse("0 0 0 {sign}0.2500001")
}
