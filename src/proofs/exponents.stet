// Why a figure keeps its value, whichever exponent it's written with.
part of figure

spec fn ten_to(n: Int) -> Ratio { whole(1).times_power(10, n) }

proof fn tens_multiply(a: Int, b: Int) {
  claim ten_to(a).times(ten_to(b)).equals(ten_to(a + b))

  (a_up, b_up, sum_down) = (max(a, 0), max(b, 0), max(-a - b, 0))
  (a_down, b_down, sum_up) = (max(-a, 0), max(-b, 0), max(a + b, 0))

  // The numerators multiply, and so do the denominators.
  prove power(10, a) * power(10, b) == power(10, a_up + b_up) by {
    big.exponents_add(10, a_up, b_up)
  }

  prove power(10, -a) * power(10, -b) == power(10, a_down + b_down) by {
    big.exponents_add(10, a_down, b_down)
  }

  big.exponents_add(10, a_up + b_up, sum_down)
  big.exponents_add(10, a_down + b_down, sum_up)
}

proof fn point_is_moved(digits: Int, places: Int, exponent: Int) {
  claim with_places(digits, places + exponent)
    .times_power(10, exponent)
    .equals(with_places(digits, places))

  tens_multiply(-places - exponent, exponent)
}
