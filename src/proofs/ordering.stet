// Lemmas about comparing fractions.
part of fraction

pub proof fn order_is_transitive(a: Fraction, b: Fraction, c: Fraction) {
  claim if a.is_at_most(b) and b.is_at_most(c) { a.is_at_most(c) }

  if a.is_at_most(b) and b.is_at_most(c) {
    (a_below, b_below, c_below) =
      (a.denominator.value(), b.denominator.value(), c.denominator.value())
    prove a_below > 0 and b_below > 0 and c_below > 0
    prove a.numerator.value() * b_below * c_below <= b.numerator.value() * a_below * c_below
    prove b.numerator.value() * c_below * a_below <= c.numerator.value() * b_below * a_below
  }
}

proof fn shorter_product_is_less(a: Int, b: Int, c: Int, d: Int) {
  require a > 0, b > 0, c > 0, d > 0
  claim if bit_size(a) + bit_size(b) + 2 <= bit_size(c) + bit_size(d) { a * b < c * d }

  above = bit_size(a) + bit_size(b)
  big.bit_size_upper_bound(a)
  big.bit_size_upper_bound(b)
  big.exponents_add(2, bit_size(a), bit_size(b))
  prove a * b < power(2, above)

  below = bit_size(c) + bit_size(d) - 2
  big.bit_size_lower_bound(c)
  big.bit_size_lower_bound(d)
  big.exponents_add(2, bit_size(c) - 1, bit_size(d) - 1)
  prove power(2, below) <= c * d

  if above <= below { big.power_of_two_is_monotonic(above, below) }
}
