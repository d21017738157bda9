// Why two fractions can often be compared by their lengths in bits.
part of fraction

proof fn shorter_product_is_less(a: Int, b: Int, c: Int, d: Int) {
  require a > 0, b > 0, c > 0, d > 0
  claim if bit_size(a) + bit_size(b) + 2 <= bit_size(c) + bit_size(d) { a * b < c * d }

  above = bit_size(a) + bit_size(b)
  big.bit_size_upper_bound(a)
  big.exponents_add(2, bit_size(a), bit_size(b))
  prove a * b < power(2, above)

  below = bit_size(c) + bit_size(d) - 2
  big.bit_size_lower_bound(c)
  big.exponents_add(2, bit_size(c) - 1, bit_size(d) - 1)
  prove power(2, below) <= c * d
}
