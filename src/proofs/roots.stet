// Why a square root's figure is never too low.
part of figure

proof fn root_is_rounded_up(value: Ratio, places: Int, square: Int, root: Int) {
  require value.numerator * power(10, 2 * places)
    <= square * (value.denominator * power(10, -2 * places))
  require root >= 0, square <= root * root
  claim is_root_up(value, with_places(root, places))

  (above, below) = (power(10, -places), power(10, places))
  big.exponents_add(10, places.abs(), places.abs())
  prove power(10, 2 * places) == below * below and power(10, -2 * places) == above * above
  prove value.numerator * (below * below) <= root * root * (value.denominator * (above * above))
}

proof fn is_root_up_to_equal(square: Ratio, root: Ratio, shown: Ratio) {
  require is_root_up(square, root), shown.equals(root)
  claim is_root_up(square, shown)
}
