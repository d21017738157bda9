import ./helpers { NotZero, number, quotient }

type FourDigits = Int where 1001 <= it <= 10_000

test "approximations have four significant digits" {
  expect nearest(quotient(0, 3)) == "0"
  expect nearest(quotient(-2, 3)) == "-0.6667"
  expect nearest(quotient(1, 8100)) == "0.0001235"
  expect nearest(quotient(1, 81000)) == "1.235e-5"
  expect nearest(quotient(1000, 1)) == "1000"
  expect nearest(quotient(99994, 10)) == "9999"
  expect nearest(quotient(99996, 10)) == "1e4"
  expect nearest(number("25{"0".repeat(400)}")) == "2.5e401"
}

test "a figure is rounded up unless four digits are exact" {
  expect rounded_up(quotient(0, 3)) == "0"
  expect rounded_up(quotient(1, 3)) == "0.3334"
  expect rounded_up(quotient(1, 4)) == "0.25"
  expect rounded_up(number("0.25{"0".repeat(40)}1")) == "0.2501"
  expect rounded_up(quotient(9999, 1)) == "9999"
  expect rounded_up(quotient(99991, 10)) == "1e4"
  expect rounded_up(number("9.9991e-5")) == "0.0001"
  expect rounded_up(number("0.00012341e-999")) == "1.235e-1003"
}

test "a root is rounded up unless four digits are exact" {
  expect root_rounded_up(quotient(0, 3)) == "0"
  expect root_rounded_up(quotient(1, 9)) == "0.3334"
  expect root_rounded_up(quotient(1, 16)) == "0.25"
  expect root_rounded_up(number("0.0625{"0".repeat(40)}1")) == "0.2501"
  expect root_rounded_up(quotient(9999 * 9999, 1)) == "9999"
  expect root_rounded_up(quotient(9999 * 9999 + 1, 1)) == "1e4"
  expect root_rounded_up(number("1e-999")) == "3.163e-500"
  expect root_rounded_up(number("1e999")) == "3.163e499"
}

test "all that's above one figure, up to the next, is rounded up to the next" (
  digits: FourDigits,
  exponent: i8,
  shortfall: u32,
) {
  value = quotient((digits << 32) - shortfall, 1 << 32).times_ten_to(exponent)
  square = Fraction(value.numerator.pow(2), value.denominator.pow(2))
  expected = nearest(number("{digits}e{exponent}"))
  expect rounded_up(value) == expected
  expect root_rounded_up(square) == expected
}

test "an approximation reads back as the figure that it shows" (
  numerator: Int,
  denominator: NotZero,
) {
  figure = nearest(quotient(numerator, denominator))
  expect nearest(number(figure)) == figure
}
