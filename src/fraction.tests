type NotZero = i32 where it != 0

fn ratio(numerator: Int, denominator: Int) -> Fraction {
  Fraction(Integer.from_int(numerator), Integer.from_int(denominator))
}

fn number(text: Str) -> Fraction { parse(text) else panic("not a number") }

test "decimals and ratios are read exactly" {
  expect "{number("0.1")}" == "1/10"
  expect "{number("-.75")}" == "-3/4"
  expect "{number("+12.")}" == "12"
  expect "{number("-10/4")}" == "-5/2"
  expect "{number("-0")}" == "0"
  expect "{number("1.00000000000000000000001")}" == "1{"0".repeat(22)}1/1{"0".repeat(23)}"
}

test "anything else is refused" {
  text = each("", "-", ".", "1/0", "1/", "/2", "1/-2", "1.5/2", "1.2.3", "-+1", ".-1", "1x3", " 1")
  expect parse(text) is none
}

test "a decimal may end in an exponent" {
  expect "{number(each("2.5e-1", "25E-2", ".025e+1", "+25.e-2", "0.25e0", "0.25e-0"))}" == "1/4"
  expect "{number("-1.5e1")}" == "-15"
  expect "{number("1e{"0".repeat(40)}3")}" == "1000"
  expect "{number("1e999")}" == "1{"0".repeat(999)}"
  expect "{number("0.1e-999")}" == "1/1{"0".repeat(1000)}"
}

test "an exponent has to be a whole number, after a decimal" {
  expect parse(each("1e", "1e+", "e3", "-e3", ".e3", "1e1.5", "1e1.", "1e1e1")) is none
  expect parse(each("1e+-1", "1e 1", "1e1_0", "1e0x1", "1eé", "ée1")) is none
  expect parse(each("1/2e1", "1e1/2", "1e1/2e1", "1/2E0")) is none
}

test "an exponent past 999 is refused, however many digits it has" {
  digits = each("1000", "01000", "9223372036854775808", "18446744073709551617", "9".repeat(6000))
  expect parse("{each("1", "0", "0.001")}e{each("", "+", "-")}{digits}") is none
}

test "an exponent moves the point" (digits: u32, exponent: Exponent) {
  zeros = "0".repeat(exponent.abs())
  written_out = if exponent >= 0 { "{digits}{zeros}" } else { "{digits}/1{zeros}" }
  expect number("{digits}e{exponent}").compare(number(written_out)) == 0
}

test "an approximation reads back as the figure that it shows" (
  numerator: Int,
  denominator: NotZero,
) {
  figure = ratio(numerator, denominator).approximate()
  expect number(figure).approximate() == figure
}

test "what's written reads back the same" (numerator: Int, denominator: NotZero) {
  value = ratio(numerator, denominator)
  expect number("{value}").compare(value) == 0
  expect number(value.decimal_or_ratio()).compare(value) == 0
}

test "comparing agrees with machine arithmetic" (a: i32, b: NotZero, c: i32, d: NotZero) {
  expected = (Int(a) * d - Int(c) * b).sign() * (Int(b) * d).sign()
  expect ratio(a, b).compare(ratio(c, d)) == expected
}

test "differences and midpoints" {
  expect "{ratio(1, 3).sub(ratio(1, 2))}" == "-1/6"
  expect "{ratio(1, 3).midpoint(ratio(1, -2)).abs()}" == "1/12"
}

test "a sum with a coarser fraction keeps the finer denominator" {
  sum = ratio(5, 12).add_coarser(ratio(-1, 4))
  expect "{sum.numerator}/{sum.denominator}" == "2/12"
}

test "a position is written as a decimal if it has one" {
  expect ratio(-1, 16).decimal_or_ratio() == "-0.0625"
  expect ratio(300, 3).decimal_or_ratio() == "100"
  expect ratio(0, 7).decimal_or_ratio() == "0"
  expect ratio(10, 3).decimal_or_ratio() == "10/3"
}

test "approximations have four significant digits" {
  expect ratio(0, 3).approximate() == "0"
  expect ratio(-2, 3).approximate() == "-0.6667"
  expect ratio(1, 8100).approximate() == "0.0001235"
  expect ratio(1, 81000).approximate() == "1.235e-5"
  expect ratio(1000, 1).approximate() == "1000"
  expect ratio(99994, 10).approximate() == "9999"
  expect ratio(99996, 10).approximate() == "1e4"
  expect number("25{"0".repeat(400)}").approximate() == "2.5e401"
}

test "a figure is rounded up unless four digits are exact" {
  expect ratio(0, 3).approximate_up() == "0"
  expect ratio(1, 3).approximate_up() == "0.3334"
  expect ratio(1, 4).approximate_up() == "0.25"
  expect number("0.25{"0".repeat(40)}1").approximate_up() == "0.2501"
  expect ratio(9999, 1).approximate_up() == "9999"
  expect ratio(99991, 10).approximate_up() == "1e4"
  expect number("9.9991e-5").approximate_up() == "0.0001"
  expect number("0.00012341e-999").approximate_up() == "1.235e-1003"
}

test "a root is rounded up unless four digits are exact" {
  expect ratio(0, 3).approximate_root_up() == "0"
  expect ratio(1, 9).approximate_root_up() == "0.3334"
  expect ratio(1, 16).approximate_root_up() == "0.25"
  expect number("0.0625{"0".repeat(40)}1").approximate_root_up() == "0.2501"
  expect ratio(9999 * 9999, 1).approximate_root_up() == "9999"
  expect ratio(9999 * 9999 + 1, 1).approximate_root_up() == "1e4"
  expect number("1e-999").approximate_root_up() == "3.163e-500"
  expect number("1e999").approximate_root_up() == "3.163e499"
}

type FourDigits = Int where 1001 <= it <= 10_000

test "all that's above one figure, up to the next, is rounded up to the next" (
  digits: FourDigits,
  exponent: i8,
  shortfall: u32,
) {
  value = ratio((digits << 32) - shortfall, 1 << 32).times_ten_to(exponent)
  square = Fraction(value.numerator.pow(2), value.denominator.pow(2))
  expected = number("{digits}e{exponent}").approximate()
  expect value.approximate_up() == expected
  expect square.approximate_root_up() == expected
}
