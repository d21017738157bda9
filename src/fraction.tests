type NotZero = i32 where it != 0

fn ratio(numerator: Int, denominator: Int) -> Fraction {
  Fraction(Integer.from_int(numerator), Integer.from_int(denominator))
}

fn number(text: Str) -> Fraction { parse(text) else panic("not a number") }

test "decimals and ratios are read exactly" {
  expect "{number("0.1")}" == "1/10"
  expect "{number("-.75")}" == "-3/4"
  expect "{number("+12.")}" == "12"
  expect "{number("-10/4")}" == "-5/2"
  expect "{number("-0")}" == "0"
  expect "{number("1.00000000000000000000001")}" == "1{"0".repeat(22)}1/1{"0".repeat(23)}"
}

test "anything else is refused" {
  text = each("", "-", ".", "1/0", "1/", "/2", "1/-2", "1.5/2", "1.2.3", "-+1", ".-1", "1e3", " 1")
  expect parse(text) is none
}

test "what's written reads back the same" (numerator: Int, denominator: NotZero) {
  value = ratio(numerator, denominator)
  expect number("{value}").compare(value) == 0
  expect number(value.decimal_or_ratio()).compare(value) == 0
}

test "comparing agrees with machine arithmetic" (a: i32, b: NotZero, c: i32, d: NotZero) {
  expected = (Int(a) * d - Int(c) * b).sign() * (Int(b) * d).sign()
  expect ratio(a, b).compare(ratio(c, d)) == expected
}

test "differences and midpoints" {
  expect "{ratio(1, 3).sub(ratio(1, 2))}" == "-1/6"
  expect "{ratio(1, 3).midpoint(ratio(1, -2)).abs()}" == "1/12"
}

test "a position is written as a decimal if it has one" {
  expect ratio(-1, 16).decimal_or_ratio() == "-0.0625"
  expect ratio(300, 3).decimal_or_ratio() == "100"
  expect ratio(0, 7).decimal_or_ratio() == "0"
  expect ratio(10, 3).decimal_or_ratio() == "10/3"
}

test "approximations have four significant digits" {
  expect ratio(0, 3).approximate() == "0"
  expect ratio(-2, 3).approximate() == "-0.6667"
  expect ratio(1, 8100).approximate() == "0.0001235"
  expect ratio(1, 81000).approximate() == "1.235e-5"
  expect ratio(1000, 1).approximate() == "1000"
  expect ratio(99994, 10).approximate() == "9999"
  expect ratio(99996, 10).approximate() == "1e4"
  expect number("25{"0".repeat(400)}").approximate() == "2.5e401"
}
