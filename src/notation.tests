import ./helpers { NotZero, number, quotient }

test "decimals and ratios are read exactly" {
  expect "{number("0.1")}" == "1/10"
  expect "{number("-.75")}" == "-3/4"
  expect "{number("+12.")}" == "12"
  expect "{number("-10/4")}" == "-5/2"
  expect "{number("-0")}" == "0"
  expect "{number("1.00000000000000000000001")}" == "1{"0".repeat(22)}1/1{"0".repeat(23)}"
}

test "anything else is refused" {
  text = each("", "-", ".", "1/0", "1/", "/2", "1/-2", "1.5/2", "1.2.3", "-+1", ".-1", "1x3", " 1")
  expect parse(text) is none
}

test "a decimal may end in an exponent" {
  expect "{number(each("2.5e-1", "25E-2", ".025e+1", "+25.e-2", "0.25e0", "0.25e-0"))}" == "1/4"
  expect "{number("-1.5e1")}" == "-15"
  expect "{number("1e{"0".repeat(40)}3")}" == "1000"
  expect "{number("1e999")}" == "1{"0".repeat(999)}"
  expect "{number("0.1e-999")}" == "1/1{"0".repeat(1000)}"
}

test "an exponent has to be a whole number, after a decimal" {
  expect parse(each("1e", "1e+", "e3", "-e3", ".e3", "1e1.5", "1e1.", "1e1e1")) is none
  expect parse(each("1e+-1", "1e 1", "1e1_0", "1e0x1", "1eé", "ée1")) is none
  expect parse(each("1/2e1", "1e1/2", "1e1/2e1", "1/2E0")) is none
}

test "an exponent past 999 is refused, however many digits it has" {
  digits = each("1000", "01000", "9223372036854775808", "18446744073709551617", "9".repeat(6000))
  expect parse("{each("1", "0", "0.001")}e{each("", "+", "-")}{digits}") is none
}

test "an exponent moves the point" (digits: u32, exponent: Exponent) {
  zeros = "0".repeat(exponent.abs())
  written_out = if exponent >= 0 { "{digits}{zeros}" } else { "{digits}/1{zeros}" }
  expect number("{digits}e{exponent}").compare(number(written_out)) == 0
}

test "what's written reads back the same" (numerator: Int, denominator: NotZero) {
  value = quotient(numerator, denominator)
  expect number("{value}").compare(value) == 0
  expect number(value.decimal_or_ratio()).compare(value) == 0
}

test "a position is written as a decimal if it has one" {
  expect quotient(-1, 16).decimal_or_ratio() == "-0.0625"
  expect quotient(300, 3).decimal_or_ratio() == "100"
  expect quotient(0, 7).decimal_or_ratio() == "0"
  expect quotient(10, 3).decimal_or_ratio() == "10/3"
}
