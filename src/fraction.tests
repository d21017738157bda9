import ./helpers { NotZero, quotient }

test "comparing agrees with machine arithmetic" (a: i32, b: NotZero, c: i32, d: NotZero) {
  expected = (Int(a) * d - Int(c) * b).sign() * (Int(b) * d).sign()
  expect quotient(a, b).compare(quotient(c, d)) == expected
}

test "differences and midpoints" {
  expect "{quotient(1, 3).sub(quotient(1, 2))}" == "-1/6"
  expect "{quotient(1, 3).midpoint(quotient(1, -2)).abs()}" == "1/12"
}

test "a sum with a coarser fraction keeps the finer denominator" {
  sum = quotient(5, 12).add_coarser(quotient(-1, 4))
  expect "{sum.numerator}/{sum.denominator}" == "2/12"
}
