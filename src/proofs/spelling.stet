// Why the ways in which numbers are written spell their values.
part of numeral

proof fn decimal_is_digits(n: Int) {
  require n >= 0
  claim are_digits(decimal(n)) and value_of_digits(decimal(n), 10) == n

  decimal_back(n)
}

proof fn unsigned_whole(digits: [u8]) {
  require are_digits(digits)
  claim unsigned_value(digits) == over(value_of_digits(digits, 10), 1)
}

proof fn unsigned_ratio(above: [u8], below: [u8]) {
  require are_digits(above), are_digits(below), value_of_digits(below, 10) > 0
  claim unsigned_value(above + "/" + below)
    == over(value_of_digits(above, 10), value_of_digits(below, 10))

  prove (above + "/" + below).find('/') == above.size
}

pub proof fn whole_is_spelled(n: Int) {
  claim value_of(signed_decimal(n)) == over(n, 1)

  decimal_is_digits(n.abs())
  unsigned_whole(decimal(n.abs()))
}

pub proof fn ratio_is_spelled(numerator: Int, denominator: Int) {
  require denominator > 0
  claim value_of(signed_decimal(numerator) + "/" + signed_decimal(denominator))
    == over(numerator, denominator)

  decimal_is_digits(numerator.abs())
  decimal_is_digits(denominator)
  unsigned_ratio(decimal(numerator.abs()), decimal(denominator))
}
