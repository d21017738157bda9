// Why the ways in which numbers are written spell their values.
part of numeral

proof fn unsigned_whole(digits: [u8]) {
  require are_digits(digits)
  claim unsigned_value(digits) == over(value_of_digits(digits, 10), 1)
}

proof fn unsigned_ratio(above: [u8], below: [u8]) {
  require are_digits(above), are_digits(below), value_of_digits(below, 10) > 0
  claim unsigned_value(above + "/" + below)
    == over(value_of_digits(above, 10), value_of_digits(below, 10))
}

pub proof fn whole_is_spelled(n: Int) {
  claim value_of(signed_decimal(n)) == over(n, 1)

  unsigned_whole(decimal(n.abs()))
}

pub proof fn ratio_is_spelled(numerator: Int, denominator: Int) {
  require denominator > 0
  claim value_of(signed_decimal(numerator) + "/" + signed_decimal(denominator))
    == over(numerator, denominator)

  unsigned_ratio(decimal(numerator.abs()), decimal(denominator))
}

proof fn leading_zeros_add_nothing(zeros: [u8], digits: [u8]) {
  require every c in zeros { c == '0' }
  decreases zeros.size + digits.size
  claim value_of_digits(zeros + digits, 10) == value_of_digits(digits, 10)

  if digits.size > 0 {
    leading_zeros_add_nothing(zeros, digits[..digits.size - 1])
  } else if zeros.size > 0 {
    leading_zeros_add_nothing(zeros[..zeros.size - 1], digits)
  }
}

pub proof fn padding_keeps_value(n: Int, width: Int) {
  require n >= 0

  padded = decimal(n).pad_start(width, '0')
  claim are_digits(padded) and value_of_digits(padded, 10) == n

  leading_zeros_add_nothing(repeated_byte('0', width - decimal(n).char_count()), decimal(n))
}

proof fn unsigned_decimal(whole: [u8], places: [u8]) {
  require are_digits(whole), are_digits(places)
  claim unsigned_value(whole + "." + places)
    == over(value_of_digits(whole + places, 10), power(10, places.size))
}

// The digits up to `end`, with a point before those from `point` on, if there are any.
pub spec fn pointed(is_negative: Bool, digits: [u8], point: Int, end: Int) -> [u8] {
  require 0 <= point <= end <= digits.size

  unsigned = if end == point { digits[..point] } else { digits[..point] + "." + digits[point..end] }
  if is_negative { "-" + unsigned } else { unsigned }
}

pub proof fn decimal_is_spelled(n: Int, digits: [u8], point: Int, end: Int) {
  require are_digits(digits), 0 < point <= end <= digits.size
  require value_of_digits(digits[..end], 10) * power(10, digits.size - end) == n.abs()
  claim spells(pointed(n < 0, digits, point, end), over(n, power(10, digits.size - point)))

  if end == point {
    unsigned_whole(digits[..point])
  } else {
    unsigned_decimal(digits[..point], digits[point..end])
  }

  big.exponents_add(10, digits.size - end, end - point)
}

proof fn has_no_exponent(text: [u8]) {
  require value_of(text) is not none
  claim not text.has('e') and not text.has('E')
}

pub proof fn exponent_is_shown(text: [u8], significand: Ratio, exponent: Int) {
  require spells(text, significand)

  figure = text + "e" + signed_decimal(exponent)
  claim shows(figure, significand.times_power(10, exponent))
  claim if exponent.abs() <= 999 and not text.has('/') {
    value_of_input(figure) == value_of_figure(figure)
  }

  has_no_exponent(text)
}
