// What a number that's written as text stands for. It's only for claims.
import big { power }
import ./ratio { Ratio, over }

part proofs/spelling

pub spec fn are_digits(text: [u8]) -> Bool {
  text.size > 0 and every c in text { '0' <= c <= '9' }
}

// The value of a whole number, a decimal or a ratio of whole numbers, or none for any other text.
pub spec fn unsigned_value(text: [u8]) -> Ratio? {
  if text.cut('/') is (above, some(below)) {
    if not are_digits(above) or not are_digits(below) or value_of_digits(below, 10) == 0 {
      return none
    }

    return over(value_of_digits(above, 10), value_of_digits(below, 10))
  }

  (whole, after_point) = text.cut('.')
  places = after_point else []
  if not are_digits(whole + places) { return none }
  over(value_of_digits(whole + places, 10), power(10, places.size))
}

// The same, after an optional sign.
pub spec fn value_of(text: [u8]) -> Ratio? {
  if text.first() == '+' { return unsigned_value(text[1..]) }
  if text.first() != '-' { return unsigned_value(text) }
  size = try unsigned_value(text[1..])
  over(-size.numerator, size.denominator)
}

// The same, if a decimal may also end in an exponent from -999 to 999. That's only for input.
pub spec fn value_of_input(text: [u8]) -> Ratio? {
  mark = text.find_where(c => c == 'e' or c == 'E') else return value_of(text)
  significand = try value_of(text[..mark])
  exponent = try parsed_int(text[mark + 1..])
  if text[..mark].has('/') or exponent.abs() > 999 { return none }
  significand.times_power(10, exponent)
}

pub spec fn spells(text: [u8], number: Ratio) -> Bool {
  value_of(text) is some(value) and value.equals(number)
}

// The same for a rounded figure, which may end in an exponent of any size.
pub spec fn value_of_figure(text: [u8]) -> Ratio? {
  (before, after) = text.cut('e')
  significand = try value_of(before)
  written = after else return significand
  exponent = try parsed_int(written)
  significand.times_power(10, exponent)
}

pub spec fn shows(text: [u8], number: Ratio) -> Bool {
  value_of_figure(text) is some(value) and value.equals(number)
}
