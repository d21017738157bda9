// How a fraction is read from text, and written without rounding.
part of fraction

pub Fraction is Shown {
  // Writes the fraction in lowest terms, as in -3/4 or 2.
  fn text(self) -> Text {
    claim spells(result, @value())

    Fraction { numerator, denominator } = @in_lowest_terms()
    proof numeral.whole_is_spelled(numerator.value())
    proof numeral.ratio_is_spelled(numerator.value(), denominator.value())
    if denominator.to_int() == 1 { "{numerator}" } else { "{numerator}/{denominator}" }
  }
}

pub Fraction is FromText {
  misfit = "has to be a number, such as 12, -0.75 or 10/3"

  fn read(text: Str) -> Fraction? {
    claim result == parse(text)

    parse(text)
  }
}

pub const max_exponent = 999

type Exponent = Int where -max_exponent <= it <= max_exponent

// Reads a whole number, a decimal or a ratio of whole numbers, each with an optional sign. Any but
// a ratio may end in an exponent.
pub fn parse(text: Str) -> Fraction? {
  claim if result is some(number) {
    value_of_input(text) == number.value()
  } else {
    value_of_input(text) is none
  }

  mark = text.bytes.find_where(c => c == 'e' or c == 'E') else return parse_plain(text)
  significand = text[..mark]
  if significand.has('/') { return none }
  exponent = try Exponent.of(try text[mark + 1..].to_int())
  (try parse_plain(significand)).times_ten_to(exponent)
}

// Reads a number that has no exponent.
fn parse_plain(text: Str) -> Fraction? {
  claim if result is some(number) {
    value_of(text) == number.value()
  } else {
    value_of(text) is none
  }

  unsigned = text.strip_prefix("-") else text.trim_prefix("+")
  (magnitude, denominator) = if unsigned.cut('/') is (above, some(below)) {
    (try parse_digits(above), (try parse_digits(below)).to_integer())
  } else {
    (whole, after_point) = unsigned.cut('.')
    places = after_point else ""
    (try parse_digits("{whole}{places}"), power_of_ten(places.size))
  }

  if denominator.is_zero() { return none }
  Fraction(Integer.from_sign_and_magnitude(text.starts_with("-"), magnitude), denominator)
}

fn parse_digits(text: Str) -> Nat? { Nat.parse_decimal(text, system.no_limit) }

// Writes the exact value, as a decimal if it has one, and otherwise as a ratio.
pub fn Fraction.decimal_or_ratio(self) -> Text {
  claim spells(result, @value())

  // A denominator has fewer factors of 2, or of 5, than it has bits.
  places = @denominator.magnitude.bit_length()
  shifted = @times_ten_to(places).in_lowest_terms()
  if shifted.denominator.to_int() == 1 { with_point(shifted.numerator, places) } else { @text() }
}

// Writes `digits` / 10^`places`, with no zeros at the end of its fractional part.
pub fn with_point(digits: Integer, places: Size) -> Text {
  claim spells(result, over(digits.value(), power(10, places))) and not result.bytes.has('/')

  sign = if digits.negative { "-" } else { "" }
  padded = digits.magnitude.decimal().pad_start(places + 1, '0')
  proof numeral.padding_keeps_value(digits.magnitude.value(), places + 1)
  point = padded.size - places
  var end = padded.size
  while end > point and padded[end - 1] == '0' {
    invariant value_of_digits(padded[..end], 10) * power(10, padded.size - end)
      == digits.magnitude.value()

    end -= 1
  }

  prove digits.negative == (digits.value() < 0)

  proof numeral.decimal_is_spelled(digits.value(), padded, point, end)
  whole = "{sign}{padded[..point]}"
  if end == point { whole } else { "{whole}.{padded[point..end]}" }
}
