// Exact fractions of multiword integers, and how they're read and written.
import big { Integer, Nat, bit_size, power }
import system
import ./numeral { spells, value_of, value_of_input }
import ./ratio { Ratio, over }

part proofs/ordering

// A fraction isn't kept in lowest terms, because a gcd costs more than all the other work on a
// subset of sensors. So use `compare`, and not `==`.
pub type Fraction { pub readonly numerator: Integer, pub readonly denominator: Integer }
  where not denominator.negative and not denominator.is_zero()

pub type NonNegative = Fraction where not it.numerator.negative, "can't be negative"

pub spec fn Fraction.value(self) -> Ratio {
  Ratio { numerator: @numerator.value(), denominator: @denominator.value() }
}

pub fn Fraction.new(take numerator: Integer, take denominator: Integer) -> Fraction {
  require not denominator.is_zero()
  claim result.value() == over(numerator.value(), denominator.value())

  if denominator.negative {
    Fraction { numerator: numerator.neg(), denominator: denominator.neg() }
  } else {
    Fraction { numerator, denominator }
  }
}

pub spec fn Fraction.is_at_most(self, other: Fraction) -> Bool {
  @value().is_at_most(other.value())
}

pub spec fn Fraction.equals(self, other: Fraction) -> Bool { @value().equals(other.value()) }

// Returns -1, 0 or 1, as this is less than, equal to or greater than `other`.
pub fn Fraction.compare(self, other: Fraction) -> Int {
  claim (result <= 0) == @is_at_most(other) and (result >= 0) == other.is_at_most(self)

  // The lengths of the cross products usually settle it, which saves working them out.
  if @is_positive() and other.is_positive() {
    left_bits = @numerator.magnitude.bit_length() + other.denominator.magnitude.bit_length()
    right_bits = other.numerator.magnitude.bit_length() + @denominator.magnitude.bit_length()
    proof shorter_product_is_less(
      @numerator.value(),
      other.denominator.value(),
      other.numerator.value(),
      @denominator.value(),
    )
    proof shorter_product_is_less(
      other.numerator.value(),
      @denominator.value(),
      @numerator.value(),
      other.denominator.value(),
    )
    if left_bits + 2 <= right_bits { return -1 }
    if right_bits + 2 <= left_bits { return 1 }
  }

  @numerator.mul(other.denominator).compare(other.numerator.mul(@denominator))
}

fn Fraction.is_positive(self) -> Bool { not @numerator.negative and not @numerator.is_zero() }

pub fn Fraction.abs(self) -> Fraction {
  claim result.value() == @value().abs()

  Fraction(@numerator.abs(), @denominator)
}

pub fn Fraction.add(self, other: Fraction) -> Fraction {
  claim result.value() == @value().plus(other.value())

  sum = @numerator.mul(other.denominator).add(other.numerator.mul(@denominator))
  Fraction(sum, @denominator.mul(other.denominator))
}

// The same sum, but over this fraction's denominator, which has to be a multiple of the other's.
pub fn Fraction.add_coarser(self, other: Fraction) -> Fraction {
  claim result.value().equals(@value().plus(other.value()))

  factor = divide_exactly(@denominator, other.denominator)
  Fraction(@numerator.add(other.numerator.mul(factor)), @denominator)
}

pub fn Fraction.sub(self, other: Fraction) -> Fraction {
  claim result.value() == @value().minus(other.value())

  difference = @numerator.mul(other.denominator).sub(other.numerator.mul(@denominator))
  Fraction(difference, @denominator.mul(other.denominator))
}

pub fn Fraction.mul(self, other: Fraction) -> Fraction {
  claim result.value() == @value().times(other.value())

  Fraction(@numerator.mul(other.numerator), @denominator.mul(other.denominator))
}

pub fn Fraction.midpoint(self, other: Fraction) -> Fraction {
  claim result.value() == @value().plus(other.value()).times(over(1, 2))

  sum = @numerator.mul(other.denominator).add(other.numerator.mul(@denominator))
  Fraction(sum, @denominator.mul(other.denominator).mul_int(2))
}

pub fn Fraction.times_ten_to(self, exponent: Int) -> Fraction {
  if exponent >= 0 {
    Fraction(@numerator.mul(power_of_ten(exponent)), @denominator)
  } else {
    Fraction(@numerator, @denominator.mul(power_of_ten(-exponent)))
  }
}

pub fn power_of_ten(exponent: Size) -> Integer { Integer.from_int(10).pow(exponent) }

pub fn Fraction.rounded(self, rounding: Round) -> Integer {
  @numerator.div_rounded(@denominator, rounding) else panic("a denominator is never zero")
}

pub fn Fraction.in_lowest_terms(self) -> Fraction {
  claim result.equals(self)

  common = @numerator.magnitude.gcd(@denominator.magnitude).to_integer()
  Fraction(divide_exactly(@numerator, common), divide_exactly(@denominator, common))
}

pub fn divide_exactly(multiple: Integer, factor: Integer) -> Integer {
  claim result.value() * factor.value() == multiple.value() and factor.value() != 0

  division = multiple.div_rem_floor(factor) else panic("zero isn't a factor")
  if not division.remainder.is_zero() { panic("a factor left a remainder") }
  division.quotient
}

pub Fraction is Shown {
  // Writes the fraction in lowest terms, as in -3/4 or 2.
  fn text(self) -> Text {
    claim spells(result, @value())

    Fraction { numerator, denominator } = @in_lowest_terms()
    proof numeral.whole_is_spelled(numerator.value())
    proof numeral.ratio_is_spelled(numerator.value(), denominator.value())
    if denominator.to_int() == 1 { "{numerator}" } else { "{numerator}/{denominator}" }
  }
}

pub Fraction is FromText {
  misfit = "has to be a number, such as 12, -0.75 or 10/3"

  fn read(text: Str) -> Fraction? {
    claim result == parse(text)

    parse(text)
  }
}

pub const max_exponent = 999

type Exponent = Int where -max_exponent <= it <= max_exponent

// Reads a whole number, a decimal or a ratio of whole numbers, each with an optional sign. Any but
// a ratio may end in an exponent.
pub fn parse(text: Str) -> Fraction? {
  claim if result is some(number) {
    value_of_input(text) == number.value()
  } else {
    value_of_input(text) is none
  }

  mark = text.bytes.find_where(c => c == 'e' or c == 'E') else return parse_plain(text)
  significand = text[..mark]
  if significand.has('/') { return none }
  exponent = try Exponent.of(try text[mark + 1..].to_int())
  (try parse_plain(significand)).times_ten_to(exponent)
}

// Reads a number that has no exponent.
fn parse_plain(text: Str) -> Fraction? {
  claim if result is some(number) {
    value_of(text) == number.value()
  } else {
    value_of(text) is none
  }

  unsigned = text.strip_prefix("-") else text.trim_prefix("+")
  (magnitude, denominator) = if unsigned.cut('/') is (above, some(below)) {
    (try parse_digits(above), (try parse_digits(below)).to_integer())
  } else {
    (whole, after_point) = unsigned.cut('.')
    places = after_point else ""
    (try parse_digits("{whole}{places}"), power_of_ten(places.size))
  }

  if denominator.is_zero() { return none }
  Fraction(Integer.from_sign_and_magnitude(text.starts_with("-"), magnitude), denominator)
}

fn parse_digits(text: Str) -> Nat? { Nat.parse_decimal(text, system.no_limit) }

// Writes the exact value, as a decimal if it has one, and otherwise as a ratio.
pub fn Fraction.decimal_or_ratio(self) -> Text {
  claim spells(result, @value())

  // A denominator has fewer factors of 2, or of 5, than it has bits.
  places = @denominator.magnitude.bit_length()
  shifted = @times_ten_to(places).in_lowest_terms()
  if shifted.denominator.to_int() == 1 { with_point(shifted.numerator, places) } else { @text() }
}

// Writes `digits` / 10^`places`, with no zeros at the end of its fractional part.
pub fn with_point(digits: Integer, places: Size) -> Text {
  claim spells(result, over(digits.value(), power(10, places))) and not result.bytes.has('/')

  sign = if digits.negative { "-" } else { "" }
  padded = digits.magnitude.decimal().pad_start(places + 1, '0')
  proof numeral.padding_keeps_value(digits.magnitude.value(), places + 1)
  point = padded.size - places
  var end = padded.size
  while end > point and padded[end - 1] == '0' {
    invariant value_of_digits(padded[..end], 10) * power(10, padded.size - end)
      == digits.magnitude.value()

    end -= 1
  }

  prove digits.negative == (digits.value() < 0)

  proof numeral.decimal_is_spelled(digits.value(), padded, point, end)
  whole = "{sign}{padded[..point]}"
  if end == point { whole } else { "{whole}.{padded[point..end]}" }
}
