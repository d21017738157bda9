// Rounds fractions to four significant digits, and writes them.
import big { Integer, power }
import ./fraction { Fraction, max_exponent, power_of_ten, with_point }
import ./numeral { shows, value_of_figure, value_of_input }
import ./ratio { Ratio, whole }

part proofs/exponents, proofs/roots

const significant_digits = 4

// Writes the number to four significant digits, as in 0.01235 or -1.5e-7. A float would overflow on
// the gains of high derivatives.
pub fn nearest(number: Fraction) -> Text {
  find_figure(lowest_exponent(number), places => number.times_ten_to(places).rounded(:half_even))
    .text()
}

// The same, but rounded up, so that a limit is never understated.
pub fn rounded_up(number: Fraction) -> Text {
  claim value_of_figure(result) is some(shown) and number.value().is_at_most(shown)

  figure_up(number).text()
}

// The same figure, in a form that `parse` accepts. If need be, the point moves and not the
// exponent.
pub fn rounded_up_as_input(number: Fraction) -> Text {
  claim value_of_input(result) is some(read) and number.value().is_at_most(read)

  figure = figure_up(number)
  figure.with_exponent(figure.exponent().clamp(-max_exponent, max_exponent))
}

fn figure_up(number: Fraction) -> Figure {
  claim number.value().is_at_most(result.value())

  find_figure(lowest_exponent(number), places => number.times_ten_to(places).rounded(:ceiling))
}

// Whether `root` is at least the square root.
spec fn is_root_up(square: Ratio, root: Ratio) -> Bool {
  root.numerator >= 0 and square.is_at_most(root.times(root))
}

// Writes the square root, rounded up to four significant digits.
pub fn root_rounded_up(number: Fraction) -> Text {
  require not number.numerator.negative
  claim value_of_figure(result) is some(shown) and is_root_up(number.value(), shown)

  figure =
    find_figure(lowest_exponent(number).floor_div(2), places => root_digits_up(number, places))
  text = figure.text()
  proof if value_of_figure(text) is some(shown) {
    is_root_up_to_equal(number.value(), figure.value(), shown)
  }

  text
}

// Returns the digits of the square root, when it's rounded up to this many places.
fn root_digits_up(number: Fraction, places: Int) -> Integer {
  claim is_root_up(number.value(), with_places(result.value(), places))

  square = number.times_ten_to(2 * places).rounded(:ceiling)
  var root = square.magnitude.sqrt().to_integer()
  while root.mul(root).compare(square) < 0 { root = root.add_int(1) }

  proof root_is_rounded_up(number.value(), places, square.value(), root.value())
  root
}

// Returns an exponent of ten that's at or below that of the leading digit.
fn lowest_exponent(number: Fraction) -> Int {
  number.numerator.magnitude.decimal().size - number.denominator.decimal().size - 1
}

// A number that's been rounded to this many decimal places, which may be negative.
data Figure { digits: Integer, places: Int }

spec fn Figure.value(self) -> Ratio { with_places(@digits.value(), @places) }

spec fn with_places(digits: Int, places: Int) -> Ratio { whole(digits).times_power(10, -places) }

// Rounds a number to four significant digits, given its digits to any number of places. `lowest` is
// its `lowest_exponent`.
fn find_figure(lowest: Int, digits_to: fn(Int) -> Integer) -> Figure {
  var places = significant_digits - 1 - lowest
  loop {
    digits = digits_to(places)
    if digits.magnitude.decimal().size <= significant_digits { return Figure { digits, places } }
    places -= 1
  }
}

// The power of ten that the leading digit stands for.
fn Figure.exponent(self) -> Int { significant_digits - 1 - @places }

fn Figure.text(self) -> Text {
  claim shows(result, @value())

  @with_exponent(@exponent())
}

// Writes the figure with this exponent, unless it's near enough to 1 to need none.
fn Figure.with_exponent(self, exponent: Int) -> Text {
  claim shows(result, @value())
  claim if exponent.abs() <= 999 { value_of_input(result) == value_of_figure(result) }

  if @digits.is_zero() { return "0" }
  if -4 <= @exponent() < significant_digits { return with_point(@digits, @places) }

  places = @places + exponent
  significand = with_point(@digits.mul(power_of_ten(max(-places, 0))), max(places, 0))
  proof {
    numeral.exponent_is_shown(significand, with_places(@digits.value(), places), exponent)
    point_is_moved(@digits.value(), @places, exponent)
  }

  "{significand}e{exponent}"
}
