// Exact fractions of multiword integers, and their arithmetic.
import big { Integer, Nat, bit_size, power }
import system
import ./numeral { spells, value_of, value_of_input }
import ./ratio { Ratio, over }

part notation, proofs/ordering

// A fraction isn't kept in lowest terms, because a gcd costs more than all the other work on a
// subset of sensors. So use `compare`, and not `==`.
pub type Fraction { pub readonly numerator: Integer, pub readonly denominator: Integer }
  where not denominator.negative and not denominator.is_zero()

pub type NonNegative = Fraction where not it.numerator.negative, "can't be negative"

pub spec fn Fraction.value(self) -> Ratio {
  Ratio { numerator: @numerator.value(), denominator: @denominator.value() }
}

pub fn Fraction.new(take numerator: Integer, take denominator: Integer) -> Fraction {
  require not denominator.is_zero()
  claim result.value() == over(numerator.value(), denominator.value())

  if denominator.negative {
    Fraction { numerator: numerator.neg(), denominator: denominator.neg() }
  } else {
    Fraction { numerator, denominator }
  }
}

pub fn Fraction.from_integer(take n: Integer) -> Fraction {
  claim result.value() == ratio.whole((old n).value())

  Fraction(n, Integer.from_int(1))
}

pub fn Fraction.from_int(n: Int) -> Fraction {
  claim result.value() == ratio.whole(n)

  Fraction.from_integer(Integer.from_int(n))
}

pub spec fn Fraction.is_at_most(self, other: Fraction) -> Bool {
  @value().is_at_most(other.value())
}

pub spec fn Fraction.equals(self, other: Fraction) -> Bool { @value().equals(other.value()) }

// Returns -1, 0 or 1, as this is less than, equal to or greater than `other`.
pub fn Fraction.compare(self, other: Fraction) -> Int {
  claim (result <= 0) == @is_at_most(other) and (result >= 0) == other.is_at_most(self)

  // The lengths of the cross products usually settle it, which saves working them out.
  if @is_positive() and other.is_positive() {
    left_bits = @numerator.magnitude.bit_length() + other.denominator.magnitude.bit_length()
    right_bits = other.numerator.magnitude.bit_length() + @denominator.magnitude.bit_length()
    proof shorter_product_is_less(
      @numerator.value(),
      other.denominator.value(),
      other.numerator.value(),
      @denominator.value(),
    )
    proof shorter_product_is_less(
      other.numerator.value(),
      @denominator.value(),
      @numerator.value(),
      other.denominator.value(),
    )
    if left_bits + 2 <= right_bits { return -1 }
    if right_bits + 2 <= left_bits { return 1 }
  }

  @numerator.mul(other.denominator).compare(other.numerator.mul(@denominator))
}

fn Fraction.is_positive(self) -> Bool { not @numerator.negative and not @numerator.is_zero() }

pub fn Fraction.abs(self) -> Fraction {
  claim result.value() == @value().abs()

  Fraction(@numerator.abs(), @denominator)
}

pub fn Fraction.add(self, other: Fraction) -> Fraction {
  claim result.value() == @value().plus(other.value())

  sum = @numerator.mul(other.denominator).add(other.numerator.mul(@denominator))
  Fraction(sum, @denominator.mul(other.denominator))
}

// The same sum, but over this fraction's denominator, which has to be a multiple of the other's.
pub fn Fraction.add_coarser(self, other: Fraction) -> Fraction {
  claim result.value().equals(@value().plus(other.value()))

  factor = divide_exactly(@denominator, other.denominator)
  Fraction(@numerator.add(other.numerator.mul(factor)), @denominator)
}

pub fn Fraction.sub(self, other: Fraction) -> Fraction {
  claim result.value() == @value().minus(other.value())

  difference = @numerator.mul(other.denominator).sub(other.numerator.mul(@denominator))
  Fraction(difference, @denominator.mul(other.denominator))
}

pub fn Fraction.mul(self, other: Fraction) -> Fraction {
  claim result.value() == @value().times(other.value())

  Fraction(@numerator.mul(other.numerator), @denominator.mul(other.denominator))
}

pub fn Fraction.midpoint(self, other: Fraction) -> Fraction {
  claim result.value() == @value().plus(other.value()).times(over(1, 2))

  sum = @add(other)
  Fraction(sum.numerator, sum.denominator.mul_int(2))
}

pub fn Fraction.times_ten_to(self, exponent: Int) -> Fraction {
  if exponent >= 0 {
    Fraction(@numerator.mul(power_of_ten(exponent)), @denominator)
  } else {
    Fraction(@numerator, @denominator.mul(power_of_ten(-exponent)))
  }
}

pub fn power_of_ten(exponent: Size) -> Integer { Integer.from_int(10).pow(exponent) }

pub fn Fraction.rounded(self, rounding: Round) -> Integer {
  @numerator.div_rounded(@denominator, rounding) else panic("a denominator is never zero")
}

pub fn Fraction.in_lowest_terms(self) -> Fraction {
  claim result.equals(self)

  common = @numerator.magnitude.gcd(@denominator.magnitude).to_integer()
  Fraction(divide_exactly(@numerator, common), divide_exactly(@denominator, common))
}

pub fn divide_exactly(multiple: Integer, factor: Integer) -> Integer {
  claim result.value() * factor.value() == multiple.value() and factor.value() != 0

  division = multiple.div_rem_floor(factor) else panic("zero isn't a factor")
  if not division.remainder.is_zero() { panic("a factor left a remainder") }
  division.quotient
}
