// Rational numbers for claims. They share no code with Fraction, whose claims are stated in them.
//
// A Ratio isn't in lowest terms, so use `equals`, and not `==`.
import big { power }

pub spec data Ratio { numerator: Int, denominator: Int } where denominator > 0

// A spec function needs a value for every input, so this is 0 if the denominator is.
pub spec fn over(numerator: Int, denominator: Int) -> Ratio {
  if denominator > 0 { return Ratio { numerator, denominator } }
  if denominator < 0 {
    return Ratio { numerator: -numerator, denominator: -denominator }
  }

  whole(0)
}

pub spec fn whole(n: Int) -> Ratio { Ratio { numerator: n, denominator: 1 } }

pub spec fn Ratio.equals(self, other: Ratio) -> Bool {
  @numerator * other.denominator == other.numerator * @denominator
}

pub spec fn Ratio.is_at_most(self, other: Ratio) -> Bool {
  @numerator * other.denominator <= other.numerator * @denominator
}

pub spec fn Ratio.abs(self) -> Ratio {
  Ratio { numerator: @numerator.abs(), denominator: @denominator }
}

pub spec fn Ratio.plus(self, other: Ratio) -> Ratio {
  Ratio {
    numerator: @numerator * other.denominator + other.numerator * @denominator,
    denominator: @denominator * other.denominator,
  }
}

pub spec fn Ratio.minus(self, other: Ratio) -> Ratio {
  @plus(Ratio { numerator: -other.numerator, denominator: other.denominator })
}

pub spec fn Ratio.times(self, other: Ratio) -> Ratio {
  Ratio { numerator: @numerator * other.numerator, denominator: @denominator * other.denominator }
}

// Multiplies by base^exponent, for an exponent of either sign. `power` is 1 for a negative
// exponent, so a positive one scales just the numerator, and a negative one just the denominator.
pub spec fn Ratio.times_power(self, base: Int, exponent: Int) -> Ratio {
  require base > 0

  Ratio {
    numerator: @numerator * power(base, exponent),
    denominator: @denominator * power(base, -exponent),
  }
}

pub proof fn equals_is_transitive(a: Ratio, b: Ratio, c: Ratio) {
  require a.equals(b), b.equals(c)
  claim a.equals(c)
}

pub proof fn equal_sums(a: Ratio, b: Ratio, c: Ratio, d: Ratio) {
  require a.equals(c), b.equals(d)
  claim a.plus(b).equals(c.plus(d))
}

pub proof fn equal_differences(a: Ratio, b: Ratio, c: Ratio, d: Ratio) {
  require a.equals(c), b.equals(d)
  claim a.minus(b).equals(c.minus(d))
}

pub proof fn equal_products(a: Ratio, b: Ratio, c: Ratio, d: Ratio) {
  require a.equals(c), b.equals(d)
  claim a.times(b).equals(c.times(d))
}

pub proof fn zero_is_zero(a: Ratio, b: Ratio) {
  require a.equals(b)
  claim (a.numerator == 0) == (b.numerator == 0)
}

pub proof fn equal_sizes(a: Ratio, b: Ratio, limit: Ratio) {
  require a.equals(b)
  claim a.abs().is_at_most(limit) == b.abs().is_at_most(limit)
}

pub proof fn equal_order(a: Ratio, b: Ratio, c: Ratio, d: Ratio) {
  require a.equals(c), b.equals(d)
  claim a.is_at_most(b) == c.is_at_most(d)
}

pub proof fn cancel_subtraction(a: Ratio, b: Ratio, c: Ratio) {
  require a.minus(c).equals(b.minus(c))
  claim a.equals(b)
}
