// A formula's real error, from what the user knows of the profile and the sensors.
import big { Integer }
import ./formula { Formula }
import ./fraction { Fraction, NonNegative }
import ./stencil { Stencil }

// One of the profile's derivatives is at most `size`. Each method's `degree` says which.
pub type Bound {
  pub readonly size: NonNegative,
  pub readonly max_bias: NonNegative?,
  pub readonly noise: NonNegative?,
  costs: Costs?,
}

// The squares of a bound's size and noise, without their common denominator. Those may have
// thousands of digits, as 1e-999 does, so they're squared once and not for each subset.
data Costs { bias: Fraction, noise: Fraction }

pub fn Bound.new(size: NonNegative, max_bias: NonNegative?, noise: NonNegative?) -> Bound {
  costs = noise.map(deviation => Costs {
    bias: squared(size.numerator.mul(deviation.denominator)),
    noise: squared(deviation.numerator.mul(size.denominator)),
  })

  Bound { size, max_bias, noise, costs }
}

fn squared(n: Integer) -> Fraction { Fraction(n.mul(n), Integer.from_int(1)) }

// The most that the weights can be off by, if they're exact below that degree.
pub fn Bound.worst_bias(self, formula: Formula, degree: Size) -> Fraction {
  claim result.value().equals(formula.stencil().worst_bias(@size.value(), degree))

  @size.mul(formula.bias_gain(degree))
}

pub spec fn Bound.allows(self, stencil: Stencil, degree: Int) -> Bool {
  limit = @max_bias else return true
  stencil.worst_bias(@size.value(), degree).is_at_most(limit.value())
}

// Returns the worst bias, if it's over the limit.
pub fn Bound.excessive_bias(self, formula: Formula, degree: Size) -> Fraction? {
  claim (result is none) == @allows(formula.stencil(), degree)

  limit = try @max_bias
  bias = @worst_bias(formula, degree)
  if bias.compare(limit) > 0 { bias } else { none }
}

// Returns the square of the total error, or none if the sensors' noise isn't known.
pub fn Bound.squared_error(self, formula: Formula, degree: Size) -> Fraction? {
  noise = try @noise
  bias = @worst_bias(formula, degree)
  bias.mul(bias).add(noise.mul(noise).mul(formula.noise_gain()))
}

// Ranks formulas as `squared_error` does, at less cost.
pub fn Bound.score(self, formula: Formula, degree: Size) -> Frozen<Fraction>? {
  costs = try @costs
  gain = formula.bias_gain(degree)
  Frozen.of(costs.bias.mul(gain.mul(gain)).add(costs.noise.mul(formula.noise_gain())))
}
