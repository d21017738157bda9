// A formula's real error, from what the user knows of the profile and the sensors.
import ./formula { Formula }
import ./fraction { Fraction, NonNegative }
import ./stencil { Stencil }

// One of the profile's derivatives is at most `size`. Each method's `degree` says which.
pub data Bound { size: NonNegative, max_bias: NonNegative? = none, noise: NonNegative? = none }

// The most that the weights can be off by, if they're exact below that degree.
pub fn Bound.worst_bias(self, formula: Formula, degree: Size) -> Fraction {
  claim result.value().equals(formula.stencil().worst_bias(@size.value(), degree))

  @size.mul(formula.bias_gain(degree))
}

pub spec fn Bound.allows(self, stencil: Stencil, degree: Int) -> Bool {
  limit = @max_bias else return true
  stencil.worst_bias(@size.value(), degree).is_at_most(limit.value())
}

// Returns the worst bias, if it's over the limit.
pub fn Bound.excessive_bias(self, formula: Formula, degree: Size) -> Fraction? {
  claim (result is none) == @allows(formula.stencil(), degree)

  limit = try @max_bias
  bias = @worst_bias(formula, degree)
  if bias.compare(limit) > 0 { bias } else { none }
}

// Returns the square of the total error, or none if the sensors' noise isn't known.
pub fn Bound.squared_error(self, formula: Formula, degree: Size) -> Fraction? {
  noise = try @noise
  bias = @worst_bias(formula, degree)
  bias.mul(bias).add(noise.mul(noise).mul(formula.noise_gain()))
}
