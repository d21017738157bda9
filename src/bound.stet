// A formula's real error, from what the user knows of the profile.
import ./formula { Formula }
import ./fraction { Fraction, NonNegative }

// One of the profile's derivatives is at most `size`. Each method's `degree` says which.
pub data Bound { size: NonNegative }

// The most that the weights can be off by, if they're exact below that degree.
pub fn Bound.worst_bias(self, formula: Formula, degree: Size) -> Fraction {
  claim result.value().equals(formula.stencil().worst_bias(@size.value(), degree))

  @size.mul(formula.bias_gain(degree))
}
