// A formula's real error, from what the user knows of the profile and the sensors.
import big { Integer }
import ./formula { Formula }
import ./fraction { Fraction, NonNegative }
import ./ratio { Ratio, whole }
import ./stencil { Stencil }

part proofs/scoring

// One of the profile's derivatives is at most `size`. Each method's `degree` says which.
pub type Bound {
  pub readonly size: NonNegative,
  pub readonly max_bias: NonNegative?,
  pub readonly noise: NonNegative?,
  costs: Costs?,
}
  claim if @noise is some(noise) {
    @costs is some(costs)
      and are_costs(costs.bias.value(), costs.noise.value(), @size.value(), noise.value())
  } else {
    @costs is none
  }

// The squares of a bound's size and noise, without their common denominator. Those may have
// thousands of digits, as 1e-999 does, so they're squared once and not for each subset.
data Costs { bias: Fraction, noise: Fraction }

pub fn Bound.new(size: NonNegative, max_bias: NonNegative?, noise: NonNegative?) -> Bound {
  claim result.size == size and result.max_bias == max_bias and result.noise == noise

  costs = noise.map(deviation => Costs {
    bias: squared(size.numerator.mul(deviation.denominator)),
    noise: squared(deviation.numerator.mul(size.denominator)),
  })

  Bound { size, max_bias, noise, costs }
}

fn squared(n: Integer) -> Fraction { Fraction.from_integer(n.mul(n)) }

// The most that the weights can be off by, if they're exact below that degree.
pub fn Bound.worst_bias(self, formula: Formula, degree: Size) -> Fraction {
  claim result.value().equals(formula.stencil().worst_bias(@size.value(), degree))

  @size.mul(formula.bias_gain(degree))
}

pub spec fn Bound.allows(self, stencil: Stencil, degree: Int) -> Bool {
  limit = @max_bias else return true
  stencil.worst_bias(@size.value(), degree).is_at_most(limit.value())
}

// Returns the worst bias, if it's over the limit.
pub fn Bound.excessive_bias(self, formula: Formula, degree: Size) -> Fraction? {
  claim (result is none) == @allows(formula.stencil(), degree)
  claim if result is some(bias) {
    bias.value().equals(formula.stencil().worst_bias(@size.value(), degree))
  }

  limit = try @max_bias
  bias = @worst_bias(formula, degree)
  if bias.compare(limit) > 0 { bias } else { none }
}

// Returns the square of the total error, or none if the sensors' noise isn't known.
pub fn Bound.squared_error(self, formula: Formula, degree: Size) -> Fraction? {
  claim if @noise is some(noise) {
    result is some(square)
      and square.value()
        .equals(formula.stencil().squared_error(@size.value(), degree, noise.value()))
  } else {
    result is none
  }

  noise = try @noise
  (bias, gain) = (@worst_bias(formula, degree), formula.noise_gain())
  proof formula.stencil()
    .has_squared_error(@size.value(), degree, noise.value(), bias.value(), gain.value())
  bias.mul(bias).add(noise.mul(noise).mul(gain))
}

// A score is this many times the squared error, whatever the formula.
pub spec fn Bound.scale(self) -> Int {
  claim result > 0

  noise = @noise else return 1
  score_scale(@size.value(), noise.value())
}

// Ranks formulas as `squared_error` does, at less cost. `noise_gain` is the formula's own.
pub fn Bound.score(
  self,
  formula: Formula,
  degree: Size,
  noise_gain: Fraction,
) -> Frozen<Fraction>? {
  proved require noise_gain.value().equals(formula.stencil().noise_gain())
  claim if @noise is some(noise) {
    result is some(score)
      and score.value().equals(
        formula.stencil().squared_error(@size.value(), degree, noise.value()).times(whole(@scale()))
      )
  } else {
    result is none
  }

  costs = try @costs
  bias_gain = formula.bias_gain(degree)
  proof if @noise is some(noise) {
    score_is_in_proportion(
      formula.stencil(),
      degree,
      @size.value(),
      noise.value(),
      costs.bias.value(),
      costs.noise.value(),
      bias_gain.value(),
      noise_gain.value(),
    )
  }

  // Both terms have the square of the weights' denominator, so the sum needs it only once.
  Frozen.of(costs.bias.mul(bias_gain.mul(bias_gain)).add_coarser(costs.noise.mul(noise_gain)))
}
