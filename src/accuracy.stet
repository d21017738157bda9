// What a subset of the sensors has to meet to be accurate enough.
import ./bound { Bound }
import ./formula { Formula }
import ./fraction { NonNegative }
import ./ratio { Ratio }
import ./stencil { Stencil }

// A formula has to be exact up to `degree`, and its error term for the next degree has to be no
// larger than `max_error`. The bound is on the derivative of that next degree too.
pub data Accuracy { degree: Int, max_error: NonNegative? = none, bound: Bound? = none }
  where degree >= 0

pub spec fn Accuracy.accepts(self, stencil: Stencil) -> Bool {
  @accepts_but_for_bias(stencil) and if @bound is some(bound) { bound.allows(stencil, @degree + 1) }
}

pub spec fn Accuracy.accepts_but_for_bias(self, stencil: Stencil) -> Bool {
  stencil.is_exact_to(@degree)
    and if @max_error is some(limit) { stencil.error(@degree + 1).abs().is_at_most(limit.value()) }
}

// Without a bound, or without the noise, these are the same for all stencils and decide nothing.
pub spec fn Accuracy.worst_bias(self, stencil: Stencil) -> Ratio {
  bound = @bound else return ratio.whole(0)
  stencil.worst_bias(bound.size.value(), @degree + 1)
}

pub spec fn Accuracy.squared_error(self, stencil: Stencil) -> Ratio {
  bound = @bound else return ratio.whole(0)
  noise = bound.noise else return ratio.whole(0)
  stencil.squared_error(bound.size.value(), @degree + 1, noise.value())
}

pub fn Accuracy.is_met_but_for_bias(self, formula: Formula) -> Bool {
  // At the sizes that are tested, a subset within the limits is accepted, and no other is.
  claim if formula.has_weights() and formula.sensors.size >= max(formula.order + 1, @degree) {
    result == @accepts_but_for_bias(formula.stencil())
  }

  if not formula.has_enough_sensors() { return false }
  if formula.degree() != @degree { return formula.degree() > @degree }
  limit = @max_error else return true
  error = formula.leading_error()
  proof ratio.equal_sizes(error.value(), formula.stencil().error(@degree + 1), limit.value())
  error.abs().compare(limit) <= 0
}
