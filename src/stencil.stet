// What accuracy and noise gain mean, for rational weights at rational positions. It's only for
// claims, and knows nothing of the grid or the recurrence.
import ./polynomial { factorial }
import ./ratio { Ratio, equal_products, equal_sums, equals_is_transitive, over, whole }

part proofs/linearity, proofs/matching, proofs/remainder

// One sensor's weight. Its offset is its position minus that at which the derivative is wanted.
pub spec data Tap { offset: Ratio, weight: Ratio }

// Estimates the derivative of this order, as the sum of each weight times its sensor's reading.
pub spec data Stencil { taps: List<Tap>, order: Int }

pub spec fn stencil_of(positions: [Ratio], weights: [Ratio], at: Ratio, order: Int) -> Stencil {
  taps = range_list(0, min(positions.size, weights.size))
    .map(i => { Tap { offset: positions[i].minus(at), weight: weights[i] } })

  Stencil { taps, order }
}

spec fn are_equal(ours: [Tap], theirs: [Tap]) -> Bool {
  ours.size == theirs.size and every i, tap in ours {
    tap.offset.equals(theirs[i].offset) and tap.weight.equals(theirs[i].weight)
  }
}

// Whether the two differ only in how their fractions are written.
pub spec fn Stencil.matches(self, other: Stencil) -> Bool {
  @order == other.order and are_equal(@taps, other.taps)
}

pub spec fn raised(base: Ratio, exponent: Int) -> Ratio {
  if exponent <= 0 { whole(1) } else { base.times(raised(base, exponent - 1)) }
}

// The sum of each weight times a power of its offset.
pub spec fn moment(taps: [Tap], exponent: Int) -> Ratio {
  tap = taps.last() else return whole(0)
  moment(taps[..taps.size - 1], exponent).plus(tap.weight.times(raised(tap.offset, exponent)))
}

// The sum of the squares of the weights.
pub spec fn squares(taps: [Tap]) -> Ratio {
  tap = taps.last() else return whole(0)
  squares(taps[..taps.size - 1]).plus(tap.weight.times(tap.weight))
}

pub spec fn Stencil.noise_gain(self) -> Ratio { squares(@taps) }

// The sum of the size of each weight times a power of its distance.
pub spec fn absolute_moment(taps: [Tap], exponent: Int) -> Ratio {
  tap = taps.last() else return whole(0)
  absolute_moment(taps[..taps.size - 1], exponent)
    .plus(tap.weight.abs().times(raised(tap.offset.abs(), exponent)))
}

pub spec fn Stencil.bias_gain(self, degree: Int) -> Ratio {
  absolute_moment(@taps, degree).times(over(1, factorial(degree)))
}

// For a profile whose derivative of this degree is at most `bound` in size.
pub spec fn Stencil.worst_bias(self, bound: Ratio, degree: Int) -> Ratio {
  bound.times(@bias_gain(degree))
}

// The square of the total error, if each reading's standard deviation is `noise`.
pub spec fn Stencil.squared_error(self, bound: Ratio, degree: Int, noise: Ratio) -> Ratio {
  bias = @worst_bias(bound, degree)
  bias.times(bias).plus(noise.times(noise).times(@noise_gain()))
}

// The estimate minus the true derivative, when the profile is offset^degree / degree!.
pub spec fn Stencil.error(self, degree: Int) -> Ratio {
  derivative = whole(if degree == @order { 1 } else { 0 })
  moment(@taps, degree).times(over(1, factorial(degree))).minus(derivative)
}

pub spec fn Stencil.is_exact_to(self, highest: Int) -> Bool {
  every degree in 0..=highest { @error(degree).numerator == 0 }
}

// A polynomial in the offset is the list of its coefficients, with the constant first.
spec fn profile(polynomial: [Ratio], offset: Ratio) -> Ratio {
  leading = polynomial.last() else return whole(0)
  degree = polynomial.size - 1
  profile(polynomial[..degree], offset).plus(leading.times(raised(offset, degree)))
}

spec fn true_derivative(polynomial: [Ratio], order: Int) -> Ratio {
  if 0 <= order < polynomial.size {
    polynomial[order].times(whole(factorial(order)))
  } else {
    whole(0)
  }
}

spec fn estimate(taps: [Tap], polynomial: [Ratio]) -> Ratio {
  tap = taps.last() else return whole(0)
  estimate(taps[..taps.size - 1], polynomial)
    .plus(tap.weight.times(profile(polynomial, tap.offset)))
}

// `is_exact_to` only tries the powers, but that covers every polynomial with rational coefficients.
pub proof fn exact_for_every_polynomial(stencil: Stencil, polynomial: [Ratio]) {
  require stencil.is_exact_to(polynomial.size - 1)
  claim estimate(stencil.taps, polynomial).equals(true_derivative(polynomial, stencil.order))

  adds_up_the_powers(stencil, polynomial)
}

spec fn estimate_from(taps: [Tap], readings: [Ratio]) -> Ratio {
  last = taps.size - 1
  if not (0 <= last < readings.size) { return whole(0) }
  estimate_from(taps[..last], readings).plus(taps[last].weight.times(readings[last]))
}

// Whether each reading is within bound * |offset|^p / p! of a polynomial with p coefficients. By
// Taylor's theorem that's so if derivative p of the profile is within the bound, and the polynomial
// then has the profile's lower derivatives at offset 0.
spec fn stay_near(readings: [Ratio], taps: [Tap], polynomial: [Ratio], bound: Ratio) -> Bool {
  taps.size <= readings.size and every i, tap in taps {
    reach = raised(tap.offset.abs(), polynomial.size).times(over(1, factorial(polynomial.size)))
    readings[i].minus(profile(polynomial, tap.offset)).abs().is_at_most(bound.times(reach))
  }
}

// No such readings put the estimate off by more than the worst bias.
pub proof fn never_off_by_more(
  stencil: Stencil,
  readings: [Ratio],
  polynomial: [Ratio],
  bound: Ratio,
) {
  require stencil.is_exact_to(polynomial.size - 1),
    stay_near(readings, stencil.taps, polynomial, bound)

  error = estimate_from(stencil.taps, readings).minus(true_derivative(polynomial, stencil.order))
  claim error.abs().is_at_most(stencil.worst_bias(bound, polynomial.size))

  exact_for_every_polynomial(stencil, polynomial)
  remainders_add_up(stencil.taps, readings, polynomial, bound)
  (ours, on_polynomial) =
    (estimate_from(stencil.taps, readings), estimate(stencil.taps, polynomial))
  ratio.equal_differences(ours, on_polynomial, ours, true_derivative(polynomial, stencil.order))
  ratio.equal_sizes(ours.minus(on_polynomial), error, stencil.worst_bias(bound, polynomial.size))
}
