// Why a stencil's errors and gains don't depend on how its fractions are written.
part of stencil

proof fn equal_powers(a: Ratio, b: Ratio, exponent: Int) {
  require a.equals(b)
  claim raised(a, exponent).equals(raised(b, exponent))

  if exponent > 0 { equal_powers(a, b, exponent - 1) }
}

proof fn equal_moments(ours: [Tap], theirs: [Tap], exponent: Int) {
  require are_equal(ours, theirs)
  claim moment(ours, exponent).equals(moment(theirs, exponent))

  if ours.size > 0 {
    last = ours.size - 1
    (a, b) = (ours[last], theirs[last])
    equal_moments(ours[..last], theirs[..last], exponent)
    equal_powers(a.offset, b.offset, exponent)
    equal_sums(
      moment(ours[..last], exponent),
      a.weight.times(raised(a.offset, exponent)),
      moment(theirs[..last], exponent),
      b.weight.times(raised(b.offset, exponent)),
    )
  }
}

proof fn equal_absolute_moments(ours: [Tap], theirs: [Tap], exponent: Int) {
  require are_equal(ours, theirs)
  claim absolute_moment(ours, exponent).equals(absolute_moment(theirs, exponent))

  if ours.size > 0 {
    last = ours.size - 1
    (a, b) = (ours[last], theirs[last])
    equal_absolute_moments(ours[..last], theirs[..last], exponent)
    equal_powers(a.offset.abs(), b.offset.abs(), exponent)
    equal_products(
      a.weight.abs(),
      raised(a.offset.abs(), exponent),
      b.weight.abs(),
      raised(b.offset.abs(), exponent),
    )
    equal_sums(
      absolute_moment(ours[..last], exponent),
      a.weight.abs().times(raised(a.offset.abs(), exponent)),
      absolute_moment(theirs[..last], exponent),
      b.weight.abs().times(raised(b.offset.abs(), exponent)),
    )
  }
}

proof fn equal_squares(ours: [Tap], theirs: [Tap]) {
  require are_equal(ours, theirs)
  claim squares(ours).equals(squares(theirs))

  if ours.size > 0 {
    last = ours.size - 1
    (a, b) = (ours[last].weight, theirs[last].weight)
    equal_squares(ours[..last], theirs[..last])
    equal_sums(squares(ours[..last]), a.times(a), squares(theirs[..last]), b.times(b))
  }
}

pub proof fn Stencil.matches_through(self, middle: Stencil, other: Stencil) {
  require middle.matches(self), middle.matches(other)
  claim @matches(other)
}

pub proof fn Stencil.has_same_error(self, other: Stencil, degree: Int) {
  require @matches(other)
  claim @error(degree).equals(other.error(degree))
  claim (@error(degree).numerator == 0) == (other.error(degree).numerator == 0)

  (ours, theirs) = (moment(@taps, degree), moment(other.taps, degree))
  share = over(1, factorial(degree))
  equal_moments(@taps, other.taps, degree)
  equal_products(ours, share, theirs, share)
}

pub proof fn Stencil.is_as_exact(self, other: Stencil, highest: Int) {
  require @matches(other), @is_exact_to(highest)
  claim other.is_exact_to(highest)

  prove every degree in 0..=highest { other.error(degree).numerator == 0 } by {
    @has_same_error(other, degree)
  }
}

pub proof fn Stencil.has_same_gain(self, other: Stencil) {
  require @matches(other)
  claim @noise_gain().equals(other.noise_gain())

  equal_squares(@taps, other.taps)
}

pub proof fn Stencil.has_same_bias_gain(self, other: Stencil, degree: Int) {
  require @matches(other)
  claim @bias_gain(degree).equals(other.bias_gain(degree))

  equal_absolute_moments(@taps, other.taps, degree)
}

pub proof fn Stencil.has_same_bias(self, other: Stencil, bound: Ratio, degree: Int) {
  require @matches(other)
  claim @worst_bias(bound, degree).equals(other.worst_bias(bound, degree))

  @has_same_bias_gain(other, degree)
}

// A total error can be worked out from any fractions that equal the bias and the gain.
pub proof fn Stencil.has_squared_error(
  self,
  bound: Ratio,
  degree: Int,
  noise: Ratio,
  bias: Ratio,
  gain: Ratio,
) {
  require bias.equals(@worst_bias(bound, degree)), gain.equals(@noise_gain())
  claim bias.times(bias)
    .plus(noise.times(noise).times(gain))
    .equals(@squared_error(bound, degree, noise))

  (own, variance) = (@worst_bias(bound, degree), noise.times(noise))
  equal_products(bias, bias, own, own)
  equal_sums(bias.times(bias), variance.times(gain), own.times(own), variance.times(@noise_gain()))
}
