// Why a stencil's errors and noise gain don't depend on how its fractions are written.
part of stencil

proof fn equal_powers(a: Ratio, b: Ratio, exponent: Int) {
  require a.equals(b)
  claim raised(a, exponent).equals(raised(b, exponent))

  if exponent > 0 { equal_powers(a, b, exponent - 1) }
}

proof fn equal_moments(ours: [Tap], theirs: [Tap], exponent: Int) {
  require are_equal(ours, theirs)
  claim moment(ours, exponent).equals(moment(theirs, exponent))

  if ours.size > 0 {
    last = ours.size - 1
    (a, b) = (ours[last], theirs[last])
    equal_moments(ours[..last], theirs[..last], exponent)
    equal_powers(a.offset, b.offset, exponent)
    equal_sums(
      moment(ours[..last], exponent),
      a.weight.times(raised(a.offset, exponent)),
      moment(theirs[..last], exponent),
      b.weight.times(raised(b.offset, exponent)),
    )
  }
}

proof fn equal_squares(ours: [Tap], theirs: [Tap]) {
  require are_equal(ours, theirs)
  claim squares(ours).equals(squares(theirs))

  if ours.size > 0 {
    last = ours.size - 1
    (a, b) = (ours[last].weight, theirs[last].weight)
    equal_squares(ours[..last], theirs[..last])
    equal_sums(squares(ours[..last]), a.times(a), squares(theirs[..last]), b.times(b))
  }
}

pub proof fn Stencil.has_same_error(self, other: Stencil, degree: Int) {
  require @matches(other)
  claim @error(degree).equals(other.error(degree))
  claim (@error(degree).numerator == 0) == (other.error(degree).numerator == 0)

  (ours, theirs) = (moment(@taps, degree), moment(other.taps, degree))
  share = over(1, factorial(degree))
  equal_moments(@taps, other.taps, degree)
  equal_products(ours, share, theirs, share)
}

pub proof fn Stencil.is_as_exact(self, other: Stencil, highest: Int) {
  require @matches(other), @is_exact_to(highest)
  claim other.is_exact_to(highest)

  prove every degree in 0..=highest { other.error(degree).numerator == 0 } by {
    @has_same_error(other, degree)
  }
}

pub proof fn Stencil.has_same_gain(self, other: Stencil) {
  require @matches(other)
  claim @noise_gain().equals(other.noise_gain())

  equal_squares(@taps, other.taps)
}
