// Why readings that stay near a polynomial give an estimate that's near the polynomial's, and why
// less bias and less noise make less total error.
part of stencil

proof fn sizes_add(a: Ratio, b: Ratio, a_limit: Ratio, b_limit: Ratio) {
  require a.abs().is_at_most(a_limit), b.abs().is_at_most(b_limit)
  claim a.plus(b).abs().is_at_most(a_limit.plus(b_limit))

  sums_keep_order(a.abs(), b.abs(), a_limit, b_limit)
}

proof fn sizes_multiply(weight: Ratio, a: Ratio, limit: Ratio) {
  require a.abs().is_at_most(limit)
  claim weight.times(a).abs().is_at_most(weight.abs().times(limit))

  products_keep_order(weight.abs(), a.abs(), limit)
}

proof fn regroup_differences(
  ours: Ratio,
  theirs: Ratio,
  weight: Ratio,
  reading: Ratio,
  value: Ratio,
) {
  claim ours.plus(weight.times(reading))
    .minus(theirs.plus(weight.times(value)))
    .equals(ours.minus(theirs).plus(weight.times(reading.minus(value))))

  (less_theirs, less_value) = (theirs.times(whole(-1)), value.times(whole(-1)))
  swap_middle(ours, weight.times(reading), less_theirs, weight.times(less_value))
  distribute(weight, reading, less_value)
  equal_sums(
    ours.minus(theirs),
    weight.times(reading).plus(weight.times(less_value)),
    ours.minus(theirs),
    weight.times(reading.minus(value)),
  )
}

proof fn regroup_limits(bound: Ratio, share: Ratio, sum: Ratio, weight: Ratio, power: Ratio) {
  claim bound.times(sum.plus(weight.times(power)).times(share))
    .equals(bound.times(sum.times(share)).plus(weight.times(bound.times(power.times(share)))))

  factor = bound.times(share)
  distribute(factor, sum, weight.times(power))
  prove bound.times(sum.plus(weight.times(power)).times(share))
    == factor.times(sum.plus(weight.times(power)))
}

proof fn equal_limits(a: Ratio, limit: Ratio, b: Ratio, other_limit: Ratio) {
  require a.abs().is_at_most(limit), b.equals(a), other_limit.equals(limit)
  claim b.abs().is_at_most(other_limit)

  ratio.equal_sizes(b, a, limit)
}

proof fn remainders_add_up(taps: [Tap], readings: [Ratio], polynomial: [Ratio], bound: Ratio) {
  require stay_near(readings, taps, polynomial, bound)

  (degree, share) = (polynomial.size, over(1, factorial(polynomial.size)))
  difference = estimate_from(taps, readings).minus(estimate(taps, polynomial))
  limit = bound.times(absolute_moment(taps, degree).times(share))
  claim difference.abs().is_at_most(limit)

  if taps.last() is some(tap) {
    earlier = taps[..taps.size - 1]
    remainders_add_up(earlier, readings, polynomial, bound)
    (ours, theirs) = (estimate_from(earlier, readings), estimate(earlier, polynomial))
    (reading, value) = (readings[earlier.size], profile(polynomial, tap.offset))
    (sum, power) = (absolute_moment(earlier, degree), raised(tap.offset.abs(), degree))

    // The last sensor adds this much error, and this much to the limit.
    added = tap.weight.times(reading.minus(value))
    allowed = tap.weight.abs().times(bound.times(power.times(share)))
    sizes_multiply(tap.weight, reading.minus(value), bound.times(power.times(share)))
    sizes_add(ours.minus(theirs), added, bound.times(sum.times(share)), allowed)

    regroup_differences(ours, theirs, tap.weight, reading, value)
    regroup_limits(bound, share, sum, tap.weight.abs(), power)
    equal_limits(
      ours.minus(theirs).plus(added),
      bound.times(sum.times(share)).plus(allowed),
      difference,
      limit,
    )
  }
}

proof fn distance_is_not_negative(offset: Ratio, exponent: Int) {
  claim raised(offset.abs(), exponent).numerator >= 0

  if exponent > 0 { distance_is_not_negative(offset, exponent - 1) }
}

proof fn moment_is_not_negative(taps: [Tap], exponent: Int) {
  claim absolute_moment(taps, exponent).numerator >= 0

  if taps.last() is some(tap) {
    moment_is_not_negative(taps[..taps.size - 1], exponent)
    distance_is_not_negative(tap.offset, exponent)
  }
}

proof fn squares_keep_order(a: Ratio, b: Ratio) {
  require a.numerator >= 0, a.is_at_most(b)
  claim a.times(a).is_at_most(b.times(b))
}

proof fn products_keep_order(factor: Ratio, a: Ratio, b: Ratio) {
  require factor.numerator >= 0, a.is_at_most(b)
  claim factor.times(a).is_at_most(factor.times(b))
}

proof fn sums_keep_order(a: Ratio, b: Ratio, c: Ratio, d: Ratio) {
  require a.is_at_most(c), b.is_at_most(d)
  claim a.plus(b).is_at_most(c.plus(d))
}

pub proof fn Stencil.has_no_more_error(
  self,
  other: Stencil,
  bound: Ratio,
  degree: Int,
  noise: Ratio,
) {
  (ours, theirs) = (@worst_bias(bound, degree), other.worst_bias(bound, degree))

  require bound.numerator >= 0,
    ours.is_at_most(theirs),
    @noise_gain().is_at_most(other.noise_gain())

  claim @squared_error(bound, degree, noise).is_at_most(other.squared_error(bound, degree, noise))

  variance = noise.times(noise)
  moment_is_not_negative(@taps, degree)
  squares_keep_order(ours, theirs)
  sums_keep_order(
    ours.times(ours),
    variance.times(@noise_gain()),
    theirs.times(theirs),
    variance.times(other.noise_gain()),
  )
}
