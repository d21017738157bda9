// Why weights that are exact for each power are exact for every polynomial.
part of stencil

proof fn nothing_gives_zero(taps: [Tap], polynomial: [Ratio]) {
  require polynomial.size == 0
  claim estimate(taps, polynomial).numerator == 0

  if taps.size > 0 { nothing_gives_zero(taps[..taps.size - 1], polynomial) }
}

proof fn distribute(factor: Ratio, a: Ratio, b: Ratio) {
  claim factor.times(a.plus(b)).equals(factor.times(a).plus(factor.times(b)))
}

proof fn swap_middle(a: Ratio, b: Ratio, c: Ratio, d: Ratio) {
  claim a.plus(b).plus(c.plus(d)) == a.plus(c).plus(b.plus(d))
}

proof fn regroup(
  sum: Ratio,
  lower: Ratio,
  moment: Ratio,
  weight: Ratio,
  value: Ratio,
  leading: Ratio,
  power: Ratio,
) {
  require sum.equals(lower.plus(leading.times(moment)))
  claim sum.plus(weight.times(value.plus(leading.times(power))))
    .equals(lower.plus(weight.times(value)).plus(leading.times(moment.plus(weight.times(power)))))

  reading = value.plus(leading.times(power))
  distribute(weight, value, leading.times(power))

  left = lower.plus(weight.times(value))
  right = leading.times(moment).plus(leading.times(weight.times(power)))
  gathered = leading.times(moment.plus(weight.times(power)))
  swap_middle(lower, leading.times(moment), weight.times(value), leading.times(weight.times(power)))
  distribute(leading, moment, weight.times(power))
  equal_sums(left, right, left, gathered)
  equals_is_transitive(sum.plus(weight.times(reading)), left.plus(right), left.plus(gathered))
}

proof fn split_leading_term(taps: [Tap], polynomial: [Ratio]) {
  require polynomial.size > 0

  degree = polynomial.size - 1
  claim estimate(taps, polynomial).equals(
    estimate(taps, polynomial[..degree]).plus(polynomial[degree].times(moment(taps, degree)))
  )

  if taps.last() is some(tap) {
    earlier = taps[..taps.size - 1]
    split_leading_term(earlier, polynomial)
    regroup(
      estimate(earlier, polynomial),
      estimate(earlier, polynomial[..degree]),
      moment(earlier, degree),
      tap.weight,
      profile(polynomial[..degree], tap.offset),
      polynomial[degree],
      raised(tap.offset, degree),
    )
  }
}

proof fn moment_without_error(stencil: Stencil, degree: Int) {
  claim (stencil.error(degree).numerator == 0) == moment(stencil.taps, degree)
    .equals(whole(if degree == stencil.order { factorial(degree) } else { 0 }))
}

proof fn adds_up_the_powers(stencil: Stencil, polynomial: [Ratio]) {
  require stencil.is_exact_to(polynomial.size - 1)
  claim estimate(stencil.taps, polynomial).equals(true_derivative(polynomial, stencil.order))

  if polynomial.last() is some(leading) {
    degree = polynomial.size - 1
    adds_up_the_powers(stencil, polynomial[..degree])
    split_leading_term(stencil.taps, polynomial)
    moment_without_error(stencil, degree)
    lower = estimate(stencil.taps, polynomial[..degree])
    true_lower = true_derivative(polynomial[..degree], stencil.order)
    top = moment(stencil.taps, degree)
    true_top = whole(if degree == stencil.order { factorial(degree) } else { 0 })
    equal_sums(lower, leading.times(top), true_lower, leading.times(true_top))
    sum = true_lower.plus(leading.times(true_top))
    equals_is_transitive(
      estimate(stencil.taps, polynomial),
      sum,
      true_derivative(polynomial, stencil.order),
    )
  } else {
    nothing_gives_zero(stencil.taps, polynomial)
  }
}
