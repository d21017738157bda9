// Why what's true of a formula on the grid is true of the numbers that are printed.
part of answer

proof fn is_error_of_match(error: Ratio, stencil: Stencil, printed: Stencil, degree: Int) {
  require stencil.matches(printed), error.equals(stencil.error(degree))
  claim error.equals(printed.error(degree))

  stencil.has_same_error(printed, degree)
}

proof fn is_added_to_match(
  error: Ratio,
  rounded: Stencil,
  exact: Stencil,
  integers: Stencil,
  reduced: Stencil,
  degree: Int,
) {
  require rounded.matches(integers), exact.matches(reduced), is_added(error, rounded, exact, degree)
  claim is_added(error, integers, reduced, degree)

  rounded.has_same_error(integers, degree)
  exact.has_same_error(reduced, degree)
  ratio.equal_differences(
    rounded.error(degree),
    exact.error(degree),
    integers.error(degree),
    reduced.error(degree),
  )
}

proof fn real_errors_match(accuracy: Accuracy, stencil: Stencil, printed: Stencil) {
  require stencil.matches(printed)
  claim accuracy.worst_bias(stencil).equals(accuracy.worst_bias(printed))
  claim accuracy.squared_error(stencil).equals(accuracy.squared_error(printed))
  claim if accuracy.bound is some(bound) {
    bound.allows(stencil, accuracy.degree + 1) == bound.allows(printed, accuracy.degree + 1)
  }

  if accuracy.bound is some(bound) {
    (size, degree) = (bound.size.value(), accuracy.degree + 1)
    bias = stencil.worst_bias(size, degree)
    stencil.has_same_bias(printed, size, degree)
    stencil.has_same_gain(printed)

    if bound.noise is some(noise) {
      printed.has_squared_error(size, degree, noise.value(), bias, stencil.noise_gain())
    }
  }
}

proof fn holds_for_match(summary: Summary, search: Search, printed: Stencil) {
  stencil = search.stencil(summary.sensors)

  require stencil.matches(printed),
    summary.is_true_of(stencil, search.accuracy),
    search.is_accurate(summary.sensors)

  claim summary.is_true_of(printed, search.accuracy) and search.accuracy.accepts(printed)

  stencil.is_as_exact(printed, summary.degree)
  is_error_of_match(summary.leading_error.value(), stencil, printed, summary.degree + 1)
  stencil.has_same_gain(printed)

  accuracy = search.accuracy
  real_errors_match(accuracy, stencil, printed)
  if summary.worst_bias is some(bias) {
    ratio.equals_is_transitive(
      bias.value(),
      accuracy.worst_bias(stencil),
      accuracy.worst_bias(printed),
    )
  }

  if search.accuracy.max_error is some(limit) {
    limited = search.accuracy.degree + 1
    ratio.equal_sizes(stencil.error(limited), printed.error(limited), limit.value())
  }
}

proof fn stands_for_equal(integer: Integer, weight: Ratio, reduced: Ratio, shift: Int) {
  require stands_for(integer, weight, shift), reduced.equals(weight)
  claim stands_for(integer, reduced, shift)

  fixed_point.near_to_equal(
    integer.value(),
    weight.times_power(2, shift),
    reduced.times_power(2, shift),
  )
}
