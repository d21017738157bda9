// Why what's true of a formula on the grid is true of the numbers that are printed.
part of answer

proof fn holds_for_match(summary: Summary, search: Search, printed: Stencil) {
  stencil = search.stencil(summary.sensors)

  require stencil.matches(printed), summary.is_true_of(stencil), search.is_accurate(summary.sensors)

  claim summary.is_true_of(printed) and search.accuracy.accepts(printed)

  stencil.is_as_exact(printed, summary.degree)
  next = summary.degree + 1
  stencil.has_same_error(printed, next)
  ratio.equals_is_transitive(
    summary.leading_error.value(),
    stencil.error(next),
    printed.error(next),
  )
  stencil.has_same_gain(printed)
  ratio.equals_is_transitive(summary.noise_gain.value(), stencil.noise_gain(), printed.noise_gain())

  unfold search.is_accurate(summary.sensors)
  stencil.is_as_exact(printed, search.accuracy.degree)
  if search.accuracy.max_error is some(limit) {
    limited = search.accuracy.degree + 1
    stencil.has_same_error(printed, limited)
    ratio.equal_sizes(stencil.error(limited), printed.error(limited), limit.value())
  }
}
