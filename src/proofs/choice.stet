// Why the best of the recorded candidates is the best of all the subsets.
part of search

proof fn Search.has_candidate(self, standings: Standings, subset: List<Size>) {
  require @is_finished(standings),
    @covers(subset),
    @is_accurate(subset),
    subset.size <= Size.max_items()
  claim any candidate in standings.contest.entrants { candidate.sensors == subset }

  prove standings.tested.count_of(subset) == 1
}

proof fn same_order(a: Ratio, b: Ratio, true_a: Ratio, true_b: Ratio, scale: Int) {
  require scale > 0,
    a.equals(true_a.times(ratio.whole(scale))),
    b.equals(true_b.times(ratio.whole(scale)))
  claim a.is_at_most(b) == true_a.is_at_most(true_b)

  ratio.equal_order(a, b, true_a.times(ratio.whole(scale)), true_b.times(ratio.whole(scale)))
}

proof fn Search.true_figures_agree(self, ours: Candidate, theirs: Candidate) {
  require @has_true_figures(ours), @has_true_figures(theirs), ours.is_as_good_as(theirs)
  claim @is_preferred(ours.sensors, theirs.sensors)

  our_error = @accuracy.squared_error(@stencil(ours.sensors))
  their_error = @accuracy.squared_error(@stencil(theirs.sensors))
  scale = @accuracy.bound?.scale() else 1
  same_order(ours.score_or_zero(), theirs.score_or_zero(), our_error, their_error, scale)

  // Equal scores leave it to the noise gains.
  prove if ours.is_as_quiet_as(theirs) { @is_as_quiet(ours.sensors, theirs.sensors) }
}

proof fn Search.winner_beats(
  self,
  standings: Standings,
  winner: Candidate?,
  category: Category,
  subset: List<Size>,
) {
  require @is_finished(standings), is_winner(winner, category, standings.contest.entrants)
  require @is_eligible(subset, category), subset.size <= Size.max_items()
  claim winner is some(chosen) and @is_preferred(chosen.sensors, subset)

  @has_candidate(standings, subset)
  if standings.contest.entrants.find_where(candidate => candidate.sensors == subset) is some(i) {
    if winner is some(chosen) { @true_figures_agree(chosen, standings.contest.entrants[i]) }
  }
}

proof fn Search.winner_is_best(self, standings: Standings, winner: Candidate?, category: Category) {
  require @is_finished(standings), is_winner(winner, category, standings.contest.entrants)
  claim @is_best(winner?.sensors, category)

  prove every subset: List<Size> {
    if @is_eligible(subset, category) {
      winner is some(chosen) and @is_preferred(chosen.sensors, subset)
    }
  } by {
    @winner_beats(standings, winner, category, subset)
  }
}
