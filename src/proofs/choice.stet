// Why the best of the recorded candidates is the best of all the subsets.
part of search

proof fn Search.has_candidate(self, standings: Standings, subset: List<Size>) {
  require @is_finished(standings),
    @covers(subset),
    @is_accurate(subset),
    subset.size <= Size.max_items()
  claim any candidate in standings.accurate { candidate.sensors == subset }

  prove standings.tested.count_of(subset) == 1
}

proof fn Search.true_gains_agree(self, ours: Candidate, theirs: Candidate) {
  require @has_true_gain(ours), @has_true_gain(theirs), ours.is_as_good_as(theirs)
  claim @is_preferred(ours.sensors, theirs.sensors)
}

proof fn Search.winner_beats(
  self,
  standings: Standings,
  winner: Candidate?,
  category: Category,
  subset: List<Size>,
) {
  require @is_finished(standings), is_winner(winner, category, standings.accurate)
  require @is_eligible(subset, category), subset.size <= Size.max_items()
  claim winner is some(chosen) and @is_preferred(chosen.sensors, subset)

  @has_candidate(standings, subset)
  if standings.accurate.find_where(candidate => candidate.sensors == subset) is some(i) {
    if winner is some(chosen) { @true_gains_agree(chosen, standings.accurate[i]) }
  }
}

proof fn Search.winner_is_best(self, standings: Standings, winner: Candidate?, category: Category) {
  require @is_finished(standings), is_winner(winner, category, standings.accurate)
  claim @is_best(winner?.sensors, category)

  prove every subset: List<Size> {
    if @is_eligible(subset, category) {
      winner is some(chosen) and @is_preferred(chosen.sensors, subset)
    }
  } by {
    @winner_beats(standings, winner, category, subset)
  }
}
