// What it means for a subset to be the best, or the nearest miss. These terms are about every
// subset there is, and say nothing of how the search finds them.
part of search

pub spec fn Search.stencil(self, subset: [Size]) -> Stencil { stencil_for(@grid, @order, subset) }

pub spec fn Search.is_accurate(self, subset: [Size]) -> Bool {
  opaque
  @accuracy.accepts(@stencil(subset))
}

// Whether the subset fails only the limit on worst bias.
spec fn Search.is_near_miss(self, subset: [Size]) -> Bool {
  opaque
  @accuracy.accepts_but_for_bias(@stencil(subset)) and not @accuracy.accepts(@stencil(subset))
}

spec fn Search.worst_bias(self, subset: [Size]) -> Ratio {
  opaque
  @accuracy.worst_bias(@stencil(subset))
}

// Whether `least` is the least worst bias of all the near misses, or is none as there aren't any.
pub spec fn Search.is_nearest_miss(self, least: Fraction?) -> Bool {
  bias = least
    else return every subset: List<Size> { not (@covers(subset) and @is_near_miss(subset)) }
  (any subset: List<Size> {
    @covers(subset) and @is_near_miss(subset) and bias.value().equals(@worst_bias(subset))
  })
    and every subset: List<Size> {
      if @covers(subset) and @is_near_miss(subset) { bias.value().is_at_most(@worst_bias(subset)) }
    }
}

pub spec fn Search.is_eligible(self, subset: [Size], category: Category) -> Bool {
  @covers(subset) and @is_accurate(subset) and category.includes(subset)
}

spec fn Search.is_preferred(self, ours: [Size], theirs: [Size]) -> Bool {
  our_error = @accuracy.squared_error(@stencil(ours))
  their_error = @accuracy.squared_error(@stencil(theirs))
  our_error.is_at_most(their_error)
    and if our_error.equals(their_error) { @is_as_quiet(ours, theirs) }
}

spec fn Search.is_as_quiet(self, ours: [Size], theirs: [Size]) -> Bool {
  (our_gain, their_gain) = (@stencil(ours).noise_gain(), @stencil(theirs).noise_gain())
  our_gain.is_at_most(their_gain) and if our_gain.equals(their_gain) { wins_a_tie(ours, theirs) }
}

// Whether `winner` is the best of all the eligible subsets, or is none as there aren't any.
pub spec fn Search.is_best(self, winner: List<Size>?, category: Category) -> Bool {
  chosen = winner else return every subset: List<Size> { not @is_eligible(subset, category) }
  @is_eligible(chosen, category) and every subset: List<Size> {
    if @is_eligible(subset, category) { @is_preferred(chosen, subset) }
  }
}

// Choosing by total error never takes on noise for nothing: the winner is the quietest of the
// eligible subsets that have no more worst bias than its own.
pub proof fn Search.winner_is_quietest_for_its_bias(
  self,
  winner: List<Size>,
  rival: List<Size>,
  category: Category,
) {
  (ours, theirs) = (@stencil(winner), @stencil(rival))

  require @is_best(winner, category), @is_eligible(rival, category)
  require @accuracy.worst_bias(theirs).is_at_most(@accuracy.worst_bias(ours))

  claim ours.noise_gain().is_at_most(theirs.noise_gain())

  if @accuracy.bound is some(bound) and bound.noise is some(noise) {
    if not ours.noise_gain().is_at_most(theirs.noise_gain()) {
      theirs.has_no_more_error(ours, bound.size.value(), @accuracy.degree + 1, noise.value())
    }
  }
}

// Returns the sensors of the category's winner, from a search that has run.
pub fn Search.best(self, standings: Standings, category: Category) -> List<Size>? {
  proved require @is_finished(standings)
  claim @is_best(result, category)

  winner = standings.contest.winner(category)
  proof @winner_is_best(standings, winner, category)
  winner?.sensors
}
