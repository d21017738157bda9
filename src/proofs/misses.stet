// Why the standings have the least worst bias of the subsets that failed only that limit.
part of search

spec fn Search.is_nearest_among(self, least: Fraction?, subsets: [List<Size>]) -> Bool {
  bias = least else return every subset in subsets { not @is_near_miss(subset) }
  (any subset in subsets {
    @is_near_miss(subset) and bias.value().equals(@worst_bias(subset))
  })
    and every subset in subsets {
      if @is_near_miss(subset) { bias.value().is_at_most(@worst_bias(subset)) }
    }
}

proof fn Search.lesser_is_nearest(
  self,
  least: Fraction?,
  first: Fraction?,
  second: Fraction?,
  earlier: [List<Size>],
  later: [List<Size>],
) {
  require @is_nearest_among(first, earlier), @is_nearest_among(second, later)
  require is_lesser(least, first, second)
  claim @is_nearest_among(least, earlier + later)
}

pub proof fn Search.has_nearest_miss(self, standings: Standings) {
  require @is_finished(standings)
  claim @is_nearest_miss(standings.nearest_miss)

  prove every subset: List<Size> { standings.tested.has(subset) == @covers(subset) }
}
