// Why the search tests each subset once.
part of search

// In how many ways `subset` can be made by adding one or more of `spare`, in order, to `start`.
spec fn extensions(subset: [Size], start: [Size], spare: [Size]) -> Int {
  claim result == 0 or start.size < subset.size <= start.size + spare.size

  next = spare.first() else return 0
  extensions(subset, start, spare[1..])
    + one_if(subset == start + [next])
    + extensions(subset, start + [next], spare[1..])
}

// The same, if adding none counts too.
spec fn ways(subset: [Size], start: [Size], spare: [Size]) -> Int {
  one_if(subset == start) + extensions(subset, start, spare)
}

spec fn can_follow(start: [Size], spare: [Size]) -> Bool {
  is_ascending(start) and is_ascending(spare) and every early in start {
    every late in spare { early < late }
  }
}

spec fn completes(subset: [Size], start: [Size], spare: [Size]) -> Bool {
  is_ascending(subset)
    and start.size <= subset.size
    and subset[..start.size] == start
    and every i in start.size..subset.size { spare.has(subset[i]) }
}

proof fn only_one_way(subset: [Size], start: [Size], spare: [Size]) {
  require can_follow(start, spare)
  claim ways(subset, start, spare) == one_if(completes(subset, start, spare))

  // A subset either leaves out the next sensor or has it, and never both.
  if spare.first() is some(next) {
    only_one_way(subset, start, spare[1..])
    only_one_way(subset, start + [next], spare[1..])
  }
}

spec fn all_subsets(sensors: [Size]) -> [List<Size>] {
  claim every subset in result { subset.size <= sensors.size }

  sensor = sensors.last() else return [[]]
  fewer = all_subsets(sensors[..sensors.size - 1])
  fewer + fewer.map(subset => subset + [sensor])
}

spec fn ways_from_any(subset: [Size], starts: [List<Size>], spare: [Size]) -> Int {
  starts.sum(start => ways(subset, start, spare))
}

proof fn split_on_sensor(subset: [Size], starts: [List<Size>], sensor: Size, spare: [Size]) {
  claim ways_from_any(subset, starts, [sensor] + spare)
    == ways_from_any(subset, starts, spare)
      + ways_from_any(subset, starts.map(start => start + [sensor]), spare)

  if starts.last() is some(start) {
    split_on_sensor(subset, starts[..starts.size - 1], sensor, spare)
  }
}

proof fn parts_add_up(subset: [Size], shared: [Size], spare: [Size]) {
  claim ways_from_any(subset, all_subsets(shared), spare) == ways(subset, [], shared + spare)

  if shared.last() is some(sensor) {
    earlier = shared[..shared.size - 1]
    parts_add_up(subset, earlier, [sensor] + spare)
    split_on_sensor(subset, all_subsets(earlier), sensor, spare)
  }
}

// This holds throughout the search. Only at its end is every tested subset known to be covered.
spec fn Search.is_on_track(self, standings: Standings) -> Bool {
  if are_distinct(@grid.positions) and every subset in standings.tested { @covers(subset) } {
    @has_judged(standings)
  } else {
    true
  }
}

// Whether the standings are those of the subsets that have all of `first`, and any of `spare`.
spec fn Search.is_part(self, standings: Standings, first: [Size], spare: [Size]) -> Bool {
  opaque
  @is_on_track(standings) and every subset: List<Size> {
    standings.tested.count_of(subset)
      == if @has_tested_size(subset) { ways(subset, first, spare) } else { 0 }
  }
}

proof fn Search.judging_stays_on_track(
  self,
  before: Standings,
  subset: List<Size>,
  verdict: Verdict,
  after: Standings,
) {
  require after.tested == before.tested + [subset]
  require if are_distinct(@grid.positions) and @covers(subset) { @is_fair(verdict, subset) }
  require after.contest.entrants
    == if verdict is :accurate(candidate) {
      before.contest.entrants + [candidate]
    } else {
      before.contest.entrants
    }

  miss = if verdict is :too_biased(bias) { some(bias) } else { none }

  require is_lesser(after.nearest_miss, before.nearest_miss, miss)

  claim if @is_on_track(before) { @is_on_track(after) }

  if @is_on_track(before)
      and are_distinct(@grid.positions)
      and every tested in after.tested { @covers(tested) } {
    accurate = before.tested.filter(tested => @is_accurate(tested))
    prove after.tested.filter(tested => @is_accurate(tested))
      == if @is_accurate(subset) { accurate + [subset] } else { accurate }
    @lesser_is_nearest(after.nearest_miss, before.nearest_miss, miss, before.tested, [subset])
  }
}

proof fn Search.merge_stays_on_track(self, first: Standings, second: Standings, both: Standings) {
  require @is_on_track(first), @is_on_track(second)
  require both.tested == first.tested + second.tested,
    both.contest.entrants == first.contest.entrants + second.contest.entrants
  require is_lesser(both.nearest_miss, first.nearest_miss, second.nearest_miss)
  claim @is_on_track(both)

  if are_distinct(@grid.positions) and every subset in both.tested { @covers(subset) } {
    prove every i, subset in first.tested { both.tested[i] == subset }
    prove every i, subset in second.tested { both.tested[first.tested.size + i] == subset }
    prove @has_judged(first) and @has_judged(second)
    @lesser_is_nearest(
      both.nearest_miss, first.nearest_miss, second.nearest_miss, first.tested, second.tested,
    )
  }
}

proof fn Search.candidate_is_covered(self, standings: Standings, candidate: Candidate) {
  require @is_finished(standings), standings.contest.entrants.has(candidate)
  claim @covers(candidate.sensors) and @is_accurate(candidate.sensors)

  prove standings.tested.filter(subset => @is_accurate(subset)).has(candidate.sensors)
}

pub proof fn Search.has_room_for(self, subset: [Size]) {
  require @is_valid(), @covers(subset)
  claim subset.size <= @working.size

  only_one_way(subset, [], @working)
}
