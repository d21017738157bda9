// Why the number of subsets that a search tests is known before it starts.
part of search

spec fn count_sized(subsets: [List<Size>], fewest: Int, most: Int) -> Int {
  subsets.count(subset => fewest <= subset.size <= most)
}

proof fn count_all_subsets(sensors: [Size], fewest: Int, most: Int) {
  claim count_sized(all_subsets(sensors), fewest, most) == subset_count(sensors.size, fewest, most)

  if sensors.last() is some(sensor) {
    // The subsets that have this sensor need one fewer of the earlier ones.
    earlier = sensors[..sensors.size - 1]
    count_all_subsets(earlier, fewest, most)
    count_all_subsets(earlier, fewest - 1, most - 1)
  }
}

proof fn ways_without_spares(subset: List<Size>, starts: [List<Size>]) {
  claim ways_from_any(subset, starts, []) == starts.count_of(subset)

  if starts.size > 0 { ways_without_spares(subset, starts[..starts.size - 1]) }
}

// The tested subsets are those of the right sizes among all that there are, in another order.
proof fn Search.tests_its_length(self, standings: Standings) {
  require @is_valid(), @is_finished(standings)
  claim standings.tested_count == @length()

  fewest = max(@order + 1, @accuracy.degree)
  sized = all_subsets(@working).filter(subset => fewest <= subset.size <= @max_sensors)
  prove every subset: List<Size> { sized.count_of(subset) == one_if(@covers(subset)) } by {
    ways_without_spares(subset, all_subsets(@working))
    parts_add_up(subset, @working, [])
    only_one_way(subset, [], @working)
  }

  prove is_permutation(standings.tested, sized)

  count_all_subsets(@working, fewest, @max_sensors)
}
