// Why the number of subsets that a search tests is known before it starts.
part of search

spec fn binomial(sensors: Int, size: Int) -> Int { subset_count(sensors, size, size) }

proof fn only_empty_subset(sensors: Int, fewest: Int, most: Int) {
  require most <= 0
  claim subset_count(sensors, fewest, most) == one_if(fewest <= 0 and most == 0)

  if sensors > 0 {
    only_empty_subset(sensors - 1, fewest, most)
    only_empty_subset(sensors - 1, fewest - 1, most - 1)
  }
}

proof fn none_is_larger(sensors: Int, fewest: Int, most: Int) {
  require sensors >= 0
  claim if most > sensors {
    subset_count(sensors, fewest, most) == subset_count(sensors, fewest, sensors)
  }

  if sensors > 0 {
    none_is_larger(sensors - 1, fewest, most)
    none_is_larger(sensors - 1, fewest, sensors)
    none_is_larger(sensors - 1, fewest - 1, most - 1)
  }
}

pub proof fn has_subsets(sensors: Int, fewest: Int, most: Int) {
  require sensors >= 0

  count = subset_count(sensors, fewest, most)
  claim if max(fewest, 0) <= min(most, sensors) { count > 0 } else { count == 0 }

  if sensors > 0 {
    has_subsets(sensors - 1, fewest, most)
    has_subsets(sensors - 1, fewest - 1, most - 1)
  }
}

pub proof fn limit_leaves_some_out(sensors: Int, fewest: Int, most: Int) {
  require 0 <= sensors, most < sensors, fewest <= sensors
  decreases sensors - most
  claim subset_count(sensors, fewest, most) < subset_count(sensors, fewest, sensors)

  add_one_size(sensors, fewest, most + 1)
  has_subsets(sensors, most + 1, most + 1)
  if most + 1 < sensors { limit_leaves_some_out(sensors, fewest, most + 1) }
}

proof fn add_one_size(sensors: Int, fewest: Int, size: Int) {
  claim subset_count(sensors, fewest, size)
    == subset_count(sensors, fewest, size - 1)
      + if size >= fewest { binomial(sensors, size) } else { 0 }

  if sensors > 0 {
    add_one_size(sensors - 1, fewest, size)
    add_one_size(sensors - 1, fewest - 1, size - 1)
  }
}

proof fn binomial_ratio(sensors: Int, size: Int) {
  require sensors >= 0
  claim binomial(sensors, size) * size == binomial(sensors, size - 1) * (sensors - size + 1)

  if sensors > 0 {
    binomial_ratio(sensors - 1, size)
    binomial_ratio(sensors - 1, size - 1)
  }
}

spec fn count_sized(subsets: [List<Size>], fewest: Int, most: Int) -> Int {
  subsets.count(subset => fewest <= subset.size <= most)
}

proof fn count_all_subsets(sensors: [Size], fewest: Int, most: Int) {
  claim count_sized(all_subsets(sensors), fewest, most) == subset_count(sensors.size, fewest, most)

  if sensors.last() is some(sensor) {
    // The subsets that have this sensor need one fewer of the earlier ones.
    earlier = sensors[..sensors.size - 1]
    count_all_subsets(earlier, fewest, most)
    count_all_subsets(earlier, fewest - 1, most - 1)
  }
}

proof fn ways_without_spares(subset: List<Size>, starts: [List<Size>]) {
  claim ways_from_any(subset, starts, []) == starts.count_of(subset)

  if starts.size > 0 { ways_without_spares(subset, starts[..starts.size - 1]) }
}

// The tested subsets are those of the right sizes among all that there are, in another order.
proof fn Search.tests_its_length(self, standings: Standings) {
  require @is_valid(), @is_finished(standings)
  claim standings.tested_count == @length()

  fewest = max(@order + 1, @accuracy.degree)
  sized = all_subsets(@working).filter(subset => fewest <= subset.size <= @max_sensors)
  prove every subset: List<Size> { sized.count_of(subset) == one_if(@covers(subset)) } by {
    ways_without_spares(subset, all_subsets(@working))
    parts_add_up(subset, @working, [])
    only_one_way(subset, [], @working)
  }

  prove is_permutation(standings.tested, sized)

  count_all_subsets(@working, fewest, @max_sensors)
}
