// Why the subsets can be counted one size at a time.
part of sizes

spec fn binomial(sensors: Int, size: Int) -> Int { subset_count(sensors, size, size) }

proof fn only_empty_subset(sensors: Int, fewest: Int, most: Int) {
  require most <= 0
  claim subset_count(sensors, fewest, most) == one_if(fewest <= 0 and most == 0)

  if sensors > 0 {
    only_empty_subset(sensors - 1, fewest, most)
    only_empty_subset(sensors - 1, fewest - 1, most - 1)
  }
}

proof fn none_is_larger(sensors: Int, fewest: Int, most: Int) {
  require sensors >= 0
  claim if most > sensors {
    subset_count(sensors, fewest, most) == subset_count(sensors, fewest, sensors)
  }

  if sensors > 0 {
    none_is_larger(sensors - 1, fewest, most)
    none_is_larger(sensors - 1, fewest, sensors)
    none_is_larger(sensors - 1, fewest - 1, most - 1)
  }
}

pub proof fn has_subsets(sensors: Int, fewest: Int, most: Int) {
  require sensors >= 0

  count = subset_count(sensors, fewest, most)
  claim if max(fewest, 0) <= min(most, sensors) { count > 0 } else { count == 0 }

  if sensors > 0 {
    has_subsets(sensors - 1, fewest, most)
    has_subsets(sensors - 1, fewest - 1, most - 1)
  }
}

pub proof fn limit_leaves_some_out(sensors: Int, fewest: Int, most: Int) {
  require 0 <= sensors, most < sensors, fewest <= sensors
  decreases sensors - most
  claim subset_count(sensors, fewest, most) < subset_count(sensors, fewest, sensors)

  add_one_size(sensors, fewest, most + 1)
  has_subsets(sensors, most + 1, most + 1)
  if most + 1 < sensors { limit_leaves_some_out(sensors, fewest, most + 1) }
}

proof fn add_one_size(sensors: Int, fewest: Int, size: Int) {
  claim subset_count(sensors, fewest, size)
    == subset_count(sensors, fewest, size - 1)
      + if size >= fewest { binomial(sensors, size) } else { 0 }

  if sensors > 0 {
    add_one_size(sensors - 1, fewest, size)
    add_one_size(sensors - 1, fewest - 1, size - 1)
  }
}

proof fn binomial_ratio(sensors: Int, size: Int) {
  require sensors >= 0
  claim binomial(sensors, size) * size == binomial(sensors, size - 1) * (sensors - size + 1)

  if sensors > 0 {
    binomial_ratio(sensors - 1, size)
    binomial_ratio(sensors - 1, size - 1)
  }
}
