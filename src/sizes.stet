// Which sizes of subset a search tests, and how many subsets that makes.
import big { Integer }
import ./accuracy { Accuracy }
import ./formula { Order }
import ./fraction { divide_exactly }

part proofs/counting

pub spec fn one_if(condition: Bool) -> Int {
  if condition { 1 } else { 0 }
}

// How many subsets of the sensors have `fewest` to `most` of them. Each has the last sensor or not.
pub spec fn subset_count(sensors: Int, fewest: Int, most: Int) -> Int {
  if sensors <= 0 { return one_if(fewest <= 0 <= most) }
  subset_count(sensors - 1, fewest, most) + subset_count(sensors - 1, fewest - 1, most - 1)
}

// Smaller subsets aren't tested, since n sensors are never exact beyond degree n.
pub fn fewest_sensors(order: Order, accuracy: Accuracy) -> Int { max(order + 1, accuracy.degree) }

// A search of this many subsets takes a few seconds.
const default_subsets = 1 << 20

// Each sensor doubles the number of subsets. So unless the user chooses a size, this returns the
// largest that keeps the tested ones within `default_subsets`, or else the smallest that's sure to
// reach the degree.
pub fn default_max_sensors(sensor_count: Size, order: Order, accuracy: Accuracy) -> Size {
  claim result >= min(sensor_count, accuracy.degree + 1)

  var subsets_of_size = Integer.from_int(1), room = Integer.from_int(default_subsets)
  for size in 1..=sensor_count {
    subsets_of_size = next_binomial(subsets_of_size, sensor_count, size)
    if size >= fewest_sensors(order, accuracy) { room = room.sub(subsets_of_size) }
    if room.negative and size - 1 > accuracy.degree { return size - 1 }
  }

  sensor_count
}

// Counts the subsets without listing them. The count can be far too large for an Int.
pub fn count_subsets(sensor_count: Size, fewest: Int, most: Int) -> Integer {
  proved require fewest > 0 and most >= 0
  claim result.value() == subset_count(sensor_count, fewest, most)

  var subsets_of_size = Integer.from_int(1), total = Integer.from_int(0)
  proof only_empty_subset(sensor_count, 0, 0)
  for size in 1..min(most, sensor_count) + 1 {
    invariant subsets_of_size.value() == binomial(sensor_count, size - 1)
    invariant total.value() == subset_count(sensor_count, fewest, size - 1)

    subsets_of_size = next_binomial(subsets_of_size, sensor_count, size)
    if size >= fewest { total = total.add(subsets_of_size) }
    proof add_one_size(sensor_count, fewest, size)
  }

  proof none_is_larger(sensor_count, fewest, most)
  total
}

// Returns how many subsets have `size` sensors, given how many have one fewer.
fn next_binomial(previous: Integer, sensor_count: Size, size: Size) -> Integer {
  claim if previous.value() == binomial(sensor_count, size - 1) {
    result.value() == binomial(sensor_count, size)
  }

  proof binomial_ratio(sensor_count, size)
  divide_exactly(previous.mul_int(sensor_count - size + 1), Integer.from_int(size))
}
