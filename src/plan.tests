import ./formula { Formula, Order }
import ./helpers { LowOrder, number }

type TowerSize = Int where 4 <= it <= 60
type Place = Int where 0 <= it < 12
type Long = at | working_sensor | failed_sensor

// Counts the subsets that have `fewest` to `most` of the sensors, by Pascal's triangle.
fn count_by_pascal(sensors: Size, fewest: Int, most: Int) -> Int {
  var row: List<Int> = [1]
  for n in 1..=sensors {
    row = List.filled_by(n + 1, k => if 0 < k < n { row[k - 1] + row[k] } else { 1 })
  }

  end = min(most, sensors) + 1
  row[min(fewest, end)..end].sum()
}

fn default_options(sensors: Size, derivative: Order, degree: Int) -> Options {
  Options {
    positions: List.filled_by(sensors, i => number("{i}")),
    at: none,
    derivative,
    degree,
    max_error: none,
    bound: none,
    max_bias: none,
    noise: none,
    max_sensors: none,
    failed: [],
    shift: none,
  }
}

// Returns the largest size that the search would test, even if it's refused for its length. One
// that's refused as out of reach, with no word of larger subsets, goes up to the whole tower.
fn largest_size(options: Options) -> Int {
  plan(options).max_sensors catch e {
    match e {
      :too_long(_, max_sensors) => max_sensors
      :not_accurate(_, none, _) => options.positions.size
      else => fail e
    }
  }
}

// The length of the denominator that all of a search's work on these options has to carry.
fn denominator_bits(options: Options) -> Int {
  search = plan(options)
  Formula(search.grid, search.order, search.working).weights().denominator.magnitude.bit_length()
}

test "the default tests as many sizes as a million subsets allow" (
  sensors: TowerSize,
  derivative: LowOrder,
  extra_degrees: u8,
) {
  degree = derivative + extra_degrees % sensors
  fewest = max(derivative + 1, degree)
  most = largest_size(default_options(sensors, derivative, degree))

  expect most >= min(degree + 1, sensors)
  expect most <= degree + 1 or count_by_pascal(sensors, fewest, most) <= 1 << 20
  expect most == sensors or count_by_pascal(sensors, fewest, most + 1) > 1 << 20
}

test "just the default searches of over 100,000,000 subsets are refused, and can be asked for" (
  sensors: TowerSize,
  derivative: LowOrder,
  extra_degrees: u8,
  failures: u8,
) {
  degree = derivative + extra_degrees % sensors
  whole_tower = default_options(sensors, derivative, degree)
  failed = whole_tower.positions[..failures % (sensors - derivative)]
  options = Options { ..whole_tower, failed }
  most = largest_size(whole_tower)
  subsets = count_by_pascal(sensors - failed.size, max(derivative + 1, degree), most)

  if subsets == 0 {
    expect plan(options) fails :not_accurate(_, none, none)
    expect plan(Options { ..options, max_sensors: most }) fails :not_accurate(_, none, none)
    return
  }

  asked_for = plan(Options { ..options, max_sensors: most })
  if subsets > 100_000_000 {
    expect plan(options) fails :too_long(count, size) and count.to_int() == subsets and size == most
  } else {
    expect plan(options) == asked_for
  }
}

test "the longest default search is allowed" {
  // These have 99,846,044 and 100,201,790 subsets.
  expect plan(default_options(843, 1, 2)).max_sensors == 3
  expect plan(default_options(844, 1, 2)) fails :too_long(_, 3)
}

// Twelve sensors have 66 gaps, and only 11 of them end at any one sensor.
test "one long number's digits are carried at most twice for each sensor, and not if it has failed" (
  long: Long,
  place: Place,
  derivative: LowOrder,
  nudge: u64,
) {
  short = Options { ..default_options(12, derivative, derivative), at: number("11/2") }
  tiny = number("{nudge}1e-300")
  options = match long {
    :at => Options { ..short, at: short.positions[place].add(tiny) }
    :working_sensor => {
      positions = List.filled_by(12, i => {
        if i == place { short.positions[i].add(tiny) } else { short.positions[i] }
      })

      Options { ..short, positions }
    }
    :failed_sensor => Options {
      ..short,
      positions: short.positions[..place] + [tiny] + short.positions[place..],
      failed: [tiny],
    }
  }

  allowed = if long is :failed_sensor {
    0
  } else {
    2 * 12 * tiny.denominator.magnitude.bit_length()
  }

  expect denominator_bits(options) <= denominator_bits(short) + allowed
}
