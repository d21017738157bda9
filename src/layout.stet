// Checks where the sensors are, and which of them have failed.
import ./formula { is_ascending }
import ./fraction { Fraction }
import ./grid { are_distinct }
import ./ratio { over }
import ./refusal { Refusal }

pub type Positions = List<Fraction> where it.size >= 2, "give at least two"

// Positions are matched by their values, however they were written.
pub spec fn is_among(wanted: Fraction, positions: [Fraction]) -> Bool {
  any position in positions { position.equals(wanted) }
}

pub spec fn is_midway(point: Fraction, positions: [Fraction]) -> Bool {
  any lowest in positions {
    any highest in positions {
      point.value() == lowest.value().plus(highest.value()).times(over(1, 2))
        and every position in positions {
          lowest.is_at_most(position) and position.is_at_most(highest)
        }
    }
  }
}

// Whether `working` has every sensor that hasn't failed, and no other.
pub spec fn are_working(working: [Size], positions: [Fraction], failed: [Fraction]) -> Bool {
  (every sensor in working {
    sensor < positions.size and not is_among(positions[sensor], failed)
  }) and every sensor, position in positions { is_among(position, failed) or working.has(sensor) }
}

fn has_position(positions: [Fraction], wanted: Fraction) -> Bool {
  claim result == is_among(wanted, positions)

  positions.any(position => position.compare(wanted) == 0)
}

// Returns the first position that equals an earlier one.
pub fn first_repeat(positions: [Fraction]) -> Fraction? {
  claim (result is none) == are_distinct(positions)

  // Sorting rules out a repeat much sooner than comparing every pair.
  var sorted = copy positions
  sorted.sort_with((a, b) => a.compare(b) < 0)
  if is_increasing(sorted) { return none }

  for i, position in positions {
    if has_position(positions[..i], position) { return position }
  }

  none
}

fn is_increasing(positions: [Fraction]) -> Bool {
  claim if result { are_distinct(positions) }

  for i in 1..positions.size {
    invariant every later in 0..i {
      every earlier in 0..later { not positions[later].is_at_most(positions[earlier]) }
    }

    if positions[i - 1].compare(positions[i]) >= 0 { return false }
  }

  true
}

pub fn middle(positions: Positions) -> Fraction {
  claim is_midway(result, positions)

  var lowest = positions[0], highest = positions[0]
  for done, position in positions {
    invariant positions.has(lowest) and positions.has(highest)
    invariant every earlier in positions[..done] {
      lowest.is_at_most(earlier) and earlier.is_at_most(highest)
    }

    if position.compare(lowest) < 0 { lowest = position }
    if position.compare(highest) > 0 { highest = position }
  }

  lowest.midpoint(highest)
}

pub fn working_sensors(positions: [Fraction], failed: [Fraction]) -> List<Size> {
  claim succeeds == every position in failed { is_among(position, positions) }
  claim if succeeds {
    are_working(result, positions, failed) and is_ascending(result)
  }

  claim if succeeds {
    result.size == positions.count(position => not is_among(position, failed))
  }

  for position in failed {
    if not has_position(positions, position) { fail Refusal.no_such_sensor(position) }
  }

  var working = List<Size>()
  for sensor, position in positions {
    if not has_position(failed, position) { working.push(sensor) }
  }

  working
}
