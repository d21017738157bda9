// weights POSITION... [OPTIONS]
import big { Integer }
import cli
import io
import system
import ./answer { Answer, NoneAccurate, Summary, is_outcome }
import ./bound { Bound }
import ./coarse { has_large_term, is_too_coarse }
import ./contest { Category }
import ./fixed_point { BadShift, Logger, SampleBits, Shift, WeightBits }
import ./formula { Order, is_ascending }
import ./fraction { Fraction, NonNegative }
import ./grid { Grid, are_distinct }
import ./ratio { over }
import ./refusal { Refusal, found_nothing }
import ./report
import ./search {
  Accuracy, Search, default_max_sensors, fewest_sensors, count_subsets, has_subsets,
  limit_leaves_some_out, subset_count,
}

// Derives exact weights that estimate a derivative from unevenly spaced sensors, and converts them
// to small integers for a fixed-point logger.
data Options {
  positions: Positions,  // where each sensor is, as in 12, -0.75 or 10/3
  at: Fraction?,  // where to estimate (default: midway between the outermost sensors)
  derivative: Order = 1,  // which derivative to estimate
  degree: Int?,  // be exact up to this degree (default: one above the derivative)
  max_error: NonNegative?,  // limit the error's coefficient for the next degree
  bound: NonNegative?,  // the profile's derivative of that next degree is at most this in size
  max_bias: NonNegative?,  // limit the worst bias (needs --bound)
  noise: NonNegative?,  // a reading's standard deviation: least total error wins (needs --bound)
  max_sensors: SensorCount?,  // use at most N sensors (default: all, if there are up to 20)
  failed: List<Fraction>,  // leave out the sensor at this position
  weight_bits: WeightBits = 16,  // the width of the logger's signed weights
  sample_bits: SampleBits = 16,  // the width of its readings, signed or unsigned
  shift: Shift?,  // multiply the weights by 2^N (default: the largest that fits)
}
  where (degree else derivative) >= derivative, "--degree is below --derivative",
    max_bias is none or bound is not none, "--max-bias needs --bound",
    noise is none or bound is not none, "--noise needs --bound"

type Positions = List<Fraction> where it.size >= 2, "give at least two"
type SensorCount = Int where it >= 2

Options is cli.Cli {
  positions as "POSITION"
  at as "--at POSITION"
  derivative as "-d --derivative N"
  degree as "--degree N"
  max_error as "--max-error NUMBER"
  bound as "--bound NUMBER"
  max_bias as "--max-bias NUMBER"
  noise as "--noise NUMBER"
  max_sensors as "--max-sensors N"
  failed as "--failed POSITION"
  weight_bits as "--weight-bits N"
  sample_bits as "--sample-bits N"
  shift as "--shift N"
}

// Positions are matched by their values, however they were written.
spec fn is_among(wanted: Fraction, positions: [Fraction]) -> Bool {
  any position in positions { position.equals(wanted) }
}

spec fn is_midway(point: Fraction, positions: [Fraction]) -> Bool {
  any lowest in positions {
    any highest in positions {
      point.value() == lowest.value().plus(highest.value()).times(over(1, 2))
        and every position in positions {
          lowest.is_at_most(position) and position.is_at_most(highest)
        }
    }
  }
}

// Whether `working` has every sensor that hasn't failed, and no other.
spec fn are_working(working: [Size], positions: [Fraction], failed: [Fraction]) -> Bool {
  (every sensor in working {
    sensor < positions.size and not is_among(positions[sensor], failed)
  }) and every sensor, position in positions { is_among(position, failed) or working.has(sensor) }
}

spec fn Options.working_count(self) -> Int {
  @positions.count(position => not is_among(position, @failed))
}

spec fn Options.are_workable(self) -> Bool {
  are_distinct(@positions)
    and (every position in @failed { is_among(position, @positions) })
    and @working_count() > @derivative
}

spec fn Options.fewest_sensors(self) -> Int { max(@derivative + 1, @degree else 0) }

// How many subsets these options would test, with that --max-sensors.
spec fn Options.search_length(self, max_sensors: Int) -> Int {
  subset_count(@working_count(), @fewest_sensors(), max_sensors)
}

spec fn Options.ask_for(self, search: Search) -> Bool {
  search.grid.positions == @positions
    and (if @at is some(at) { search.grid.at == at } else { is_midway(search.grid.at, @positions) })
    and search.order == @derivative
    and search.accuracy.degree == (@degree else (@derivative + 1))
    and search.accuracy.max_error == @max_error
    and search.accuracy.bound?.size == @bound
    and search.accuracy.bound?.max_bias == @max_bias
    and search.accuracy.bound?.noise == @noise
    and are_working(search.working, @positions, @failed)
    and if @max_sensors is some(most) { search.max_sensors == most }
}

fn has_position(positions: [Fraction], wanted: Fraction) -> Bool {
  claim result == is_among(wanted, positions)

  positions.any(position => position.compare(wanted) == 0)
}

// Returns the first position that equals an earlier one.
fn first_repeat(positions: [Fraction]) -> Fraction? {
  claim (result is none) == are_distinct(positions)

  // Sorting rules out a repeat much sooner than comparing every pair.
  var sorted = copy positions
  sorted.sort_with((a, b) => a.compare(b) < 0)
  if is_increasing(sorted) { return none }

  for i, position in positions {
    if has_position(positions[..i], position) { return position }
  }

  none
}

fn is_increasing(positions: [Fraction]) -> Bool {
  claim if result { are_distinct(positions) }

  for i in 1..positions.size {
    invariant every later in 0..i {
      every earlier in 0..later { not positions[later].is_at_most(positions[earlier]) }
    }

    if positions[i - 1].compare(positions[i]) >= 0 { return false }
  }

  true
}

fn middle(positions: Positions) -> Fraction {
  claim is_midway(result, positions)

  var lowest = positions[0], highest = positions[0]
  for done, position in positions {
    invariant positions.has(lowest) and positions.has(highest)
    invariant every earlier in positions[..done] {
      lowest.is_at_most(earlier) and earlier.is_at_most(highest)
    }

    if position.compare(lowest) < 0 { lowest = position }
    if position.compare(highest) > 0 { highest = position }
  }

  lowest.midpoint(highest)
}

fn working_sensors(positions: [Fraction], failed: [Fraction]) -> List<Size> {
  claim succeeds == every position in failed { is_among(position, positions) }
  claim if succeeds {
    are_working(result, positions, failed) and is_ascending(result)
  }

  claim if succeeds {
    result.size == positions.count(position => not is_among(position, failed))
  }

  for position in failed {
    if not has_position(positions, position) { fail Refusal.no_such_sensor(position) }
  }

  var working = List<Size>()
  for sensor, position in positions {
    if not has_position(failed, position) { working.push(sensor) }
  }

  working
}

// A longer search would look like a hang, so it has to be asked for with --max-sensors.
const max_unasked_subsets = 100_000_000

// The defaults count the failed sensors too, so that --failed gives the very subset that was
// offered for that failure.
fn plan(options: Options) -> Search {
  claim options.are_workable() == (succeeds or fails :too_long(_, _) | :not_accurate(_, _, _))
  claim if succeeds { options.ask_for(result) and result.is_valid() }
  claim if succeeds {
    result.length() == options.search_length(result.max_sensors) > 0
  }

  // A search is skipped only if it has nothing to test.
  claim if fails :not_accurate(_, _, least) {
    least is none and options.search_length(options.max_sensors else options.working_count()) == 0
  }

  claim if fails :not_accurate(_, some(most), _) {
    most < options.working_count() and options.fewest_sensors() <= options.working_count()
  }

  // Only a default search is refused for its length, and just if it's over the limit.
  claim if succeeds and options.max_sensors is none { result.length() <= 100_000_000 }
  claim if fails :too_long(subsets, max_sensors) {
    options.max_sensors is none
      and default_max_sensors returned max_sensors
      and subsets.value() == options.search_length(max_sensors) > 100_000_000
  }

  positions = options.positions
  if first_repeat(positions) is some(position) { fail Refusal.repeated_position(position) }

  working = working_sensors(positions, options.failed)
  order = options.derivative
  if working.size <= order { fail Refusal.too_few_sensors }

  bound = options.bound.map(size => Bound(size, options.max_bias, options.noise))
  accuracy = Accuracy {
    degree: options.degree else (order + 1),
    max_error: options.max_error,
    bound,
  }

  max_sensors = options.max_sensors else default_max_sensors(positions.size, order, accuracy)
  fewest = fewest_sensors(order, accuracy)
  proof has_subsets(working.size, fewest, max_sensors)
  if min(max_sensors, working.size) < fewest {
    fail found_nothing(accuracy, working.size, max_sensors, none)
  }

  if options.max_sensors is none {
    subsets = count_subsets(working.size, fewest, max_sensors)
    if subsets.compare(Integer.from_int(max_unasked_subsets)) > 0 {
      fail Refusal.too_long(subsets, max_sensors)
    }
  }

  grid = Grid(positions, options.at else middle(positions), working)
  Search { grid, order, accuracy, working, max_sensors }
}

spec fn Options.allow(self, winner: Summary?) -> Bool {
  summary = winner else return true
  every position in summary.positions {
    @positions.has(position) and not is_among(position, @failed)
  }
}

proof fn Options.allow_any_winner(self, search: Search, winner: Summary?, category: Category) {
  require @ask_for(search), is_outcome(winner, search, category)
  claim @allow(winner)

  if winner is some(summary) {
    prove every sensor in summary.sensors {
      sensor < @positions.size and not is_among(@positions[sensor], @failed)
    }
  }
}

fn solve(options: Options) -> Answer {
  claim if succeeds { options.ask_for(result.search) }
  claim if succeeds {
    result.logger.weight_bits == options.weight_bits
      and result.logger.sample_bits == options.sample_bits
  }

  // The integers are on the scale that was given, and no other.
  claim if succeeds { result.logger.shift == options.shift }
  claim if succeeds and options.shift is some(given) { result.fixed.shift == given }

  // Each position that's printed was given, and hasn't failed.
  claim if succeeds { options.allow(result.chosen) } by {
    options.allow_any_winner(result.search, result.chosen, :overall)
  }

  claim if succeeds {
    every i, winner in result.by_size { options.allow(winner) }
  } by {
    options.allow_any_winner(result.search, winner, :of_size(result.fewest + i))
  }

  claim if succeeds {
    every i, winner in result.fallbacks { options.allow(winner) }
  } by {
    options.allow_any_winner(result.search, winner, :without(result.chosen.sensors[i]))
  }

  // A search that was planned is refused only for a --shift that was given, or if no subset of the
  // tested sizes is accurate enough.
  claim if plan(options) returns search {
    succeeds or fails :bad_shift(_) or search.is_best(none, :overall)
  }

  claim if fails :bad_shift(reason) { options.shift == reason.shift }

  // A refusal for accuracy offers the least worst bias of those that failed only --max-bias, if any
  // did.
  claim if plan(options) returns search {
    if fails :not_accurate(_, _, least) { search.is_nearest_miss(least) }
  }

  // Raising --max-sensors is advised only if that would test more subsets.
  claim if fails :not_accurate(_, some(most), _) {
    options.search_length(most) < options.search_length(options.working_count())
  } by {
    if fails :not_accurate(_, some(most), _) {
      limit_leaves_some_out(options.working_count(), options.fewest_sensors(), most)
    }
  }

  search = plan(options)
  Options { weight_bits, sample_bits, shift, .. } = options
  answer.find(search, Logger { weight_bits, sample_bits, shift }) catch e {
    match e {
      NoneAccurate(missed) => {
        Search { accuracy, working, max_sensors, .. } = search
        fail found_nothing(accuracy, working.size, max_sensors, missed.nearest_miss)
      }
      BadShift(reason) => fail Refusal.bad_shift(reason)
    }
  }
}

// The search is the same whatever --shift is, and it alone decides which sensors are chosen.
pub proof fn shift_changes_no_search(options: Options, shift: Shift?) {
  claim if plan(options) returns search { plan(Options { ..options, shift }) returns search }
}

// No search of more than 100,000,000 subsets starts, unless the command line has --max-sensors.
claim before Search.run(search) {
  search.length() <= 100_000_000
    or any cli.read<Options>(_, _, _, _, _) returned options { options.max_sensors is not none }
}

// Nor does one that has nothing to test.
claim before Search.run(search) { search.length() > 0 }

const coarse_warning = "weights: warning: the integers are too coarse; see Rounding error"

fn main() -> u8 {
  // A report comes with the warning if and only if its integers are too coarse.
  claim before report.describe(described) { solve(_) returned described }
  claim (io.print_error(coarse_warning) called) == any solve(_) returned solved {
    Answer { rounding_errors, chosen, search, .. } = solved
    has_large_term(rounding_errors, search.order, chosen.positions, search.grid.at)
  }

  options = cli.read<Options>("weights", prints_help: false) catch e {
    if e.reason is :help { return print(e.help.map(line => "{line}\n").join("")) }
    return cli.report(e)
  }

  solution = solve(options) catch refusal {
    return io.report(refusal.exit_code(), "weights: {system.unquoted_line(refusal.text())}")
  }

  exit_code = print(report.describe(solution))
  Answer { rounding_errors, chosen, search, .. } = solution
  if is_too_coarse(rounding_errors, search.order, chosen.positions, search.grid.at) {
    io.print_error(coarse_warning)
  }

  exit_code
}

// Returns the exit code.
fn print(output: Str) -> u8 {
  io.with_stdout(add => add(output)) catch e {
    return io.report(3, "weights: output was lost: {e}")
  }

  0
}
