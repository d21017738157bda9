// weights POSITION... [OPTIONS]
import big { Integer }
import cli
import io
import system
import ./answer { Answer, NoneAccurate, Summary, is_outcome }
import ./bound { Bound }
import ./coarse { has_large_term, is_too_coarse }
import ./contest { Category }
import ./fixed_point { BadShift, Logger, Shift }
import ./grid { Grid }
import ./layout { first_repeat, is_among, middle, working_sensors }
import ./options { Options }
import ./refusal { Refusal, found_nothing }
import ./report
import ./search {
  Accuracy, Search, default_max_sensors, fewest_sensors, count_subsets, has_subsets,
  limit_leaves_some_out,
}

// A longer search would look like a hang, so it has to be asked for with --max-sensors.
const max_unasked_subsets = 100_000_000

// The defaults count the failed sensors too, so that --failed gives the very subset that was
// offered for that failure.
fn plan(options: Options) -> Search {
  claim options.are_workable() == (succeeds or fails :too_long(_, _) | :not_accurate(_, _, _))
  claim if succeeds { options.ask_for(result) and result.is_valid() }
  claim if succeeds {
    result.length() == options.search_length(result.max_sensors) > 0
  }

  // A search is skipped only if it has nothing to test.
  claim if fails :not_accurate(_, _, least) {
    least is none and options.search_length(options.max_sensors else options.working_count()) == 0
  }

  claim if fails :not_accurate(_, some(most), _) {
    most < options.working_count() and options.fewest_sensors() <= options.working_count()
  }

  // Only a default search is refused for its length, and just if it's over the limit.
  claim if succeeds and options.max_sensors is none { result.length() <= 100_000_000 }
  claim if fails :too_long(subsets, max_sensors) {
    options.max_sensors is none
      and default_max_sensors returned max_sensors
      and subsets.value() == options.search_length(max_sensors) > 100_000_000
  }

  positions = options.positions
  if first_repeat(positions) is some(position) { fail Refusal.repeated_position(position) }

  working = working_sensors(positions, options.failed)
  order = options.derivative
  if working.size <= order { fail Refusal.too_few_sensors }

  bound = options.bound.map(size => Bound(size, options.max_bias, options.noise))
  accuracy = Accuracy {
    degree: options.degree else (order + 1),
    max_error: options.max_error,
    bound,
  }

  max_sensors = options.max_sensors else default_max_sensors(positions.size, order, accuracy)
  fewest = fewest_sensors(order, accuracy)
  proof has_subsets(working.size, fewest, max_sensors)
  if min(max_sensors, working.size) < fewest {
    fail found_nothing(accuracy, working.size, max_sensors, none)
  }

  if options.max_sensors is none {
    subsets = count_subsets(working.size, fewest, max_sensors)
    if subsets.compare(Integer.from_int(max_unasked_subsets)) > 0 {
      fail Refusal.too_long(subsets, max_sensors)
    }
  }

  grid = Grid(positions, options.at else middle(positions), working)
  Search { grid, order, accuracy, working, max_sensors }
}

spec fn uses_working_sensors(winner: Summary?, options: Options) -> Bool {
  summary = winner else return true
  every position in summary.positions {
    options.positions.has(position) and not is_among(position, options.failed)
  }
}

proof fn any_winner_works(options: Options, search: Search, winner: Summary?, category: Category) {
  require options.ask_for(search), is_outcome(winner, search, category)
  claim uses_working_sensors(winner, options)

  if winner is some(summary) {
    prove every sensor in summary.sensors {
      sensor < options.positions.size and not is_among(options.positions[sensor], options.failed)
    }
  }
}

fn solve(options: Options) -> Answer {
  claim if succeeds { options.ask_for(result.search) }
  claim if succeeds {
    result.logger.weight_bits == options.weight_bits
      and result.logger.sample_bits == options.sample_bits
  }

  // The integers are on the scale that was given, and no other.
  claim if succeeds { result.logger.shift == options.shift }
  claim if succeeds and options.shift is some(given) { result.fixed.shift == given }

  // Each position that's printed was given, and hasn't failed.
  claim if succeeds { uses_working_sensors(result.chosen, options) } by {
    any_winner_works(options, result.search, result.chosen, :overall)
  }

  claim if succeeds {
    every i, winner in result.by_size { uses_working_sensors(winner, options) }
  } by {
    any_winner_works(options, result.search, winner, :of_size(result.fewest + i))
  }

  claim if succeeds {
    every i, winner in result.fallbacks { uses_working_sensors(winner, options) }
  } by {
    any_winner_works(options, result.search, winner, :without(result.chosen.sensors[i]))
  }

  // A search that was planned is refused only for a --shift that was given, or if no subset of the
  // tested sizes is accurate enough.
  claim if plan(options) returns search {
    succeeds or fails :bad_shift(_) or search.is_best(none, :overall)
  }

  claim if fails :bad_shift(reason) { options.shift == reason.shift }

  // A refusal for accuracy offers the least worst bias of those that failed only --max-bias, if any
  // did.
  claim if plan(options) returns search {
    if fails :not_accurate(_, _, least) { search.is_nearest_miss(least) }
  }

  // Raising --max-sensors is advised only if that would test more subsets.
  claim if fails :not_accurate(_, some(most), _) {
    options.search_length(most) < options.search_length(options.working_count())
  } by {
    if fails :not_accurate(_, some(most), _) {
      limit_leaves_some_out(options.working_count(), options.fewest_sensors(), most)
    }
  }

  search = plan(options)
  Options { weight_bits, sample_bits, shift, .. } = options
  answer.find(search, Logger { weight_bits, sample_bits, shift }) catch e {
    match e {
      NoneAccurate(missed) => {
        Search { accuracy, working, max_sensors, .. } = search
        fail found_nothing(accuracy, working.size, max_sensors, missed.nearest_miss)
      }
      BadShift(reason) => fail Refusal.bad_shift(reason)
    }
  }
}

// The search is the same whatever --shift is, and it alone decides which sensors are chosen.
pub proof fn shift_changes_no_search(options: Options, shift: Shift?) {
  claim if plan(options) returns search { plan(Options { ..options, shift }) returns search }
}

// No search of more than 100,000,000 subsets starts, unless the command line has --max-sensors.
claim before Search.run(search) {
  search.length() <= 100_000_000
    or any cli.read<Options>(_, _, _, _, _) returned options { options.max_sensors is not none }
}

// Nor does one that has nothing to test.
claim before Search.run(search) { search.length() > 0 }

const coarse_warning = "weights: warning: the integers are too coarse; see Rounding error"

fn main() -> u8 {
  // A report comes with the warning if and only if its integers are too coarse.
  claim before report.describe(described) { solve(_) returned described }
  claim (io.print_error(coarse_warning) called) == any solve(_) returned solved {
    Answer { rounding_errors, chosen, search, .. } = solved
    has_large_term(rounding_errors, search.order, chosen.positions, search.grid.at)
  }

  options = cli.read<Options>("weights", prints_help: false) catch e {
    if e.reason is :help { return print(e.help.map(line => "{line}\n").join("")) }
    return cli.report(e)
  }

  solution = solve(options) catch refusal {
    return io.report(refusal.exit_code(), "weights: {system.unquoted_line(refusal.text())}")
  }

  exit_code = print(report.describe(solution))
  Answer { rounding_errors, chosen, search, .. } = solution
  if is_too_coarse(rounding_errors, search.order, chosen.positions, search.grid.at) {
    io.print_error(coarse_warning)
  }

  exit_code
}

// Returns the exit code.
fn print(output: Str) -> u8 {
  io.with_stdout(add => add(output)) catch e {
    return io.report(3, "weights: output was lost: {e}")
  }

  0
}
