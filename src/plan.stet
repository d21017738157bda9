// Turns the options into a search, or refuses them before any subset is tested.
import big { Integer }
import ./accuracy { Accuracy }
import ./bound { Bound }
import ./fixed_point { Shift }
import ./grid { Grid }
import ./layout { first_repeat, middle, working_sensors }
import ./options { Options }
import ./refusal { Refusal, found_nothing }
import ./search { Search }
import ./sizes { count_subsets, default_max_sensors, fewest_sensors, has_subsets }

// A longer search would look like a hang, so it has to be asked for with --max-sensors.
const max_unasked_subsets = 100_000_000

// The defaults count the failed sensors too, so that --failed gives the very subset that was
// offered for that failure.
pub fn plan(options: Options) -> Search {
  claim options.are_workable() == (succeeds or fails :too_long(_, _) | :not_accurate(_, _, _))
  claim if succeeds { options.ask_for(result) and result.is_valid() }
  claim if succeeds {
    result.length() == options.search_length(result.max_sensors) > 0
  }

  // A search is skipped only if it has nothing to test.
  claim if fails :not_accurate(_, _, least) {
    least is none and options.search_length(options.max_sensors else options.working_count()) == 0
  }

  claim if fails :not_accurate(_, some(most), _) {
    most < options.working_count() and options.fewest_sensors() <= options.working_count()
  }

  // Only a default search is refused for its length, and just if it's over the limit.
  claim if succeeds and options.max_sensors is none { result.length() <= 100_000_000 }
  claim if fails :too_long(subsets, max_sensors) {
    options.max_sensors is none
      and default_max_sensors returned max_sensors
      and subsets.value() == options.search_length(max_sensors) > 100_000_000
  }

  positions = options.positions
  if first_repeat(positions) is some(position) { fail Refusal.repeated_position(position) }

  working = working_sensors(positions, options.failed)
  order = options.derivative
  if working.size <= order { fail Refusal.too_few_sensors }

  bound = options.bound.map(size => Bound(size, options.max_bias, options.noise))
  accuracy = Accuracy {
    degree: options.degree else (order + 1),
    max_error: options.max_error,
    bound,
  }

  max_sensors = options.max_sensors else default_max_sensors(positions.size, order, accuracy)
  fewest = fewest_sensors(order, accuracy)
  proof has_subsets(working.size, fewest, max_sensors)
  if min(max_sensors, working.size) < fewest {
    fail found_nothing(accuracy, working.size, max_sensors, none)
  }

  if options.max_sensors is none {
    subsets = count_subsets(working.size, fewest, max_sensors)
    if subsets.compare(Integer.from_int(max_unasked_subsets)) > 0 {
      fail Refusal.too_long(subsets, max_sensors)
    }
  }

  grid = Grid(positions, options.at else middle(positions), working)
  Search { grid, order, accuracy, working, max_sensors }
}

// The search is the same whatever --shift is, and it alone decides which sensors are chosen.
pub proof fn shift_changes_no_search(options: Options, shift: Shift?) {
  claim if plan(options) returns search { plan(Options { ..options, shift }) returns search }
}
