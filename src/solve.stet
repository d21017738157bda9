// Gets from the options to the answer. The claims here tie that answer to the command line.
import ./answer { Answer, NoneAccurate, Summary, is_outcome }
import ./contest { Category }
import ./fixed_point { BadShift, Logger }
import ./layout { is_among }
import ./options { Options }
import ./plan { plan }
import ./refusal { Refusal, found_nothing }
import ./search { Search }
import ./sizes { limit_leaves_some_out }

spec fn uses_working_sensors(winner: Summary?, options: Options) -> Bool {
  summary = winner else return true
  every position in summary.positions {
    options.positions.has(position) and not is_among(position, options.failed)
  }
}

proof fn any_winner_works(options: Options, search: Search, winner: Summary?, category: Category) {
  require options.ask_for(search), is_outcome(winner, search, category)
  claim uses_working_sensors(winner, options)

  if winner is some(summary) {
    prove every sensor in summary.sensors {
      sensor < options.positions.size and not is_among(options.positions[sensor], options.failed)
    }
  }
}

pub fn solve(options: Options) -> Answer {
  claim if succeeds { options.ask_for(result.search) }
  claim if succeeds {
    result.logger.weight_bits == options.weight_bits
      and result.logger.sample_bits == options.sample_bits
  }

  // The integers are on the scale that was given, and no other.
  claim if succeeds { result.logger.shift == options.shift }
  claim if succeeds and options.shift is some(given) { result.fixed.shift == given }

  // Each position that's printed was given, and hasn't failed.
  claim if succeeds { uses_working_sensors(result.chosen, options) } by {
    any_winner_works(options, result.search, result.chosen, :overall)
  }

  claim if succeeds {
    every i, winner in result.by_size { uses_working_sensors(winner, options) }
  } by {
    any_winner_works(options, result.search, winner, :of_size(result.fewest + i))
  }

  claim if succeeds {
    every i, winner in result.fallbacks { uses_working_sensors(winner, options) }
  } by {
    any_winner_works(options, result.search, winner, :without(result.chosen.sensors[i]))
  }

  // A search that was planned is refused only for a --shift that was given, or if no subset of the
  // tested sizes is accurate enough.
  claim if plan(options) returns search {
    succeeds or fails :bad_shift(_) or search.is_best(none, :overall)
  }

  claim if fails :bad_shift(reason) { options.shift == reason.shift }

  // A refusal for accuracy offers the least worst bias of those that failed only --max-bias, if any
  // did.
  claim if plan(options) returns search {
    if fails :not_accurate(_, _, least) { search.is_nearest_miss(least) }
  }

  // Raising --max-sensors is advised only if that would test more subsets.
  claim if fails :not_accurate(_, some(most), _) {
    options.search_length(most) < options.search_length(options.working_count())
  } by {
    if fails :not_accurate(_, some(most), _) {
      limit_leaves_some_out(options.working_count(), options.fewest_sensors(), most)
    }
  }

  search = plan(options)
  Options { weight_bits, sample_bits, shift, .. } = options
  answer.find(search, Logger { weight_bits, sample_bits, shift }) catch e {
    match e {
      NoneAccurate(missed) => {
        Search { accuracy, working, max_sensors, .. } = search
        fail found_nothing(accuracy, working.size, max_sensors, missed.nearest_miss)
      }
      BadShift(reason) => fail Refusal.bad_shift(reason)
    }
  }
}
