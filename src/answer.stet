// The numbers that the command prints. The report only has to write them out.
import big { Integer, power }
import ./accuracy { Accuracy }
import ./coarse { has_large_term, is_too_coarse }
import ./contest { Category }
import ./fixed_point { BadShift, FixedPoint, Logger, are_usable, stands_for }
import ./formula { Formula, Weights, is_ascending }
import ./fraction { Fraction }
import ./ratio { Ratio, over }
import ./search { Search }
import ./sizes { fewest_sensors }
import ./standings { Standings }
import ./stencil { Stencil, stencil_of }

part proofs/printed

// What's printed about one subset of the sensors.
pub data Summary {
  sensors: List<Size>,
  positions: List<Fraction>,
  degree: Int,
  leading_error: Fraction,
  noise_gain: Fraction,
  worst_bias: Fraction?,     // This needs --bound.
  squared_error: Fraction?,  // The square of the total error, which needs --noise.
}

spec fn Summary.is_true_of(self, stencil: Stencil, accuracy: Accuracy) -> Bool {
  stencil.is_exact_to(@degree)
    and @leading_error.value().equals(stencil.error(@degree + 1))
    and @noise_gain.value().equals(stencil.noise_gain())
    and (@worst_bias is none) == (accuracy.bound is none)
    and (@squared_error is none) == (accuracy.bound?.noise is none)
    and (if @worst_bias is some(bias) { bias.value().equals(accuracy.worst_bias(stencil)) })
    and if @squared_error is some(square) { square.value().equals(accuracy.squared_error(stencil)) }
}

// The degree is either the number of sensors, or one less and then the last with no error.
spec fn Summary.is_best(self, search: Search, category: Category) -> Bool {
  search.is_best(@sensors, category)
    and @is_true_of(search.stencil(@sensors), search.accuracy)
    and (@degree == @sensors.size
      or (@degree == @sensors.size - 1 and @leading_error.numerator.value() != 0))
    and @positions.size == @sensors.size
    and every i, sensor in @sensors { search.grid.positions.get(sensor) == @positions[i] }
}

pub spec fn is_outcome(winner: Summary?, search: Search, category: Category) -> Bool {
  if winner is some(summary) {
    summary.is_best(search, category)
  } else {
    search.is_best(none, category)
  }
}

spec fn values(fractions: [Fraction]) -> [Ratio] { fractions.map(fraction => fraction.value()) }

spec fn Summary.with_weights(self, weights: [Ratio], search: Search) -> Stencil {
  stencil_of(values(@positions), weights, search.grid.at.value(), search.order)
}

// Whether `error` is what using the rounded weights adds to the exact ones' error at this degree.
spec fn is_added(error: Ratio, rounded: Stencil, exact: Stencil, degree: Int) -> Bool {
  error.equals(rounded.error(degree).minus(exact.error(degree)))
}

pub type Answer {
  pub readonly search: Search,
  pub readonly standings: Standings,
  pub readonly logger: Logger,
  pub readonly chosen: Summary,
  pub readonly weights: List<Fraction>,  // These are in lowest terms.
  pub readonly fixed: FixedPoint,

  // What the integers add to the weights' error, from degree 1 up to that of the leading error.
  pub readonly rounding_errors: List<Fraction>,
  pub readonly is_too_coarse: Bool,  // If so, the report needs a warning.

  // The sizes that were tested, and the winner at each of them.
  pub readonly fewest: Int,
  pub readonly most: Int,
  pub readonly by_size: List<Summary?>,

  // The winner without each chosen sensor. Losing one that wasn't chosen changes nothing.
  pub readonly fallbacks: List<Summary?>,
}
  claim @search.is_finished(@standings) and @chosen.is_best(@search, :overall)
  claim @standings.tested_count == @search.length()

  // These very weights, at the positions that were given, are exact up to the stated degree, have
  // the stated errors and noise gain, and are as accurate as was asked.
  claim @weights.size == @chosen.positions.size
  claim @chosen.is_true_of(@chosen.with_weights(values(@weights), @search), @search.accuracy)
  claim @search.accuracy.accepts(@chosen.with_weights(values(@weights), @search))

  // Each integer is close to its weight and fits the word, and they aren't all zero.
  claim @fixed.integers.size == @weights.size and are_usable(@fixed.integers, @logger.weight_bits)
  claim every i, integer in @fixed.integers {
    stands_for(integer, @weights[i].value(), @fixed.shift)
  }

  // The scale is the one that was given. If none was, no integer is the word's most negative value,
  // and one of them uses about half of the word.
  claim if @logger.shift is some(shift) { @fixed.shift == shift }
  claim if @logger.shift is none {
    every integer in @fixed.integers { integer.value().abs() < power(2, @logger.weight_bits - 1) }
  }

  claim if @logger.shift is none {
    any integer in @fixed.integers {
      integer.value().abs() >= power(2, @logger.weight_bits - 2) - 1 >= 1
    }
  }

  // At each derivative up to the leading error's, the logger is off by the exact weights' error
  // plus the rounding error.
  claim @rounding_errors.size == @chosen.degree + 1
  claim every i, error in @rounding_errors {
    is_added(
      error.value(),
      @chosen.with_weights(@fixed.values(), @search),
      @chosen.with_weights(values(@weights), @search),
      i + 1,
    )
  }

  claim @is_too_coarse
    == has_large_term(@rounding_errors, @search.order, @chosen.positions, @search.grid.at)

  // Each subset of the working sensors was tested once if it has one of these sizes, and else not.
  claim every subset: List<Size> {
    if is_ascending(subset) and @search.all_work(subset) {
      @standings.tested.count_of(subset) == if @fewest <= subset.size <= @most { 1 } else { 0 }
    }
  }

  claim @fewest >= 0 and @by_size.size == @most - @fewest + 1 and @most <= @search.working.size
  claim every i, winner in @by_size { is_outcome(winner, @search, :of_size(@fewest + i)) }
  claim @fallbacks.size == @chosen.sensors.size
  claim every i, winner in @fallbacks { is_outcome(winner, @search, :without(@chosen.sensors[i])) }

// If some subsets failed only the limit on worst bias, this has the least of theirs.
pub data NoneAccurate { nearest_miss: Fraction? }

// Runs the search.
pub fn find(search: Search, logger: Logger) -> Answer {
  proved require search.is_valid()
  claim if succeeds { result.search == search and result.logger == logger }
  claim if fails NoneAccurate { nearest_miss } {
    search.is_best(none, :overall) and search.is_nearest_miss(nearest_miss)
  }

  claim if fails BadShift { shift, bits, .. } {
    logger.shift == shift and bits == logger.weight_bits
  }

  claim before Search.run(started) { started == search }

  standings = search.run()

  // The nearest miss among the tested subsets is the nearest of all that the search covers.
  proof search.has_nearest_miss(standings)
  chosen = summarize_best(search, standings, :overall)
    else fail NoneAccurate { nearest_miss: standings.nearest_miss }
  formula = Formula(search.grid, search.order, chosen.sensors)
  exact = formula.weights()
  weights = exact.fractions().map(weight => weight.in_lowest_terms())
  proof {
    formula.is_for_its_sensors(search.grid)
    formula.is_at_its_positions(search.grid, exact, values(chosen.positions), values(weights))
    formula.stencil()
      .matches_through(formula.stencil_with(exact), chosen.with_weights(values(weights), search))
    holds_for_match(chosen, search, chosen.with_weights(values(weights), search))
  }

  fixed = if logger.shift is some(shift) {
    FixedPoint.with_shift(exact, logger.weight_bits, shift)
  } else {
    FixedPoint(exact, logger.weight_bits)
  }

  prove every i, integer in fixed.integers {
    stands_for(integer, weights[i].value(), fixed.shift)
  } by {
    stands_for_equal(
      integer,
      over(exact.numerators[i].value(), exact.denominator.value()),
      weights[i].value(),
      fixed.shift,
    )
  }

  rounded = fixed.weights()
  proof formula.is_at_its_positions(search.grid, rounded, values(chosen.positions), fixed.values())
  rounding_errors = find_rounding_errors(formula, rounded, exact, chosen.degree + 1)
  spec integers = chosen.with_weights(fixed.values(), search)
  spec reduced = chosen.with_weights(values(weights), search)
  prove every i, error in rounding_errors { is_added(error.value(), integers, reduced, i + 1) } by {
    is_added_to_match(
      error.value(),
      formula.stencil_with(rounded),
      formula.stencil_with(exact),
      integers,
      reduced,
      i + 1,
    )
  }

  fewest = fewest_sensors(search.order, search.accuracy)
  most = min(search.max_sensors, search.working.size)
  proof search.has_room_for(chosen.sensors)
  prove every subset: List<Size> {
    if search.covers(subset) { subset.size <= most }
  } by {
    search.has_room_for(subset)
  }

  by_size =
    List.filled_by(most - fewest + 1, i => summarize_best(search, standings, :of_size(fewest + i)))
  fallbacks = chosen.sensors.map(sensor => summarize_best(search, standings, :without(sensor)))
  Answer {
    search,
    standings,
    logger,
    chosen,
    weights,
    fixed,
    rounding_errors,
    is_too_coarse: is_too_coarse(rounding_errors, search.order, chosen.positions, search.grid.at),
    fewest,
    most,
    by_size,
    fallbacks,
  }
}

fn find_rounding_errors(
  formula: Formula,
  rounded: Weights,
  exact: Weights,
  count: Size,
) -> List<Fraction> {
  claim result.size == count
  claim every i, error in result {
    is_added(error.value(), formula.stencil_with(rounded), formula.stencil_with(exact), i + 1)
  }

  List.filled_by(count, i => {
    (total, own) = (formula.error_term(rounded, i + 1), formula.error_term(exact, i + 1))
    proof ratio.equal_differences(
      total.value(),
      own.value(),
      formula.stencil_with(rounded).error(i + 1),
      formula.stencil_with(exact).error(i + 1),
    )
    total.sub(own)
  })
}

fn summarize_best(search: Search, standings: Standings, category: Category) -> Summary? {
  proved require search.is_finished(standings)
  claim is_outcome(result, search, category)

  sensors = try search.best(standings, category)
  formula = Formula(search.grid, search.order, sensors)
  proof formula.is_for_its_sensors(search.grid)
  degree = formula.degree()
  leading_error = formula.leading_error()
  proof ratio.zero_is_zero(leading_error.value(), formula.stencil().error(degree + 1))
  positions = sensors.map(sensor => search.grid.positions[sensor])
  worst_bias = search.accuracy.bound?.worst_bias(formula, search.accuracy.degree + 1)
  squared_error = search.accuracy.bound?.squared_error(formula, search.accuracy.degree + 1)
  Summary {
    sensors,
    positions,
    degree,
    leading_error,
    noise_gain: formula.noise_gain(),
    worst_bias,
    squared_error,
  }
}
