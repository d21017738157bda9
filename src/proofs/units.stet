// Why sums of whole numbers on the grid give a stencil's errors and noise gain.
part of formula

spec fn are_on_grid(
  taps: [Tap],
  numerators: [Int],
  denominator: Int,
  nodes: [Integer],
  steps: Int,
) -> Bool {
  denominator > 0
    and steps > 0
    and taps.size == numerators.size <= nodes.size
    and every i, tap in taps {
      tap == Tap { offset: over(nodes[i].value(), steps), weight: over(numerators[i], denominator) }
    }
}

proof fn raised_on_grid(node: Int, steps: Int, exponent: Int) {
  require steps > 0
  claim raised(over(node, steps), exponent) == over(power(node, exponent), power(steps, exponent))

  if exponent > 0 { raised_on_grid(node, steps, exponent - 1) }
}

proof fn add_over(sum: Ratio, term: Ratio, a: Int, b: Int, denominator: Int) {
  require denominator > 0, sum.equals(over(a, denominator)), term == over(b, denominator)
  claim sum.plus(term).equals(over(a + b, denominator))
}

proof fn moment_on_grid(
  taps: [Tap],
  numerators: [Int],
  denominator: Int,
  nodes: [Integer],
  steps: Int,
  exponent: Int,
) {
  require are_on_grid(taps, numerators, denominator, nodes, steps)
  claim moment(taps, exponent)
    .equals(over(power_sum(numerators, nodes, exponent), denominator * power(steps, exponent)))

  if taps.last() is some(tap) {
    last = taps.size - 1
    moment_on_grid(taps[..last], numerators[..last], denominator, nodes, steps, exponent)
    raised_on_grid(nodes[last].value(), steps, exponent)
    add_over(
      moment(taps[..last], exponent),
      tap.weight.times(raised(tap.offset, exponent)),
      power_sum(numerators[..last], nodes, exponent),
      numerators[last] * power(nodes[last].value(), exponent),
      denominator * power(steps, exponent),
    )
  }
}

proof fn error_from_moment(stencil: Stencil, degree: Int, sum: Int, denominator: Int) {
  require denominator > 0, moment(stencil.taps, degree).equals(over(sum, denominator))

  scaled = denominator * factorial(degree)
  claim stencil.error(degree)
    .equals(over(if degree == stencil.order { sum - scaled } else { sum }, scaled))
}

proof fn error_on_grid(
  numerators: [Int],
  denominator: Int,
  nodes: [Integer],
  steps: Int,
  order: Int,
  degree: Int,
) {
  require denominator > 0, steps > 0, numerators.size == nodes.size

  sum = power_sum(numerators, nodes, degree)
  scaled = denominator * power(steps, degree) * factorial(degree)
  claim on_grid(numerators, denominator, nodes, steps, order)
    .error(degree)
    .equals(over(if degree == order { sum - scaled } else { sum }, scaled))

  stencil = on_grid(numerators, denominator, nodes, steps, order)
  moment_on_grid(stencil.taps, numerators, denominator, nodes, steps, degree)
  error_from_moment(stencil, degree, sum, denominator * power(steps, degree))
}

spec fn absolute_power_sum(weights: [Int], nodes: [Integer], exponent: Int) -> Int {
  last = weights.size - 1
  if not (0 <= last < nodes.size) { return 0 }
  absolute_power_sum(weights[..last], nodes, exponent)
    + (weights[last] * power(nodes[last].value(), exponent)).abs()
}

proof fn size_of_power(base: Int, exponent: Int) {
  claim power(base, exponent).abs() == power(base.abs(), exponent)

  if exponent > 0 { size_of_power(base, exponent - 1) }
}

proof fn absolute_moment_on_grid(
  taps: [Tap],
  numerators: [Int],
  denominator: Int,
  nodes: [Integer],
  steps: Int,
  exponent: Int,
) {
  require are_on_grid(taps, numerators, denominator, nodes, steps)
  claim absolute_moment(taps, exponent).equals(
    over(absolute_power_sum(numerators, nodes, exponent), denominator * power(steps, exponent))
  )

  if taps.last() is some(tap) {
    last = taps.size - 1
    absolute_moment_on_grid(taps[..last], numerators[..last], denominator, nodes, steps, exponent)
    raised_on_grid(nodes[last].value().abs(), steps, exponent)
    size_of_power(nodes[last].value(), exponent)
    add_over(
      absolute_moment(taps[..last], exponent),
      tap.weight.abs().times(raised(tap.offset.abs(), exponent)),
      absolute_power_sum(numerators[..last], nodes, exponent),
      (numerators[last] * power(nodes[last].value(), exponent)).abs(),
      denominator * power(steps, exponent),
    )
  }
}

proof fn bias_gain_on_grid(
  numerators: [Int],
  denominator: Int,
  nodes: [Integer],
  steps: Int,
  order: Int,
  degree: Int,
) {
  require denominator > 0, steps > 0, numerators.size == nodes.size

  stencil = on_grid(numerators, denominator, nodes, steps, order)
  scaled = denominator * power(steps, degree) * factorial(degree)
  claim stencil.bias_gain(degree)
    .equals(over(absolute_power_sum(numerators, nodes, degree), scaled))

  absolute_moment_on_grid(stencil.taps, numerators, denominator, nodes, steps, degree)
}

proof fn squares_on_grid(
  taps: [Tap],
  numerators: [Int],
  denominator: Int,
  nodes: [Integer],
  steps: Int,
) {
  require are_on_grid(taps, numerators, denominator, nodes, steps)
  claim squares(taps).equals(over(numerators.sum(n => n * n), denominator * denominator))

  if taps.last() is some(tap) {
    last = taps.size - 1
    squares_on_grid(taps[..last], numerators[..last], denominator, nodes, steps)
  }
}

// The table's weights are the recurrence's, though its denominator may be smaller.
proof fn column_matches(
  numerators: [Integer],
  denominator: Int,
  nodes: [Integer],
  steps: Int,
  order: Int,
) {
  require numerators.size == nodes.size, steps > 0, denominator > 0, full_denominator(nodes) != 0
  require is_column(numerators, nodes, order, power(steps, order) * denominator)
  claim on_grid(values(numerators), denominator, nodes, steps, order)
    .matches(stencil_at(nodes, steps, order))
}

proof fn error_up_to_size(nodes: [Integer], steps: Int, order: Int, degree: Int) {
  require full_denominator(nodes) != 0, steps > 0, 0 <= degree <= nodes.size
  claim (stencil_at(nodes, steps, order).error(degree).numerator == 0)
    == (degree <= exact_degree(nodes, order))

  factor = unit_factor(nodes, steps, order)
  numerators = column(nodes, order, factor)
  denominator = full_denominator(nodes).abs()
  error_on_grid(numerators, denominator, nodes, steps, order, degree)
  fornberg.column_on_power(nodes, order, factor, degree)
  sum = power_sum(numerators, nodes, degree)
  scaled = denominator * power(steps, degree) * factorial(degree)
  prove scaled > 0
  excess = if degree == order { sum - scaled } else { sum }
  ratio.zero_is_zero(stencil_at(nodes, steps, order).error(degree), over(excess, scaled))
}

proof fn zero_weights_give_zero(numerators: [Int], nodes: [Integer], exponent: Int) {
  claim if every numerator in numerators { numerator == 0 } {
    power_sum(numerators, nodes, exponent) == 0
  }

  if numerators.size > 0 {
    zero_weights_give_zero(numerators[..numerators.size - 1], nodes, exponent)
  }
}

// Weights that were all zero wouldn't be exact for the power of their own order.
proof fn some_weight_is_not_zero(
  numerators: [Int],
  denominator: Int,
  nodes: [Integer],
  steps: Int,
  order: Int,
) {
  require numerators.size == nodes.size > order >= 0,
    steps > 0,
    denominator > 0,
    full_denominator(nodes) != 0
  require on_grid(numerators, denominator, nodes, steps, order)
    .matches(stencil_at(nodes, steps, order))
  claim any numerator in numerators { numerator != 0 }

  error_up_to_size(nodes, steps, order, order)
  error_on_grid(numerators, denominator, nodes, steps, order, order)
  on_grid(numerators, denominator, nodes, steps, order)
    .has_same_error(stencil_at(nodes, steps, order), order)
  zero_weights_give_zero(numerators, nodes, order)
}

pub proof fn Formula.is_for_its_sensors(self, grid: Grid) {
  claim if @is_on(grid) { @stencil() == stencil_for(grid, @order, @sensors) }
  claim if @is_on(grid) and are_distinct(grid.positions) and is_ascending(@sensors) {
    @has_weights()
  }

  unfold stencil_for(grid, @order, @sensors)
  if @is_on(grid) and are_distinct(grid.positions) and is_ascending(@sensors) {
    prove every j in 0..@sensors.size {
      every i in 0..j { @table.nodes[i].value() != @table.nodes[j].value() }
    } by {
      grid.nodes_differ(@sensors[i], @sensors[j])
    }

    fornberg.distinct_nodes_have_weights(@table.nodes)
  }
}

// A formula on the grid is the same as one at the positions that were given, with any fractions
// that equal its weights.
pub proof fn Formula.is_at_its_positions(
  self,
  grid: Grid,
  weights: Weights,
  positions: [Ratio],
  fractions: [Ratio],
) {
  require @is_on(grid), positions.size == fractions.size == weights.numerators.size == @sensors.size
  require every i, sensor in @sensors {
    grid.positions.get(sensor) is some(position) and positions[i] == position.value()
  }

  require every i, fraction in fractions {
    fraction.equals(over(weights.numerators[i].value(), weights.denominator.value()))
  }

  claim @stencil_with(weights).matches(stencil_of(positions, fractions, grid.at.value(), @order))
}
