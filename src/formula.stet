// The finite-difference formula of one subset of the sensors: its weights, accuracy and noise gain.
import big { Integer, power }
import ./fornberg { Table, column, full_denominator, exact_degree, is_column }
import ./fraction { Fraction }
import ./grid { Grid, are_distinct }
import ./polynomial { derivative_at_zero, factorial, power_sum, total, values, weighted_sum }
import ./ratio { Ratio, over }
import ./stencil { Stencil, Tap, absolute_moment, moment, raised, squares, stencil_of }

part proofs/units

// Which derivative is wanted. 1 is the slope.
pub type Order = Int where it >= 1

// One weight for each sensor of a formula, over a common denominator.
pub data Weights { numerators: List<Integer>, denominator: Integer }
  where not denominator.negative and not denominator.is_zero()

pub spec fn Weights.are_all_zero(self) -> Bool {
  every numerator in @numerators { numerator.value() == 0 }
}

pub fn Weights.fractions(self) -> List<Fraction> {
  claim result.size == @numerators.size
  claim every i, weight in result {
    weight.value() == over(@numerators[i].value(), @denominator.value())
  }

  @numerators.map(numerator => Fraction(numerator, @denominator))
}

// The variance of the estimate, when each reading has independent noise of variance 1.
pub fn Weights.noise_gain(self) -> Fraction {
  claim result.numerator.value() == values(@numerators).sum(n => n * n)
  claim result.denominator.value() == @denominator.value() * @denominator.value()

  var squares = Integer.from_int(0)
  for numerator in @numerators { squares = squares.add(numerator.mul(numerator)) }

  Fraction(squares, @denominator.mul(@denominator))
}

pub type Formula {
  pub readonly sensors: List<Size>,  // These are indexes into the grid.
  pub readonly order: Order,
  steps_per_unit: Integer,
  table: Table,
}
  claim @table.order == @order and @table.nodes.size == @sensors.size
  claim @steps_per_unit.value() > 0

spec fn on_grid(
  numerators: [Int],
  denominator: Int,
  nodes: [Integer],
  steps: Int,
  order: Int,
) -> Stencil {
  taps = range_list(0, min(numerators.size, nodes.size)).map(i => {
    Tap { offset: over(nodes[i].value(), steps), weight: over(numerators[i], denominator) }
  })

  Stencil { taps, order }
}

// This turns weights per grid step into weights per unit, over a positive denominator.
spec fn unit_factor(nodes: [Integer], steps: Int, order: Int) -> Int {
  if full_denominator(nodes) < 0 { -power(steps, order) } else { power(steps, order) }
}

// The weights that Fornberg's recurrence defines for these nodes.
spec fn stencil_at(nodes: [Integer], steps: Int, order: Int) -> Stencil {
  numerators = column(nodes, order, unit_factor(nodes, steps, order))
  on_grid(numerators, full_denominator(nodes).abs(), nodes, steps, order)
}

// The same for a subset of the sensors, whether or not any code has worked them out.
pub spec fn stencil_for(grid: Grid, order: Int, sensors: [Size]) -> Stencil {
  opaque
  zero = Integer { negative: false, magnitude: big.Nat { limbs: [] } }
  stencil_at(
    sensors.map(sensor => grid.node_of(sensor) else zero),
    grid.steps_per_unit.value(),
    order,
  )
}

// A subset lists its sensors' indexes in this order, so that it has just one spelling.
pub spec fn is_ascending(sensors: [Size]) -> Bool {
  every j in 0..sensors.size {
    every i in 0..j { sensors[i] < sensors[j] }
  }
}

pub spec fn Formula.stencil(self) -> Stencil {
  stencil_at(@table.nodes, @steps_per_unit.value(), @order)
}

// The formula's sensors, with other weights.
pub spec fn Formula.stencil_with(self, weights: Weights) -> Stencil {
  numerators = values(weights.numerators)
  on_grid(numerators, weights.denominator.value(), @table.nodes, @steps_per_unit.value(), @order)
}

// Whether no two of the sensors are at the same position.
pub spec fn Formula.has_weights(self) -> Bool { full_denominator(@table.nodes) != 0 }

// Whether the formula's nodes are those of its sensors.
pub spec fn Formula.is_on(self, grid: Grid) -> Bool {
  @steps_per_unit == grid.steps_per_unit
    and @table.nodes.size == @sensors.size
    and every i, sensor in @sensors { grid.node_of(sensor) == @table.nodes[i] }
}

pub fn Formula.new(grid: Grid, order: Order, sensors: [Size]) -> Formula {
  claim result.is_on(grid) and result.order == order and result.sensors == sensors

  var formula = Formula {
    sensors: [],
    order,
    steps_per_unit: grid.steps_per_unit,
    table: Table(order),
  }

  for sensor in sensors { formula.add(grid, sensor) }

  formula
}

pub fn Formula.add(edit self, grid: Grid, sensor: Size) {
  proved require @is_on(grid)
  claim @sensors == old @sensors + [sensor] and @order == old @order and @is_on(grid)

  point = grid.point_of(sensor)
  gaps = @sensors.map(earlier => grid.lattice.gap(grid.point_of(earlier), point))
  @table.add(point.node, gaps, grid.lattice.stride)
  @sensors.push(sensor)
}

// With no more sensors than its order, a formula's weights are all zero.
pub fn Formula.has_enough_sensors(self) -> Bool { @table.nodes.size > @order }

// No two of the sensors may be at the same position.
pub fn Formula.weights(self) -> Weights {
  // The weights differentiate every polynomial up to the stated degree without error. Here p is a
  // polynomial in grid steps, so the chain rule gives a factor of steps_per_unit for each order.
  claim every p: List<Integer> {
    if p.size - 1 <= @degree() {
      weighted_sum(result.numerators, @table.nodes, p)
        == result.denominator.value() * power(@steps_per_unit.value(), @order)
          * derivative_at_zero(p, @order)
    }
  }

  claim result.numerators.size == @table.nodes.size and total(result.numerators) == 0
  claim @stencil_with(result).matches(@stencil()) and @has_weights()
  claim if @has_enough_sensors() { not result.are_all_zero() } by {
    some_weight_is_not_zero(
      values(result.numerators),
      result.denominator.value(),
      @table.nodes,
      @steps_per_unit.value(),
      @order,
    )
  }

  per_unit = @steps_per_unit.pow(@order)
  factor = if @table.denominator.negative { per_unit.neg() } else { per_unit }
  numerators = @table.numerators(factor)
  denominator = @table.denominator.abs()
  proof column_matches(
    numerators,
    denominator.value(),
    @table.nodes,
    @steps_per_unit.value(),
    @order,
  )
  Weights { numerators, denominator }
}

// The highest degree up to which the weights differentiate every polynomial without error.
pub fn Formula.degree(self) -> Int {
  claim @sensors.size - 1 <= result <= @sensors.size
  claim every degree in 0..=@sensors.size {
    if @has_weights() {
      (@stencil().error(degree).numerator == 0) == (degree <= result)
    }
  } by {
    error_up_to_size(@table.nodes, @steps_per_unit.value(), @order, degree)
  }

  @table.degree()
}

pub fn Formula.noise_gain(self) -> Fraction {
  claim result.value().equals(@stencil().noise_gain()) and @has_weights()

  weights = @weights()
  proof squares_on_grid(
    @stencil_with(weights).taps,
    values(weights.numerators),
    weights.denominator.value(),
    @table.nodes,
    @steps_per_unit.value(),
  )
  proof @stencil_with(weights).has_same_gain(@stencil())
  weights.noise_gain()
}

// The first term of the estimate's error is this, times the derivative of order `degree() + 1`.
pub fn Formula.leading_error(self) -> Fraction {
  claim result.value().equals(@stencil().error(@degree() + 1))

  weights = @weights()
  proof @stencil_with(weights).has_same_error(@stencil(), @degree() + 1)
  @error_term(weights, @degree() + 1)
}

// The error that `weights` make, at this formula's sensors, on (x - at)^degree / degree!. In the
// error's Taylor series, that's the coefficient of the derivative of that order.
pub fn Formula.error_term(self, weights: Weights, degree: Size) -> Fraction {
  require weights.numerators.size == @table.nodes.size
  claim result.value().equals(@stencil_with(weights).error(degree))

  spec numerators = values(weights.numerators)
  var estimate = Integer.from_int(0)
  for i, node in @table.nodes {
    invariant estimate.value() == power_sum(numerators[..i], @table.nodes, degree)

    estimate = estimate.add(weights.numerators[i].mul(node.pow(degree)))
  }

  denominator = weights.denominator.mul(@steps_per_unit.pow(degree)).mul(factorial_of(degree))
  proof error_on_grid(
    numerators,
    weights.denominator.value(),
    @table.nodes,
    @steps_per_unit.value(),
    @order,
    degree,
  )
  Fraction(if degree == @order { estimate.sub(denominator) } else { estimate }, denominator)
}

// The worst bias is this, times a bound on the size of the profile's derivative of that order.
pub fn Formula.bias_gain(self, degree: Size) -> Fraction {
  claim result.value().equals(@stencil().bias_gain(degree))

  weights = @weights()
  spec numerators = values(weights.numerators)
  var sum = Integer.from_int(0)
  for i, node in @table.nodes {
    invariant sum.value() == absolute_power_sum(numerators[..i], @table.nodes, degree)

    sum = sum.add(weights.numerators[i].mul(node.pow(degree)).abs())
  }

  proof bias_gain_on_grid(
    numerators,
    weights.denominator.value(),
    @table.nodes,
    @steps_per_unit.value(),
    @order,
    degree,
  )
  gain =
    Fraction(sum, weights.denominator.mul(@steps_per_unit.pow(degree)).mul(factorial_of(degree)))
  proof @stencil_with(weights).has_same_bias_gain(@stencil(), degree)
  proof ratio.equals_is_transitive(
    gain.value(),
    @stencil_with(weights).bias_gain(degree),
    @stencil().bias_gain(degree),
  )
  gain
}

fn factorial_of(n: Size) -> Integer {
  claim result.value() == factorial(n)

  var product = Integer.from_int(1)
  for done in 0..n { product = product.mul_int(done + 1) }

  product
}
