// The finite-difference formula of one subset of the sensors: its weights, accuracy and noise gain.
import big { Integer }
import ./fornberg { Table }
import ./fraction { Fraction }
import ./grid { Grid }
import ./polynomial { derivative_at_zero, total, weighted_sum }

// Which derivative is wanted. 1 is the slope.
pub type Order = Int where it >= 1

// One weight for each sensor of a formula, over a common denominator.
pub data Weights { numerators: List<Integer>, denominator: Integer }
  where not denominator.negative and not denominator.is_zero()

pub spec fn Weights.are_all_zero(self) -> Bool {
  every numerator in @numerators { numerator.value() == 0 }
}

pub fn Weights.fractions(self) -> List<Fraction> {
  @numerators.map(numerator => Fraction(numerator, @denominator))
}

// The variance of the estimate, when each reading has independent noise of variance 1.
pub fn Weights.noise_gain(self) -> Fraction {
  claim result.numerator.value() == @numerators.sum(n => n.value() * n.value())
  claim result.denominator.value() == @denominator.value() * @denominator.value()

  var squares = Integer.from_int(0)
  for numerator in @numerators { squares = squares.add(numerator.mul(numerator)) }

  Fraction(squares, @denominator.mul(@denominator))
}

pub type Formula {
  pub readonly sensors: List<Size>,  // These are indexes into the grid.
  pub readonly order: Order,
  steps_per_unit: Integer,
  table: Table,
}
  claim @table.order == @order

// Whether the formula's nodes are those of its sensors.
pub spec fn Formula.is_on(self, grid: Grid) -> Bool {
  @steps_per_unit == grid.steps_per_unit
    and @table.nodes.size == @sensors.size
    and every i, sensor in @sensors { grid.nodes.get(sensor) == @table.nodes[i] }
}

pub fn Formula.new(grid: Grid, order: Order, sensors: [Size]) -> Formula {
  claim result.is_on(grid) and result.order == order and result.sensors == sensors

  var formula = Formula {
    sensors: [],
    order,
    steps_per_unit: grid.steps_per_unit,
    table: Table(order),
  }

  for sensor in sensors { formula.add(grid, sensor) }

  formula
}

pub fn Formula.add(edit self, grid: Grid, sensor: Size) {
  claim @sensors == old @sensors + [sensor] and @order == old @order
  claim if (old self).is_on(grid) { @is_on(grid) }

  @table.add(grid.nodes[sensor])
  @sensors.push(sensor)
}

// With no more sensors than its order, a formula's weights are all zero.
pub fn Formula.has_enough_sensors(self) -> Bool { @table.nodes.size > @order }

// No two of the sensors may be at the same position.
pub fn Formula.weights(self) -> Weights {
  // The weights differentiate every polynomial up to the stated degree without error. Here p is a
  // polynomial in grid steps, so the chain rule gives a factor of steps_per_unit for each order.
  claim every p: List<Integer> {
    if p.size - 1 <= @degree() {
      weighted_sum(result.numerators, @table.nodes, p)
        == result.denominator.value() * big.power(@steps_per_unit.value(), @order)
          * derivative_at_zero(p, @order)
    }
  }

  claim result.numerators.size == @table.nodes.size and total(result.numerators) == 0

  per_unit = @steps_per_unit.pow(@order)
  factor = if @table.denominator.negative { per_unit.neg() } else { per_unit }
  numerators = @table.numerators(factor)
  Weights { numerators, denominator: @table.denominator.abs() }
}

// The highest degree up to which the weights differentiate every polynomial without error.
pub fn Formula.degree(self) -> Int { @table.degree() }

// The first term of the estimate's error is this, times the derivative of order `degree() + 1`.
pub fn Formula.leading_error(self) -> Fraction { @error_term(@weights(), @degree() + 1) }

// The error that `weights` make, at this formula's sensors, on (x - at)^power / power!. In the
// error's Taylor series, that's the coefficient of the derivative of order `power`.
pub fn Formula.error_term(self, weights: Weights, power: Size) -> Fraction {
  require weights.numerators.size == @table.nodes.size

  var estimate = Integer.from_int(0)
  for i, node in @table.nodes {
    estimate = estimate.add(weights.numerators[i].mul(node.pow(power)))
  }

  var denominator = weights.denominator.mul(@steps_per_unit.pow(power))
  for factor in 2..=power { denominator = denominator.mul_int(factor) }
  Fraction(if power == @order { estimate.sub(denominator) } else { estimate }, denominator)
}
