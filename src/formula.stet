// The finite-difference formula of one subset of the sensors: its weights, accuracy and noise gain.
import big { Integer }
import ./fornberg { Table }
import ./fraction { Fraction }
import ./grid { Grid }

// Which derivative is wanted. 1 is the slope.
pub type Order = Int where it >= 1

// One weight for each sensor of a formula, over a common denominator.
pub data Weights { numerators: List<Integer>, denominator: Integer }
  where not denominator.negative and denominator.magnitude.limbs.size > 0

pub fn Weights.fractions(self) -> List<Fraction> {
  @numerators.map(numerator => Fraction(numerator, @denominator))
}

// The variance of the estimate, when each reading has independent noise of variance 1.
pub fn Weights.noise_gain(self) -> Fraction {
  var squares = Integer.from_int(0)
  for numerator in @numerators { squares = squares.add(numerator.mul(numerator)) }
  Fraction(squares, @denominator.mul(@denominator))
}

pub type Formula {
  pub readonly sensors: List<Size>,  // These are indexes into the grid.
  pub readonly order: Order,
  steps_per_unit: Integer,
  table: Table,
}

pub fn Formula.new(grid: Grid, order: Order, sensors: [Size]) -> Formula {
  var formula = Formula {
    sensors: [],
    order,
    steps_per_unit: grid.steps_per_unit,
    table: Table(order),
  }

  for sensor in sensors { formula.add(grid, sensor) }
  formula
}

pub fn Formula.add(edit self, grid: Grid, sensor: Size) {
  @table.add(grid.nodes[sensor])
  @sensors.push(sensor)
}

// With no more sensors than its order, a formula's weights are all zero.
pub fn Formula.has_enough_sensors(self) -> Bool { @table.nodes.size > @order }

// No two of the sensors may be at the same position.
pub fn Formula.weights(self) -> Weights {
  per_unit = @steps_per_unit.pow(@order)
  factor = if @table.denominator.negative { per_unit.neg() } else { per_unit }
  numerators = @table.numerators(factor)
  Weights { numerators, denominator: @table.denominator.abs() }
}

// The highest degree up to which the weights differentiate every polynomial without error.
pub fn Formula.degree(self) -> Int { @table.degree() }

// The first term of the estimate's error is this, times the derivative of order `degree() + 1`.
pub fn Formula.leading_error(self) -> Fraction { @error_term(@weights(), @degree() + 1) }

// The error that `weights` make, at this formula's sensors, on (x - at)^power / power!. In the
// error's Taylor series, that's the coefficient of the derivative of order `power`.
pub fn Formula.error_term(self, weights: Weights, power: Size) -> Fraction {
  require weights.numerators.size == @table.nodes.size

  var estimate = Integer.from_int(0)
  for i, node in @table.nodes {
    estimate = estimate.add(weights.numerators[i].mul(node.pow(power)))
  }

  var denominator = weights.denominator.mul(@steps_per_unit.pow(power))
  for factor in 2..=power { denominator = denominator.mul_int(factor) }
  Fraction(if power == @order { estimate.sub(denominator) } else { estimate }, denominator)
}
