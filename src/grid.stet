// Puts the sensors on a grid of whole numbers, whose 0 is where the derivative is wanted.
import big { Integer }
import ./fraction { Fraction, divide_exactly }

// Sensor i is at positions[i], which is at + nodes[i] / steps_per_unit.
pub type Grid {
  pub readonly positions: List<Fraction>,
  pub readonly at: Fraction,
  pub readonly nodes: List<Integer>,
  pub readonly steps_per_unit: Integer,
}

pub fn Grid.new(positions: [Fraction], at: Fraction) -> Grid {
  offsets = positions.map(position => position.sub(at))

  // This is the least common multiple of the offsets' denominators.
  var steps_per_unit = Integer.from_int(1)
  for offset in offsets {
    in_steps = Fraction(offset.numerator.mul(steps_per_unit), offset.denominator)
    steps_per_unit = steps_per_unit.mul(in_steps.in_lowest_terms().denominator)
  }

  nodes = offsets.map(offset => {
    divide_exactly(offset.numerator.mul(steps_per_unit), offset.denominator)
  })

  Grid { positions, at, nodes, steps_per_unit }
}
