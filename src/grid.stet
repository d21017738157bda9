// Puts the sensors on a grid of whole numbers, whose 0 is where the derivative is wanted.
import big { Integer }
import ./fraction { Fraction, divide_exactly }
import ./ratio { over }

// Sensor i is at positions[i], which is at + nodes[i] / steps_per_unit. A failed sensor has no
// node, so its digits can't make the other nodes longer.
pub type Grid {
  pub readonly positions: List<Fraction>,
  pub readonly at: Fraction,
  pub readonly nodes: List<Integer?>,
  pub readonly steps_per_unit: Integer,
}
  claim @steps_per_unit.value() > 0 and @nodes.size == @positions.size
  claim every i, entry in @nodes {
    if entry is some(node) { is_offset(node, @steps_per_unit, @positions[i], @at) }
  }

// Whether node / steps is position - at.
spec fn is_offset(node: Integer, steps: Integer, position: Fraction, at: Fraction) -> Bool {
  over(node.value(), steps.value()).equals(position.value().minus(at.value()))
}

pub spec fn Grid.node(self, sensor: Int) -> Integer? { try @nodes.get(sensor) }

pub spec fn are_distinct(positions: [Fraction]) -> Bool {
  every j in 0..positions.size {
    every i in 0..j { not positions[i].equals(positions[j]) }
  }
}

pub proof fn Grid.nodes_differ(self, i: Int, j: Int) {
  require are_distinct(@positions), 0 <= i < j < @nodes.size
  claim if @nodes[i] is some(a) and @nodes[j] is some(b) { a.value() != b.value() }

  if @nodes[i] is some(a) and @nodes[j] is some(b) and a.value() == b.value() {
    (first, second) = (@positions[i].value(), @positions[j].value())
    ratio.cancel_subtraction(first, second, @at.value())
  }
}

pub fn Grid.new(positions: [Fraction], at: Fraction, working: [Size]) -> Grid {
  claim result.positions == positions and result.at == at

  // This is the least common multiple of the offsets' denominators.
  var steps_per_unit = Integer.from_int(1)
  for sensor in working {
    invariant steps_per_unit.value() > 0

    offset = positions[sensor].sub(at)
    in_steps = Fraction(offset.numerator.mul(steps_per_unit), offset.denominator)
    steps_per_unit = steps_per_unit.mul(in_steps.in_lowest_terms().denominator)
  }

  var nodes: List<Integer?> = List.filled(positions.size, none)
  for sensor in working {
    offset = positions[sensor].sub(at)
    nodes[sensor] = divide_exactly(offset.numerator.mul(steps_per_unit), offset.denominator)
  }

  Grid { positions, at, nodes, steps_per_unit }
}
