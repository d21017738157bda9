// Puts the sensors on a grid of whole numbers, whose 0 is where the derivative is wanted.
import big { Integer }
import ./fraction { Fraction, divide_exactly }
import ./lattice { Lattice, Node }
import ./ratio { over }

// Sensor i is at positions[i], which is at + nodes[i].steps / steps_per_unit. A failed sensor has
// no node, so its digits can't make the other nodes longer.
pub type Grid {
  pub readonly positions: List<Fraction>,
  pub readonly at: Fraction,
  pub readonly nodes: List<Node?>,
  pub readonly steps_per_unit: Integer,
  pub readonly lattice: Lattice,
}
  claim @steps_per_unit.value() > 0 and @nodes.size == @positions.size
  claim every i, entry in @nodes {
    if entry is some(node) {
      is_offset(node.steps, @steps_per_unit, @positions[i], @at) and @lattice.agrees(node)
    }
  }

// Whether node / steps is position - at.
spec fn is_offset(node: Integer, steps: Integer, position: Fraction, at: Fraction) -> Bool {
  over(node.value(), steps.value()).equals(position.value().minus(at.value()))
}

pub spec fn Grid.steps_of(self, sensor: Int) -> Integer? { (try @nodes.get(sensor))?.steps }

pub fn Grid.node_of(self, sensor: Size) -> read Node {
  @nodes[sensor] else panic("a failed sensor is never used")
}

pub spec fn are_distinct(positions: [Fraction]) -> Bool {
  every j in 0..positions.size {
    every i in 0..j { not positions[i].equals(positions[j]) }
  }
}

pub proof fn Grid.nodes_differ(self, i: Int, j: Int) {
  require are_distinct(@positions), 0 <= i < j < @nodes.size
  claim if @nodes[i] is some(a) and @nodes[j] is some(b) { a.steps.value() != b.steps.value() }

  if @nodes[i] is some(a) and @nodes[j] is some(b) and a.steps.value() == b.steps.value() {
    (first, second) = (@positions[i].value(), @positions[j].value())
    ratio.cancel_subtraction(first, second, @at.value())
  }
}

pub fn Grid.new(positions: [Fraction], at: Fraction, working: [Size]) -> Grid {
  claim result.positions == positions and result.at == at

  // This is the least common multiple of the offsets' denominators.
  var steps_per_unit = Integer.from_int(1)
  for sensor in working {
    invariant steps_per_unit.value() > 0

    offset = positions[sensor].sub(at)
    in_steps = Fraction(offset.numerator.mul(steps_per_unit), offset.denominator)
    steps_per_unit = steps_per_unit.mul(in_steps.in_lowest_terms().denominator)
  }

  // The positions with the fewest digits are the likeliest to share a long stride.
  simplest_first = working.sorted_by(sensor => {
    positions[sensor].in_lowest_terms().denominator.magnitude.bit_length()
  })

  lattice =
    Lattice.through(simplest_first.map(sensor => steps_to(positions[sensor], at, steps_per_unit)))
  var nodes: List<Node?> = List.filled(positions.size, none)
  for sensor in working {
    nodes[sensor] = lattice.node(steps_to(positions[sensor], at, steps_per_unit))
  }

  Grid { positions, at, nodes, steps_per_unit, lattice }
}

fn steps_to(position: Fraction, at: Fraction, steps_per_unit: Integer) -> Integer {
  offset = position.sub(at)
  divide_exactly(offset.numerator.mul(steps_per_unit), offset.denominator)
}
