// Puts the sensors on a grid of whole numbers, whose 0 is where the derivative is wanted. The
// number that a sensor lands on is its *node*.
import big { Integer }
import ./fraction { Fraction, divide_exactly }
import ./lattice { Lattice, Point }
import ./ratio { over }

// Sensor i is at positions[i], which is at + points[i].node / steps_per_unit. A failed sensor has
// no point, so its digits can't make the others' nodes longer.
pub type Grid {
  pub readonly positions: List<Fraction>,
  pub readonly at: Fraction,
  pub readonly points: List<Point?>,
  pub readonly steps_per_unit: Integer,
  pub readonly lattice: Lattice,
}
  claim @steps_per_unit.value() > 0 and @points.size == @positions.size
  claim every i, entry in @points {
    if entry is some(point) {
      is_offset(point.node, @steps_per_unit, @positions[i], @at) and @lattice.agrees(point)
    }
  }

// Whether node / steps is position - at.
spec fn is_offset(node: Integer, steps: Integer, position: Fraction, at: Fraction) -> Bool {
  over(node.value(), steps.value()).equals(position.value().minus(at.value()))
}

pub spec fn Grid.node_of(self, sensor: Int) -> Integer? { (try @points.get(sensor))?.node }

pub fn Grid.point_of(self, sensor: Size) -> read Point {
  @points[sensor] else panic("a failed sensor is never used")
}

pub spec fn are_distinct(positions: [Fraction]) -> Bool {
  every j in 0..positions.size {
    every i in 0..j { not positions[i].equals(positions[j]) }
  }
}

pub proof fn Grid.nodes_differ(self, i: Int, j: Int) {
  require are_distinct(@positions), 0 <= i < j < @points.size
  claim if @points[i] is some(a) and @points[j] is some(b) { a.node.value() != b.node.value() }

  if @points[i] is some(a) and @points[j] is some(b) and a.node.value() == b.node.value() {
    (first, second) = (@positions[i].value(), @positions[j].value())
    ratio.cancel_subtraction(first, second, @at.value())
  }
}

pub fn Grid.new(positions: [Fraction], at: Fraction, working: [Size]) -> Grid {
  claim result.positions == positions and result.at == at

  // This is the least common multiple of the offsets' denominators.
  var steps_per_unit = Integer.from_int(1)
  for sensor in working {
    invariant steps_per_unit.value() > 0

    offset = positions[sensor].sub(at)
    in_steps = Fraction(offset.numerator.mul(steps_per_unit), offset.denominator)
    steps_per_unit = steps_per_unit.mul(in_steps.in_lowest_terms().denominator)
  }

  // The positions with the fewest digits are the likeliest to share a long stride.
  simplest_first = working.sorted_by(sensor => {
    positions[sensor].in_lowest_terms().denominator.magnitude.bit_length()
  })

  nodes = simplest_first.map(sensor => node_at(positions[sensor], at, steps_per_unit))
  lattice = Lattice.through(nodes)
  var points: List<Point?> = List.filled(positions.size, none)
  for i, sensor in simplest_first { points[sensor] = lattice.locate(nodes[i]) }

  Grid { positions, at, points, steps_per_unit, lattice }
}

fn node_at(position: Fraction, at: Fraction, steps_per_unit: Integer) -> Integer {
  offset = position.sub(at)
  divide_exactly(offset.numerator.mul(steps_per_unit), offset.denominator)
}
