// One long number, in --at or in a position, makes every node of the grid long. But the other
// sensors still lie a whole number of long strides apart, so their gaps can be short numbers.
import big { Integer }

// The points origin + n * stride, in steps of the grid.
pub data Lattice { origin: Integer, stride: Integer }
  where not stride.negative and not stride.is_zero()

// Where a sensor is, in steps from --at, and in strides from the origin if it's on the lattice.
pub data Node { steps: Integer, strides: Integer? }

pub spec fn Lattice.agrees(self, node: Node) -> Bool {
  n = node.strides else return true
  node.steps.value() == @origin.value() + n.value() * @stride.value()
}

pub fn Lattice.node(self, steps: Integer) -> Node {
  claim result.steps == steps and @agrees(result)

  division = steps.sub(@origin).div_rem_floor(@stride) else panic("a stride is never zero")
  Node { steps, strides: if division.remainder.is_zero() { division.quotient } else { none } }
}

// The way from one node to another.
pub data Gap { size: Integer, is_in_strides: Bool }

pub spec fn Gap.in_steps(self, stride: Integer) -> Int {
  @size.value() * if @is_in_strides { stride.value() } else { 1 }
}

pub fn Lattice.gap(self, from: Node, to: Node) -> Gap {
  claim if @agrees(from) and @agrees(to) {
    result.in_steps(@stride) == to.steps.value() - from.steps.value()
  }

  if from.strides is some(start) and to.strides is some(end) {
    Gap { size: end.sub(start), is_in_strides: true }
  } else {
    Gap { size: to.steps.sub(from.steps), is_in_strides: false }
  }
}

// Returns the lattice through the first few points that takes the most bits off their gaps. Any
// other would give the same weights, only more slowly.
pub fn Lattice.through(points: [Integer]) -> Lattice {
  origin = points.first() else Integer.from_int(0)
  var best = Integer.from_int(1), most_saved = 0, stride = big.Nat.zero()
  for earlier, point in points {
    stride = stride.gcd(point.sub(origin).magnitude)
    saved = (stride.bit_length() - 1) * earlier * (earlier + 1) / 2
    if saved > most_saved { (best, most_saved) = (stride.to_integer(), saved) }
  }

  Lattice { origin, stride: best }
}
