// One long number, in --at or in a position, makes every node of the grid long. But the other
// sensors still lie a whole number of long strides apart, so their gaps can be short numbers.
import big { Integer }
import ./gaps { Gap }

// The nodes origin + n * stride.
pub data Lattice { origin: Integer, stride: Integer }
  where not stride.negative and not stride.is_zero()

// A node of the grid, and how many strides it is from the origin if it's on the lattice.
pub data Point { node: Integer, strides: Integer? }

pub spec fn Lattice.agrees(self, point: Point) -> Bool {
  n = point.strides else return true
  point.node.value() == @origin.value() + n.value() * @stride.value()
}

pub fn Lattice.locate(self, node: Integer) -> Point {
  claim result.node == node and @agrees(result)

  division = node.sub(@origin).div_rem_floor(@stride) else panic("a stride is never zero")
  Point { node, strides: if division.remainder.is_zero() { division.quotient } else { none } }
}

pub fn Lattice.gap(self, from: Point, to: Point) -> Gap {
  claim if @agrees(from) and @agrees(to) {
    result.in_steps(@stride) == to.node.value() - from.node.value()
  }

  if from.strides is some(start) and to.strides is some(end) {
    Gap { size: end.sub(start), is_in_strides: true }
  } else {
    Gap { size: to.node.sub(from.node), is_in_strides: false }
  }
}

// Returns the lattice through the first few nodes that takes the most bits off their gaps. Any
// other would give the same weights, only more slowly.
pub fn Lattice.through(nodes: [Integer]) -> Lattice {
  origin = nodes.first() else Integer.from_int(0)
  var best = Integer.from_int(1), most_saved = 0, stride = big.Nat.zero()
  for earlier, node in nodes {
    stride = stride.gcd(node.sub(origin).magnitude)

    // The nodes so far are all on this stride's lattice. So each pair of them has a gap that can be
    // given in strides, which takes about log2(stride) bits off it.
    pairs = earlier * (earlier + 1) / 2
    saved = pairs * (stride.bit_length() - 1)
    if saved > most_saved { (best, most_saved) = (stride.to_integer(), saved) }
  }

  Lattice { origin, stride: best }
}
