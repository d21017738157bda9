// The gaps from the earlier nodes to a new one, and the common multiple of them that a step of the
// recurrence needs. If several gaps are whole numbers of one long stride, then one stride will do
// for them all, and the rest are left out.
import big { Integer, power }
import ./fraction { divide_exactly }

// The way from one node to another.
pub data Gap { size: Integer, is_in_strides: Bool }

pub spec fn Gap.in_steps(self, stride: Integer) -> Int {
  @size.value() * if @is_in_strides { stride.value() } else { 1 }
}

pub spec fn product_in_steps(gaps: [Gap], stride: Integer) -> Int {
  gap = gaps.last() else return 1
  product_in_steps(gaps[..gaps.size - 1], stride) * gap.in_steps(stride)
}

spec fn product_of_sizes(gaps: [Gap]) -> Int {
  gap = gaps.last() else return 1
  product_of_sizes(gaps[..gaps.size - 1]) * gap.size.value()
}

proof fn strides_factor_out(gaps: [Gap], stride: Integer) {
  claim product_in_steps(gaps, stride)
    == product_of_sizes(gaps) * power(stride.value(), gaps.count(gap => gap.is_in_strides))

  if gaps.size > 0 { strides_factor_out(gaps[..gaps.size - 1], stride) }
}

pub data CommonMultiple {
  size: Integer,
  cofactors: List<Integer>,  // How many times each gap goes into `size`.
  left_out: Integer?,        // The product of the strides that were left out, if any were.
}

pub spec fn CommonMultiple.left_out_or_one(self) -> Int { @left_out?.value() else 1 }

pub fn CommonMultiple.new(gaps: [Gap], stride: Integer) -> CommonMultiple {
  claim result.size.value() * result.left_out_or_one() == product_in_steps(gaps, stride)
  claim if stride.value() > 0 { result.left_out_or_one() > 0 }
  claim result.cofactors.size == gaps.size and every i, gap in gaps {
    result.cofactors[i].value() * gap.in_steps(stride) == result.size.value()
  }

  proof strides_factor_out(gaps, stride)
  var (product, cofactors) = gap_products(gaps)
  in_strides = gaps.count(gap => gap.is_in_strides)
  if in_strides == 0 {
    return CommonMultiple { size: product, cofactors, left_out: none }
  }

  for i, gap in gaps {
    invariant every j in 0..i {
      cofactors[j].value() * gaps[j].in_steps(stride) == product.value() * stride.value()
    }

    if not gap.is_in_strides { cofactors[i] = cofactors[i].mul(stride) }
  }

  left_out = if in_strides > 1 { some(stride.pow(in_strides - 1)) } else { none }
  CommonMultiple { size: product.mul(stride), cofactors, left_out }
}

// Divides the product of the earlier steps' multiples by the strides that this one left out. That
// product has just as many, one from each earlier step on the lattice but the first.
pub fn CommonMultiple.cancel_left_out(self, take earlier: Integer) -> Integer {
  claim result.value() * @left_out_or_one() == (old earlier).value()

  if @left_out is some(strides) { divide_exactly(earlier, strides) } else { earlier }
}

// Returns the product of the gaps' sizes, and for each gap that of the others.
fn gap_products(gaps: [Gap]) -> (Integer, List<Integer>) {
  claim result.0.value() == product_of_sizes(gaps) and result.1.size == gaps.size
  claim every i, gap in gaps { result.1[i].value() * gap.size.value() == result.0.value() }

  var cofactors = List<Integer>(), before = Integer.from_int(1), after = Integer.from_int(1)
  for i, gap in gaps {
    invariant before.value() == product_of_sizes(gaps[..i]) and cofactors.size == i
    invariant every j in 0..i { cofactors[j].value() == product_of_sizes(gaps[..j]) }

    next = before.mul(gap.size)
    cofactors.push(before)
    before = next
  }

  // The last cofactor is finished already.
  for i in reverse 1..gaps.size {
    invariant cofactors.size == gaps.size
    invariant product_of_sizes(gaps[..min(i, gaps.size)]) * after.value() == before.value()
    invariant every j in 0..i - 1 { cofactors[j].value() == product_of_sizes(gaps[..j]) }
    invariant every j in max(i - 1, 0)..gaps.size {
      cofactors[j].value() * gaps[j].size.value() == before.value()
    }

    after = after.mul(gaps[i].size)
    cofactors[i - 1] = cofactors[i - 1].mul(after)
  }

  (before, cofactors)
}
