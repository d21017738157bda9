// Fornberg's recurrence for finite-difference weights (Mathematics of Computation 51, 1988), for
// derivatives at 0 from values at whole-number nodes.
//
// The paper's table has a weight c[i][k] for each node x[i] and each order k. Adding a node x does
//
//   c[i][k]   = (k c[i][k - 1] - x c[i][k]) / (x[i] - x)   for each earlier node
//   c[new][k] = w[k] / w(x)                                for the new one
//   w[k]      = k w[k - 1] - x w[k]
//
// where w is the *node polynomial*, the product of (t - x[i]), and w[k] is its derivative of order
// k at 0. The paper gets w[k] back from the last row and its factor c1, and here it's simply kept.
//
// All the weights are fractions over one denominator, which each step multiplies by w(x). That's a
// multiple of every divisor above, so a step needs no gcd. If several of those gaps are whole
// numbers of one long stride, then one stride will do for them all, and the rest are left out.
import big { Integer, power }
import ./fraction { divide_exactly }
import ./lattice { Gap }
import ./polynomial { derivative_at_zero, factorial, power_sum, total, values, weighted_sum }

part proofs/recurrence, proofs/exactness

pub type Table {
  pub readonly order: Size,
  pub readonly nodes: List<Integer>,
  rows: List<List<Integer>>,  // rows[i][k] is the numerator of c[i][k].
  pub readonly denominator: Integer,
  node_polynomial: List<Integer>,
}
  // The table's fractions equal those that the recurrence gives, which proofs/recurrence.stet
  // spells out.
  claim @rows.size == @nodes.size
  claim every i in 0..@rows.size { is_row(@rows[i], @denominator.value(), @nodes, i, @order) }
  claim (@denominator.value() == 0) == (full_denominator(@nodes) == 0)
  claim @node_polynomial.size == @order + 1
  claim every k in 0..=@order { @node_polynomial[k].value() == derivative(@nodes, k) }

// Returns a table with no nodes, for the derivatives up to `order`.
pub fn Table.new(order: Size) -> Table {
  claim result.order == order and result.nodes.size == 0

  node_polynomial = List.filled_by(order + 1, k => Integer.from_int(if k == 0 { 1 } else { 0 }))
  Table { order, nodes: [], rows: [], denominator: Integer.from_int(1), node_polynomial }
}

// Runs one step of the recurrence in place, given the gaps to the new node from the others. Those
// that are in strides have to be all of one lattice's. A repeated node makes the denominator zero.
pub fn Table.add(edit self, node: Integer, gaps: [Gap], stride: Integer) {
  proved require are_gaps(gaps, stride, @nodes, node)
  claim @nodes == old @nodes + [node] and @order == old @order

  (growth, cofactors) = common_multiple(gaps, stride)
  denominator = @denominator.mul(growth)
  spec grown = @nodes + [node]
  proof one_more_node(@nodes, node)
  for i in 0..@rows.size {
    invariant every j in 0..i { is_row(@rows[j], denominator.value(), grown, j, @order) }

    spec before = @rows[i]
    multiply_by_x_minus_t(edit @rows[i], node)
    multiply_by(edit @rows[i], cofactors[i])
    proof row_is_updated(
      before,
      @rows[i],
      @denominator.value(),
      growth.value(),
      cofactors[i].value(),
      @nodes,
      node,
      i,
      @order,
    )
  }

  // The new row is over w(x), which has the strides that were left out of `growth`. The old
  // denominator has just as many, one from each earlier step on the lattice but the first.
  left_out = gaps.count(gap => gap.is_in_strides) - 1
  var factor = replace(edit @denominator, denominator)
  if left_out > 0 { factor = divide_exactly(factor, stride.pow(left_out)) }
  row = @node_polynomial.map(entry => entry.mul(factor))
  proof gaps_multiply(gaps, stride, @nodes, node)

  // So w(x) is `growth`, times the strides that were left out.
  prove value_at(@nodes, node) == growth.value() * power(stride.value(), left_out)
  proof row_is_new(
    row,
    factor.value(),
    power(stride.value(), left_out),
    growth.value(),
    @nodes,
    node,
    @order,
  )
  @rows.push(row)

  // The node polynomial's factor is (t - x), and not (x - t).
  multiply_by_x_minus_t(edit @node_polynomial, node)
  for k in 0..=@order { @node_polynomial[k] = @node_polynomial[k].neg() }
  @nodes.push(node)
}

// The highest degree up to which the weights differentiate every polynomial without error. With n
// nodes that's n - 1, or n for a lucky layout such as a central difference.
pub fn Table.degree(self) -> Int {
  claim result >= @nodes.size - 1 and result == exact_degree(@nodes, @order)

  if @node_polynomial[@order].is_zero() { @nodes.size } else { @nodes.size - 1 }
}

// Returns the numerators of the weights for the table's order, each times `factor`.
pub fn Table.numerators(self, factor: Integer) -> List<Integer> {
  require not @denominator.is_zero()
  claim result.size == @nodes.size
    and is_column(result, @nodes, @order, factor.value() * @denominator.value())
  claim if @order >= 1 { total(result) == 0 }
  claim every p: List<Integer> {
    if p.size - 1 <= @degree() {
      weighted_sum(result, @nodes, p)
        == factor.value() * @denominator.value() * derivative_at_zero(p, @order)
    }
  } by {
    exact_for_polynomial(result, @nodes, @order, factor.value() * @denominator.value(), p)
  }

  numerators = @rows.map(row => row[@order].mul(factor))
  proof total_is_estimate_of_one(numerators, @nodes, @order, factor.value() * @denominator.value())
  prove if @nodes.size > 0 { error(@nodes, @order, []) == 0 } by {
    exact_below_size(@nodes, @order, [])
  }

  numerators
}

// Turns a function's derivatives at 0 into those of the function times (x - t).
fn multiply_by_x_minus_t(edit derivatives: [Integer], x: Integer) {
  claim every k in 0..derivatives.size {
    derivatives[k].value() == times_x_minus_t(old derivatives, x, k)
  }

  for k in reverse 1..derivatives.size {
    invariant every j in k..derivatives.size {
      derivatives[j].value() == times_x_minus_t(old derivatives, x, j)
    }

    // Multiplying by 1 would cost as much as any other product of short numbers.
    own = derivatives[k].mul(x)
    lower = derivatives[k - 1]
    derivatives[k] = if k == 1 { own.sub(lower) } else { own.sub(lower.mul_int(k)) }
  }

  derivatives[0] = derivatives[0].mul(x)
}

fn multiply_by(edit row: [Integer], factor: Integer) {
  claim every k in 0..row.size { row[k].value() == (old row)[k].value() * factor.value() }

  for k in 0..row.size { row[k] = row[k].mul(factor) }
}

// Returns a multiple of all the gaps, and for each gap how many times it goes into that. Those in
// strides share one stride between them.
fn common_multiple(gaps: [Gap], stride: Integer) -> (Integer, List<Integer>) {
  claim result.0.value()
    == product_of_sizes(gaps) * if gaps.any(gap => gap.is_in_strides) { stride.value() } else { 1 }
  claim result.1.size == gaps.size and every i, gap in gaps {
    result.1[i].value() * gap.in_steps(stride) == result.0.value()
  }

  var (product, cofactors) = gap_products(gaps)
  if not gaps.any(gap => gap.is_in_strides) { return (product, cofactors) }
  for i, gap in gaps {
    invariant every j in 0..i {
      cofactors[j].value() * gaps[j].in_steps(stride) == product.value() * stride.value()
    }

    if not gap.is_in_strides { cofactors[i] = cofactors[i].mul(stride) }
  }

  (product.mul(stride), cofactors)
}

// Returns the product of the gaps' sizes, and for each gap that of the others.
fn gap_products(gaps: [Gap]) -> (Integer, List<Integer>) {
  claim result.0.value() == product_of_sizes(gaps) and result.1.size == gaps.size
  claim every i, gap in gaps { result.1[i].value() * gap.size.value() == result.0.value() }

  var cofactors = List<Integer>(), before = Integer.from_int(1), after = Integer.from_int(1)
  for i, gap in gaps {
    invariant before.value() == product_of_sizes(gaps[..i]) and cofactors.size == i
    invariant every j in 0..i { cofactors[j].value() == product_of_sizes(gaps[..j]) }

    next = before.mul(gap.size)
    cofactors.push(before)
    before = next
  }

  // The last cofactor is finished already.
  for i in reverse 1..gaps.size {
    invariant cofactors.size == gaps.size
    invariant product_of_sizes(gaps[..min(i, gaps.size)]) * after.value() == before.value()
    invariant every j in 0..i - 1 { cofactors[j].value() == product_of_sizes(gaps[..j]) }
    invariant every j in max(i - 1, 0)..gaps.size {
      cofactors[j].value() * gaps[j].size.value() == before.value()
    }

    after = after.mul(gaps[i].size)
    cofactors[i - 1] = cofactors[i - 1].mul(after)
  }

  (before, cofactors)
}
