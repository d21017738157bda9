// Fornberg's recurrence for finite-difference weights (Mathematics of Computation 51, 1988), for
// derivatives at 0 from values at whole-number nodes.
//
// The paper's table has a weight c[i][k] for each node x[i] and each order k. Adding a node x does
//
//   c[i][k]   = (k c[i][k - 1] - x c[i][k]) / (x[i] - x)   for each earlier node
//   c[new][k] = w[k] / w(x)                                for the new one
//   w[k]      = k w[k - 1] - x w[k]
//
// where w is the *node polynomial*, the product of (t - x[i]), and w[k] is its derivative of order
// k at 0. The paper gets w[k] back from the last row and its factor c1, and here it's simply kept.
//
// All the weights are fractions over one denominator. Each step multiplies it by a common multiple
// of the divisors above, which are the gaps to the new node, so a step needs no gcd.
import big { Integer }
import ./gaps { CommonMultiple, Gap, product_in_steps }
import ./polynomial { derivative_at_zero, factorial, power_sum, total, values, weighted_sum }

part proofs/recurrence, proofs/exactness

pub type Table {
  pub readonly order: Size,
  pub readonly nodes: List<Integer>,
  rows: List<List<Integer>>,  // rows[i][k] is the numerator of c[i][k].
  pub readonly denominator: Integer,
  node_polynomial: List<Integer>,
}
  // The table's fractions equal those that the recurrence gives, which proofs/recurrence.stet
  // spells out.
  claim @rows.size == @nodes.size
  claim every i in 0..@rows.size { is_row(@rows[i], @denominator.value(), @nodes, i, @order) }
  claim (@denominator.value() == 0) == (full_denominator(@nodes) == 0)
  claim @node_polynomial.size == @order + 1
  claim every k in 0..=@order { @node_polynomial[k].value() == derivative(@nodes, k) }

// Returns a table with no nodes, for the derivatives up to `order`.
pub fn Table.new(order: Size) -> Table {
  claim result.order == order and result.nodes.size == 0

  node_polynomial = List.filled_by(order + 1, k => Integer.from_int(if k == 0 { 1 } else { 0 }))
  Table { order, nodes: [], rows: [], denominator: Integer.from_int(1), node_polynomial }
}

// Runs one step of the recurrence in place, given the gaps to the new node from the others. Those
// that are in strides have to be all of one lattice's. A repeated node makes the denominator zero.
pub fn Table.add(edit self, node: Integer, gaps: [Gap], stride: Integer) {
  proved require are_gaps(gaps, stride, @nodes, node)
  claim @nodes == old @nodes + [node] and @order == old @order

  multiple = CommonMultiple(gaps, stride)
  denominator = @denominator.mul(multiple.size)
  spec grown = @nodes + [node]
  proof one_more_node(@nodes, node)
  for i in 0..@rows.size {
    invariant every j in 0..i { is_row(@rows[j], denominator.value(), grown, j, @order) }

    spec before = @rows[i]
    multiply_by_x_minus_t(edit @rows[i], node)
    multiply_by(edit @rows[i], multiple.cofactors[i])
    proof row_is_updated(
      before,
      @rows[i],
      @denominator.value(),
      multiple.size.value(),
      multiple.cofactors[i].value(),
      @nodes,
      node,
      i,
      @order,
    )
  }

  // The new row is over w(x), which is the product of the gaps. `factor` is the new denominator
  // divided by that.
  factor = multiple.cancel_left_out(replace(edit @denominator, denominator))
  row = @node_polynomial.map(entry => entry.mul(factor))
  proof gaps_multiply(gaps, stride, @nodes, node)
  proof row_is_new(
    row,
    factor.value(),
    multiple.left_out_or_one(),
    multiple.size.value(),
    @nodes,
    node,
    @order,
  )
  @rows.push(row)

  // The node polynomial's factor is (t - x), and not (x - t).
  multiply_by_x_minus_t(edit @node_polynomial, node)
  for k in 0..=@order { @node_polynomial[k] = @node_polynomial[k].neg() }
  @nodes.push(node)
}

// The highest degree up to which the weights differentiate every polynomial without error. With n
// nodes that's n - 1, or n for a lucky layout such as a central difference.
pub fn Table.degree(self) -> Int {
  claim result >= @nodes.size - 1 and result == exact_degree(@nodes, @order)

  if @node_polynomial[@order].is_zero() { @nodes.size } else { @nodes.size - 1 }
}

// Returns the numerators of the weights for the table's order, each times `factor`.
pub fn Table.numerators(self, factor: Integer) -> List<Integer> {
  require not @denominator.is_zero()
  claim result.size == @nodes.size
    and is_column(result, @nodes, @order, factor.value() * @denominator.value())
  claim if @order >= 1 { total(result) == 0 }
  claim every p: List<Integer> {
    if p.size - 1 <= @degree() {
      weighted_sum(result, @nodes, p)
        == factor.value() * @denominator.value() * derivative_at_zero(p, @order)
    }
  } by {
    exact_for_polynomial(result, @nodes, @order, factor.value() * @denominator.value(), p)
  }

  numerators = @rows.map(row => row[@order].mul(factor))
  proof total_is_estimate_of_one(numerators, @nodes, @order, factor.value() * @denominator.value())
  prove if @nodes.size > 0 { error(@nodes, @order, []) == 0 } by {
    exact_below_size(@nodes, @order, [])
  }

  numerators
}

// Turns a function's derivatives at 0 into those of the function times (x - t).
fn multiply_by_x_minus_t(edit derivatives: [Integer], x: Integer) {
  claim every k in 0..derivatives.size {
    derivatives[k].value() == times_x_minus_t(old derivatives, x, k)
  }

  for k in reverse 1..derivatives.size {
    invariant every j in k..derivatives.size {
      derivatives[j].value() == times_x_minus_t(old derivatives, x, j)
    }

    // Multiplying by 1 would cost as much as any other product of short numbers.
    own = derivatives[k].mul(x)
    lower = derivatives[k - 1]
    derivatives[k] = if k == 1 { own.sub(lower) } else { own.sub(lower.mul_int(k)) }
  }

  derivatives[0] = derivatives[0].mul(x)
}

fn multiply_by(edit row: [Integer], factor: Integer) {
  claim every k in 0..row.size { row[k].value() == (old row)[k].value() * factor.value() }

  for k in 0..row.size { row[k] = row[k].mul(factor) }
}
