// Fornberg's recurrence for finite-difference weights (Mathematics of Computation 51, 1988), for
// derivatives at 0 from values at whole-number nodes.
//
// The paper's table has a weight c[i][k] for each node x[i] and each order k. Adding a node x does
//
//   c[i][k]   = (k c[i][k - 1] - x c[i][k]) / (x[i] - x)   for each earlier node
//   c[new][k] = w[k] / w(x)                                for the new one
//   w[k]      = k w[k - 1] - x w[k]
//
// where w is the *node polynomial*, the product of (t - x[i]), and w[k] is its derivative of order
// k at 0. The paper gets w[k] back from the last row and its factor c1, and here it's simply kept.
//
// All the weights are fractions over one denominator, which each step multiplies by w(x). That's a
// multiple of every divisor above, so a step needs no division and no gcd.
import big { Integer }
import ./polynomial { derivative_at_zero, factorial, power_sum, total, values, weighted_sum }

part proofs/recurrence, proofs/exactness

pub type Table {
  pub readonly order: Size,
  pub readonly nodes: List<Integer>,
  rows: List<List<Integer>>,  // rows[i][k] is the numerator of c[i][k].
  pub readonly denominator: Integer,
  node_polynomial: List<Integer>,
}
  // The table holds what the recurrence gives, which proofs/recurrence.stet spells out.
  claim @rows.size == @nodes.size
  claim every i in 0..@rows.size { is_row(@rows[i], @nodes, i, @order) }
  claim @denominator.value() == common_denominator(@nodes)
  claim @node_polynomial.size == @order + 1
  claim every k in 0..=@order { @node_polynomial[k].value() == derivative(@nodes, k) }

// Returns a table with no nodes, for the derivatives up to `order`.
pub fn Table.new(order: Size) -> Table {
  claim result.order == order and result.nodes.size == 0

  node_polynomial = List.filled_by(order + 1, k => Integer.from_int(if k == 0 { 1 } else { 0 }))
  Table { order, nodes: [], rows: [], denominator: Integer.from_int(1), node_polynomial }
}

// Runs one step of the recurrence in place. A repeated node makes the denominator zero.
pub fn Table.add(edit self, node: Integer) {
  claim @nodes == old @nodes + [node] and @order == old @order

  spec grown = @nodes + [node]
  proof one_more_node(@nodes, node)
  (product, cofactors) = gap_products(@nodes, node)
  for i in 0..@rows.size {
    invariant every j in 0..i { is_row(@rows[j], grown, j, @order) }

    spec before = @rows[i]
    multiply_by_root(edit @rows[i], node)
    multiply_by(edit @rows[i], cofactors[i].neg())
    proof row_is_updated(before, @rows[i], @nodes, node, i, @order)
  }

  @rows.push(@node_polynomial.map(entry => entry.mul(@denominator)))
  @denominator = @denominator.mul(product)
  multiply_by_root(edit @node_polynomial, node)
  @nodes.push(node)
}

// The highest degree up to which the weights differentiate every polynomial without error. With n
// nodes that's n - 1, or n for a lucky layout such as a central difference.
pub fn Table.degree(self) -> Int {
  claim result >= @nodes.size - 1 and result == exact_degree(@nodes, @order)

  if @node_polynomial[@order].is_zero() { @nodes.size } else { @nodes.size - 1 }
}

// Returns the numerators of the weights for the table's order, each times `factor`.
pub fn Table.numerators(self, factor: Integer) -> List<Integer> {
  require not @denominator.is_zero()
  claim result.size == @nodes.size and values(result) == column(@nodes, @order, factor.value())
  claim if @order >= 1 { total(result) == 0 }
  claim every p: List<Integer> {
    if p.size - 1 <= @degree() {
      weighted_sum(result, @nodes, p)
        == factor.value() * @denominator.value() * derivative_at_zero(p, @order)
    }
  } by {
    exact_for_polynomial(result, @nodes, @order, factor.value(), p)
  }

  numerators = @rows.map(row => row[@order].mul(factor))
  proof total_is_estimate_of_one(numerators, @nodes, @order, factor.value())
  prove if @nodes.size > 0 { error(@nodes, @order, []) == 0 } by {
    exact_below_size(@nodes, @order, [])
  }

  numerators
}

// Turns a function's derivatives at 0 into those of the function times (t - root).
fn multiply_by_root(edit derivatives: [Integer], root: Integer) {
  claim every k in 0..derivatives.size {
    derivatives[k].value() == times_root(old derivatives, root, k)
  }

  for k in reverse 1..derivatives.size {
    invariant every j in 0..min(k, derivatives.size) { derivatives[j] == (old derivatives)[j] }
    invariant every j in k..derivatives.size {
      derivatives[j].value() == times_root(old derivatives, root, j)
    }

    derivatives[k] = derivatives[k - 1].mul_int(k).sub(derivatives[k].mul(root))
  }

  derivatives[0] = derivatives[0].mul(root).neg()
}

fn multiply_by(edit row: [Integer], factor: Integer) {
  claim every k in 0..row.size { row[k].value() == (old row)[k].value() * factor.value() }

  for k in 0..row.size { row[k] = row[k].mul(factor) }
}

// Returns the product of the gaps from the nodes to `x`, and for each node that of the other gaps.
fn gap_products(nodes: [Integer], x: Integer) -> (Integer, List<Integer>) {
  claim result.0.value() == value_at(nodes, x) and result.1.size == nodes.size
  claim every i in 0..nodes.size { result.1[i].value() == cofactor(nodes, i, x) }

  gaps = nodes.map(node => x.sub(node))
  prove every i in 0..nodes.size { gaps[i].value() == x.value() - nodes[i].value() }
  var cofactors = List<Integer>(), before = Integer.from_int(1), after = Integer.from_int(1)
  for i, gap in gaps {
    invariant before.value() == value_at(nodes[..i], x) and cofactors.size == i

    next = before.mul(gap)
    cofactors.push(before)
    before = next
  }

  for i in reverse 0..gaps.size {
    invariant after.value() == value_at(nodes[i..], x) and cofactors.size == nodes.size
    invariant every j in 0..i { cofactors[j].value() == value_at(nodes[..j], x) }

    // The later cofactors are finished.
    invariant every j in i..nodes.size { cofactors[j].value() == cofactor(nodes, j, x) }

    proof gap_times_cofactor(nodes[i..], 0, x)
    cofactors[i] = cofactors[i].mul(after)
    after = after.mul(gaps[i])
  }

  (before, cofactors)
}
