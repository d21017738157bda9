// Fornberg's recurrence for finite-difference weights (Mathematics of Computation 51, 1988), for
// derivatives at 0 from values at whole-number nodes.
//
// The paper's table has a weight c[i][k] for each node x[i] and each order k. Adding a node x does
//
//   c[i][k]   = (k c[i][k - 1] - x c[i][k]) / (x[i] - x)   for each earlier node
//   c[new][k] = w[k] / w(x)                                for the new one
//   w[k]      = k w[k - 1] - x w[k]
//
// where w is the *node polynomial*, the product of (t - x[i]), and w[k] is its derivative of order
// k at 0. The paper gets w[k] back from the last row and its factor c1, and here it's simply kept.
//
// All the weights are fractions over one denominator, which each step multiplies by w(x). That's a
// multiple of every divisor above, so a step needs no division and no gcd.
import big { Integer }

pub type Table {
  pub readonly nodes: List<Integer>,
  pub readonly rows: List<List<Integer>>,  // rows[i][k] is the numerator of c[i][k].
  pub readonly denominator: Integer,
  pub readonly node_polynomial: List<Integer>,
}

// Returns a table with no nodes, for the derivatives up to `order`.
pub fn Table.new(order: Size) -> Table {
  node_polynomial = List.filled_by(order + 1, k => Integer.from_int(if k == 0 { 1 } else { 0 }))
  Table { nodes: [], rows: [], denominator: Integer.from_int(1), node_polynomial }
}

// Runs one step of the recurrence in place. A repeated node makes the denominator zero.
pub fn Table.add(edit self, node: Integer) {
  gaps = @nodes.map(earlier => node.sub(earlier))
  (product, cofactors) = products(gaps)
  for i in 0..@rows.size {
    multiply_by_root(edit @rows[i], node)
    factor = cofactors[i].neg()
    for edit entry in @rows[i] { entry = entry.mul(factor) }
  }

  @rows.push(@node_polynomial.map(entry => entry.mul(@denominator)))
  @denominator = @denominator.mul(product)
  multiply_by_root(edit @node_polynomial, node)
  @nodes.push(node)
}

// Turns a function's derivatives at 0 into those of the function times (t - root).
fn multiply_by_root(edit derivatives: [Integer], root: Integer) {
  for k in reverse 1..derivatives.size {
    derivatives[k] = derivatives[k - 1].mul_int(k).sub(derivatives[k].mul(root))
  }

  derivatives[0] = derivatives[0].mul(root).neg()
}

// Returns the product of the factors, and for each of them the product of the others.
fn products(factors: [Integer]) -> (Integer, List<Integer>) {
  var cofactors = List<Integer>(), before = Integer.from_int(1), after = Integer.from_int(1)
  for factor in factors {
    next = before.mul(factor)
    cofactors.push(before)
    before = next
  }

  for i in reverse 0..factors.size {
    cofactors[i] = cofactors[i].mul(after)
    after = after.mul(factors[i])
  }

  (before, cofactors)
}
