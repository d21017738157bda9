// Fornberg's recurrence as plain mathematics, and the lemmas that tie the table to it. A list of
// roots stands for the polynomial that's the product of (t - root).
part of fornberg

spec fn value_at(roots: [Integer], x: Integer) -> Int {
  if roots.size == 0 { return 1 }
  value_at(roots[..roots.size - 1], x) * (x.value() - roots[roots.size - 1].value())
}

// The polynomial's derivative of order k at 0, by the product rule.
spec fn derivative(roots: [Integer], k: Int) -> Int {
  if roots.size == 0 {
    return if k == 0 { 1 } else { 0 }
  }

  earlier = roots[..roots.size - 1]
  k * derivative(earlier, k - 1) - roots[roots.size - 1].value() * derivative(earlier, k)
}

spec fn cofactor(roots: [Integer], i: Int, x: Integer) -> Int {
  if 0 <= i < roots.size { value_at(roots[..i], x) * value_at(roots[i + 1..], x) } else { 0 }
}

pub spec fn common_denominator(nodes: [Integer]) -> Int {
  if nodes.size == 0 { return 1 }
  earlier = nodes[..nodes.size - 1]
  common_denominator(earlier) * value_at(earlier, nodes[nodes.size - 1])
}

// The numerator of c[i][k].
spec fn numerator(nodes: [Integer], i: Int, k: Int) -> Int {
  if nodes.size == 0 { return 0 }
  earlier = nodes[..nodes.size - 1]
  x = nodes[nodes.size - 1]
  if i == earlier.size { return derivative(earlier, k) * common_denominator(earlier) }
  (x.value() * numerator(earlier, i, k) - k * numerator(earlier, i, k - 1))
    * cofactor(earlier, i, x)
}

// The numerators of the weights of order k, each times `factor`.
pub spec fn column(nodes: [Integer], k: Int, factor: Int) -> [Int] {
  claim result.size == nodes.size

  range_list(0, nodes.size).map(i => numerator(nodes, i, k) * factor)
}

pub spec fn exact_degree(nodes: [Integer], k: Int) -> Int {
  if derivative(nodes, k) == 0 { nodes.size } else { nodes.size - 1 }
}

spec fn is_row(row: [Integer], nodes: [Integer], i: Int, order: Int) -> Bool {
  row.size == order + 1 and every k in 0..row.size { row[k].value() == numerator(nodes, i, k) }
}

spec fn times_root(derivatives: [Integer], root: Integer, k: Int) -> Int {
  require 0 <= k < derivatives.size

  lower = if k == 0 { 0 } else { k * derivatives[k - 1].value() }
  lower - root.value() * derivatives[k].value()
}

proof fn gap_times_cofactor(roots: [Integer], i: Int, x: Integer) {
  require 0 <= i < roots.size
  claim (x.value() - roots[i].value()) * cofactor(roots, i, x) == value_at(roots, x)

  if i < roots.size - 1 {
    earlier = roots[..roots.size - 1]
    gap_times_cofactor(earlier, i, x)
  }
}

proof fn one_more_node(nodes: [Integer], x: Integer) {
  claim (nodes + [x])[..nodes.size] == nodes
  claim common_denominator(nodes + [x]) == common_denominator(nodes) * value_at(nodes, x)
}

proof fn row_is_updated(
  before: [Integer],
  after: [Integer],
  nodes: [Integer],
  x: Integer,
  i: Int,
  order: Int,
) {
  require 0 <= i < nodes.size, is_row(before, nodes, i, order), after.size == before.size
  require every k in 0..after.size {
    after[k].value() == times_root(before, x, k) * -cofactor(nodes, i, x)
  }

  claim is_row(after, nodes + [x], i, order)
}

proof fn zero_only_at_roots(roots: [Integer], x: Integer) {
  require every root in roots { root.value() != x.value() }
  claim value_at(roots, x) != 0

  if roots.size > 0 { zero_only_at_roots(roots[..roots.size - 1], x) }
}

pub proof fn distinct_nodes_have_weights(nodes: [Integer]) {
  require every j in 0..nodes.size {
    every i in 0..j { nodes[i].value() != nodes[j].value() }
  }

  claim common_denominator(nodes) != 0

  if nodes.last() is some(last) {
    distinct_nodes_have_weights(nodes[..nodes.size - 1])
    zero_only_at_roots(nodes[..nodes.size - 1], last)
  }
}
