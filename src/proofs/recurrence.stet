// Fornberg's recurrence as plain mathematics, and the lemmas that tie the table to it. A list of
// roots stands for the polynomial that's the product of (t - root).
part of fornberg

spec fn value_at(roots: [Integer], x: Integer) -> Int {
  if roots.size == 0 { return 1 }
  value_at(roots[..roots.size - 1], x) * (x.value() - roots[roots.size - 1].value())
}

// The polynomial's derivative of order k at 0, by the product rule.
spec fn derivative(roots: [Integer], k: Int) -> Int {
  if roots.size == 0 {
    return if k == 0 { 1 } else { 0 }
  }

  earlier = roots[..roots.size - 1]
  k * derivative(earlier, k - 1) - roots[roots.size - 1].value() * derivative(earlier, k)
}

spec fn cofactor(roots: [Integer], i: Int, x: Integer) -> Int {
  if 0 <= i < roots.size { value_at(roots[..i], x) * value_at(roots[i + 1..], x) } else { 0 }
}

// The product of the gaps between all pairs of nodes. The recurrence's fractions are over this, and
// the table's equal ones are over a denominator that may leave strides out.
pub spec fn full_denominator(nodes: [Integer]) -> Int {
  if nodes.size == 0 { return 1 }
  earlier = nodes[..nodes.size - 1]
  full_denominator(earlier) * value_at(earlier, nodes[nodes.size - 1])
}

// The numerator of c[i][k].
spec fn numerator(nodes: [Integer], i: Int, k: Int) -> Int {
  if nodes.size == 0 { return 0 }
  earlier = nodes[..nodes.size - 1]
  x = nodes[nodes.size - 1]
  if i == earlier.size { return derivative(earlier, k) * full_denominator(earlier) }
  (x.value() * numerator(earlier, i, k) - k * numerator(earlier, i, k - 1))
    * cofactor(earlier, i, x)
}

// The numerators of the weights of order k, each times `factor`.
pub spec fn column(nodes: [Integer], k: Int, factor: Int) -> [Int] {
  claim result.size == nodes.size

  range_list(0, nodes.size).map(i => numerator(nodes, i, k) * factor)
}

pub spec fn exact_degree(nodes: [Integer], k: Int) -> Int {
  if derivative(nodes, k) == 0 { nodes.size } else { nodes.size - 1 }
}

// Whether the row's fractions, over this denominator, equal the recurrence's.
spec fn is_row(row: [Integer], denominator: Int, nodes: [Integer], i: Int, order: Int) -> Bool {
  row.size == order + 1 and every k in 0..row.size {
    row[k].value() * full_denominator(nodes) == numerator(nodes, i, k) * denominator
  }
}

pub spec fn are_gaps(gaps: [Gap], stride: Integer, nodes: [Integer], x: Integer) -> Bool {
  stride.value() > 0
    and gaps.size == nodes.size
    and every i, gap in gaps { gap.in_steps(stride) == x.value() - nodes[i].value() }
}

spec fn times_x_minus_t(derivatives: [Integer], x: Integer, k: Int) -> Int {
  require 0 <= k < derivatives.size

  lower = if k == 0 { 0 } else { k * derivatives[k - 1].value() }
  x.value() * derivatives[k].value() - lower
}

proof fn gap_times_cofactor(roots: [Integer], i: Int, x: Integer) {
  require 0 <= i < roots.size
  claim (x.value() - roots[i].value()) * cofactor(roots, i, x) == value_at(roots, x)

  if i < roots.size - 1 {
    earlier = roots[..roots.size - 1]
    gap_times_cofactor(earlier, i, x)
  }
}

proof fn one_more_node(nodes: [Integer], x: Integer) {
  claim (nodes + [x])[..nodes.size] == nodes
  claim full_denominator(nodes + [x]) == full_denominator(nodes) * value_at(nodes, x)
}

proof fn gaps_multiply(gaps: [Gap], stride: Integer, nodes: [Integer], x: Integer) {
  require are_gaps(gaps, stride, nodes, x)
  claim value_at(nodes, x) == product_in_steps(gaps, stride)

  if gaps.size > 0 {
    gaps_multiply(gaps[..gaps.size - 1], stride, nodes[..nodes.size - 1], x)
  }
}

proof fn row_is_updated(
  before: [Integer],
  after: [Integer],
  denominator: Int,
  growth: Int,
  factor: Int,
  nodes: [Integer],
  x: Integer,
  i: Int,
  order: Int,
) {
  require 0 <= i < nodes.size,
    is_row(before, denominator, nodes, i, order),
    after.size == before.size
  require factor * (x.value() - nodes[i].value()) == growth
  require every k in 0..after.size { after[k].value() == times_x_minus_t(before, x, k) * factor }

  claim is_row(after, denominator * growth, nodes + [x], i, order)

  one_more_node(nodes, x)
  gap_times_cofactor(nodes, i, x)
  prove every k in 0..after.size {
    after[k].value() * full_denominator(nodes + [x])
      == numerator(nodes + [x], i, k) * (denominator * growth)
  } by {
    unscaled = x.value() * numerator(nodes, i, k) - k * numerator(nodes, i, k - 1)
    prove times_x_minus_t(before, x, k) * full_denominator(nodes) == unscaled * denominator
    prove numerator(nodes + [x], i, k) == unscaled * cofactor(nodes, i, x)
  }
}

proof fn row_is_new(
  row: [Integer],
  factor: Int,
  left_out: Int,
  growth: Int,
  nodes: [Integer],
  x: Integer,
  order: Int,
) {
  require value_at(nodes, x) == growth * left_out, row.size == order + 1
  require every k in 0..row.size { row[k].value() == derivative(nodes, k) * factor }
  claim is_row(row, factor * left_out * growth, nodes + [x], nodes.size, order)
}

proof fn zero_only_at_roots(roots: [Integer], x: Integer) {
  require every root in roots { root.value() != x.value() }
  claim value_at(roots, x) != 0

  if roots.size > 0 { zero_only_at_roots(roots[..roots.size - 1], x) }
}

pub proof fn distinct_nodes_have_weights(nodes: [Integer]) {
  require every j in 0..nodes.size {
    every i in 0..j { nodes[i].value() != nodes[j].value() }
  }

  claim full_denominator(nodes) != 0

  if nodes.last() is some(last) {
    distinct_nodes_have_weights(nodes[..nodes.size - 1])
    zero_only_at_roots(nodes[..nodes.size - 1], last)
  }
}
