// Why the recurrence's weights are exact.
//
// Say that n nodes are exact below degree n, and x is added. The new weights then make no error on
// a multiple of (t - x) up to degree n, so their error on any p of that degree is p(x) times their
// error on the constant 1. They're exact for the old node polynomial, which isn't zero at x. So
// their error on 1 is zero, and so is their error on p.
part of fornberg

// What the first `count` weights of order k make of a polynomial, times the full denominator.
spec fn estimate(nodes: [Integer], k: Int, roots: [Integer], count: Int) -> Int {
  if not (0 < count <= nodes.size) { return 0 }
  estimate(nodes, k, roots, count - 1)
    + numerator(nodes, count - 1, k) * value_at(roots, nodes[count - 1])
}

spec fn error(nodes: [Integer], k: Int, roots: [Integer]) -> Int {
  estimate(nodes, k, roots, nodes.size) - full_denominator(nodes) * derivative(roots, k)
}

proof fn estimate_step(
  nodes: [Integer],
  x: Integer,
  k: Int,
  roots: [Integer],
  root: Integer,
  count: Int,
) {
  require 0 <= count <= nodes.size
  claim estimate(nodes + [x], k, roots + [root], count)
    == (x.value() - root.value()) * estimate(nodes + [x], k, roots, count) - value_at(nodes, x) * (
      x.value() * estimate(nodes, k, roots, count) - k * estimate(nodes, k - 1, roots, count)
    )

  if count > 0 {
    i = count - 1
    estimate_step(nodes, x, k, roots, root, i)
    gap_times_cofactor(nodes, i, x)
    value = value_at(roots, nodes[i])
    weight = numerator(nodes + [x], i, k)
    unscaled = x.value() * numerator(nodes, i, k) - k * numerator(nodes, i, k - 1)
    prove weight == unscaled * cofactor(nodes, i, x)
    prove estimate(nodes + [x], k, roots + [root], count)
      == estimate(nodes + [x], k, roots + [root], i)
        + weight * value * (nodes[i].value() - root.value())
  }
}

proof fn error_step(nodes: [Integer], x: Integer, k: Int, roots: [Integer], root: Integer) {
  claim error(nodes + [x], k, roots + [root])
    == (x.value() - root.value()) * error(nodes + [x], k, roots)
      - value_at(nodes, x) * (x.value() * error(nodes, k, roots) - k * error(nodes, k - 1, roots))

  n = nodes.size
  estimate_step(nodes, x, k, roots, root, n)
  one_more_node(nodes, x)
  last_term = numerator(nodes + [x], n, k) * value_at(roots, x)
  prove estimate(nodes + [x], k, roots, n + 1) == estimate(nodes + [x], k, roots, n) + last_term
  prove estimate(nodes + [x], k, roots + [root], n + 1)
    == estimate(nodes + [x], k, roots + [root], n) + last_term * (x.value() - root.value())
  prove derivative(roots + [root], k)
    == k * derivative(roots, k - 1) - root.value() * derivative(roots, k)
}

proof fn zero_at_its_roots(nodes: [Integer], x: Integer, k: Int, count: Int) {
  require 0 <= count <= nodes.size
  claim estimate(nodes + [x], k, nodes, count) == 0

  if count > 0 {
    zero_at_its_roots(nodes, x, k, count - 1)
    gap_times_cofactor(nodes, count - 1, nodes[count - 1])
  }
}

proof fn exact_for_node_polynomial(nodes: [Integer], x: Integer, k: Int) {
  claim error(nodes + [x], k, nodes) == 0

  zero_at_its_roots(nodes, x, k, nodes.size)
}

proof fn error_is_proportional(nodes: [Integer], x: Integer, k: Int, roots: [Integer]) {
  require full_denominator(nodes) != 0, roots.size <= nodes.size
  decreases (nodes.size, roots.size + 1)
  claim error(nodes + [x], k, roots) == value_at(roots, x) * error(nodes + [x], k, [])

  if roots.last() is some(root) {
    fewer = roots[..roots.size - 1]
    error_is_proportional(nodes, x, k, fewer)
    exact_below_size(nodes, k, fewer)
    error_step(nodes, x, k, fewer, root)

    // The old weights are exact for `fewer`, so only the step's first term is left.
    prove error(nodes + [x], k, roots) == (x.value() - root.value()) * error(nodes + [x], k, fewer)
  }
}

proof fn exact_below_size(nodes: [Integer], k: Int, roots: [Integer]) {
  require full_denominator(nodes) != 0, roots.size < nodes.size
  decreases (nodes.size, 0)
  claim error(nodes, k, roots) == 0

  earlier = nodes[..nodes.size - 1]
  x = nodes[nodes.size - 1]
  exact_for_node_polynomial(earlier, x, k)
  error_is_proportional(earlier, x, k, earlier)

  // The old node polynomial isn't zero at x, so there's no error on the constant 1.
  prove error(nodes, k, []) == 0
  error_is_proportional(earlier, x, k, roots)
}

// One degree higher, the error is the same as on the node polynomial, and so it may be zero too.
proof fn error_at_size(nodes: [Integer], k: Int, roots: [Integer]) {
  require full_denominator(nodes) != 0, roots.size == nodes.size
  claim error(nodes, k, roots) == -full_denominator(nodes) * derivative(nodes, k)

  if nodes.size > 0 {
    last = nodes.size - 1
    exact_below_size(nodes, k, roots[..last])
    error_at_size(nodes[..last], k, roots[..last])
    error_at_size(nodes[..last], k - 1, roots[..last])
    error_step(nodes[..last], nodes[last], k, roots[..last], roots[last])
  }
}

// The roots of t^degree.
spec fn zeros(degree: Int) -> [Integer] {
  claim result.size == max(degree, 0)

  if degree <= 0 { return [] }
  zeros(degree - 1) + [Integer { negative: false, magnitude: big.Nat { limbs: [] } }]
}

proof fn zeros_are_a_power(degree: Int, x: Integer) {
  claim value_at(zeros(degree), x) == big.power(x.value(), degree)

  if degree > 0 { zeros_are_a_power(degree - 1, x) }
}

proof fn derivative_of_power(degree: Int, k: Int) {
  require degree >= 0
  claim derivative(zeros(degree), k) == if k == degree { factorial(k) } else { 0 }

  if degree > 0 { derivative_of_power(degree - 1, k - 1) }
}

// Whether the weights are `factor` times the recurrence's fractions of order k.
pub spec fn is_column(weights: [Integer], nodes: [Integer], k: Int, factor: Int) -> Bool {
  every i in 0..weights.size {
    weights[i].value() * full_denominator(nodes) == numerator(nodes, i, k) * factor
  }
}

proof fn split_highest_power(
  weights: [Integer],
  nodes: [Integer],
  k: Int,
  factor: Int,
  p: [Integer],
) {
  require weights.size <= nodes.size, is_column(weights, nodes, k, factor)
  claim weighted_sum(weights, nodes, p) * full_denominator(nodes)
    == if p.size == 0 {
      0
    } else {
      weighted_sum(weights, nodes, p[..p.size - 1]) * full_denominator(nodes)
        + p[p.size - 1].value() * factor * estimate(nodes, k, zeros(p.size - 1), weights.size)
    }

  if weights.size > 0 {
    last = weights.size - 1
    split_highest_power(weights[..last], nodes, k, factor, p)
    zeros_are_a_power(p.size - 1, nodes[last])
    prove weights[last].value() * full_denominator(nodes) == numerator(nodes, last, k) * factor
  }
}

proof fn exact_for_polynomial(
  weights: [Integer],
  nodes: [Integer],
  k: Int,
  factor: Int,
  p: [Integer],
) {
  require weights.size == nodes.size, is_column(weights, nodes, k, factor)
  require full_denominator(nodes) != 0
  require p.size <= nodes.size or (p.size == nodes.size + 1 and derivative(nodes, k) == 0)
  claim weighted_sum(weights, nodes, p) == factor * derivative_at_zero(p, k)

  split_highest_power(weights, nodes, k, factor, p)
  if p.size > 0 {
    degree = p.size - 1
    exact_for_polynomial(weights, nodes, k, factor, p[..degree])
    derivative_of_power(degree, k)
    if degree < nodes.size {
      exact_below_size(nodes, k, zeros(degree))
    } else {
      error_at_size(nodes, k, zeros(degree))
    }
  }
}

proof fn total_is_estimate_of_one(weights: [Integer], nodes: [Integer], k: Int, factor: Int) {
  require weights.size <= nodes.size, is_column(weights, nodes, k, factor)
  claim total(weights) * full_denominator(nodes) == factor * estimate(nodes, k, [], weights.size)

  if weights.size > 0 {
    total_is_estimate_of_one(weights[..weights.size - 1], nodes, k, factor)
  }
}

proof fn power_sum_is_estimate(nodes: [Integer], k: Int, factor: Int, degree: Int, count: Int) {
  require 0 <= count <= nodes.size
  claim power_sum(column(nodes, k, factor)[..count], nodes, degree)
    == factor * estimate(nodes, k, zeros(degree), count)

  if count > 0 {
    power_sum_is_estimate(nodes, k, factor, degree, count - 1)
    zeros_are_a_power(degree, nodes[count - 1])
    prove column(nodes, k, factor)[count - 1] == numerator(nodes, count - 1, k) * factor
  }
}

// Among the powers up to the number of nodes, the weights are exact for just those up to
// `exact_degree`.
pub proof fn column_on_power(nodes: [Integer], k: Int, factor: Int, degree: Int) {
  require full_denominator(nodes) != 0, factor != 0, 0 <= degree <= nodes.size

  exact = factor * full_denominator(nodes) * if degree == k { factorial(k) } else { 0 }
  claim (power_sum(column(nodes, k, factor), nodes, degree) == exact)
    == (degree <= exact_degree(nodes, k))

  power_sum_is_estimate(nodes, k, factor, degree, nodes.size)
  derivative_of_power(degree, k)
  if degree < nodes.size {
    exact_below_size(nodes, k, zeros(degree))
  } else {
    error_at_size(nodes, k, zeros(degree))
  }
}
