// The terms in which the claims about exactness are stated. A polynomial is the list of its
// coefficients, with the constant first.
import big { Integer, power }

pub spec fn evaluate(polynomial: [Integer], t: Int) -> Int {
  if polynomial.size == 0 { return 0 }
  degree = polynomial.size - 1
  evaluate(polynomial[..degree], t) + polynomial[degree].value() * power(t, degree)
}

pub spec fn factorial(n: Int) -> Int {
  claim result > 0

  if n <= 0 { 1 } else { n * factorial(n - 1) }
}

pub spec fn derivative_at_zero(polynomial: [Integer], order: Int) -> Int {
  if 0 <= order < polynomial.size { factorial(order) * polynomial[order].value() } else { 0 }
}

// The sum of each weight times the polynomial's value at that weight's node.
pub spec fn weighted_sum(weights: [Integer], nodes: [Integer], polynomial: [Integer]) -> Int {
  last = weights.size - 1
  if not (0 <= last < nodes.size) { return 0 }
  weighted_sum(weights[..last], nodes, polynomial)
    + weights[last].value() * evaluate(polynomial, nodes[last].value())
}

pub spec fn total(weights: [Integer]) -> Int { weights.sum(weight => weight.value()) }

// The sum of each weight times a power of its node.
pub spec fn power_sum(weights: [Int], nodes: [Integer], exponent: Int) -> Int {
  last = weights.size - 1
  if not (0 <= last < nodes.size) { return 0 }
  power_sum(weights[..last], nodes, exponent) + weights[last] * power(nodes[last].value(), exponent)
}

pub spec fn values(integers: [Integer]) -> [Int] { integers.map(integer => integer.value()) }
