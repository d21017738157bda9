// Judges whether the integers' rounding error is too large for them to be trusted.
import big { Integer }
import ./fraction { Fraction }
import ./ratio { Ratio, over, whole }
import ./stencil { raised }

spec fn distance(position: Fraction, at: Fraction) -> Ratio {
  position.value().minus(at.value()).abs()
}

// The greatest distance from `at` to a sensor.
spec fn reach_of(positions: [Fraction], at: Fraction) -> Ratio {
  claim every position in positions { distance(position, at).is_at_most(result) }
  claim result == whole(0) or any position in positions { result == distance(position, at) }

  last = positions.last() else return whole(0)
  others = reach_of(positions[..positions.size - 1], at)
  if distance(last, at).is_at_most(others) { others } else { distance(last, at) }
}

// Whether |coefficient| * reach^exponent is at most 1/100.
spec fn is_small(coefficient: Ratio, reach: Ratio, exponent: Int) -> Bool {
  if exponent >= 0 {
    coefficient.abs().times(raised(reach, exponent)).is_at_most(over(1, 100))
  } else {
    coefficient.abs().is_at_most(over(1, 100).times(raised(reach, -exponent)))
  }
}

// `errors` has the rounding error's coefficients, from that of the first derivative up.
pub spec fn has_large_term(
  errors: [Fraction],
  order: Int,
  positions: [Fraction],
  at: Fraction,
) -> Bool {
  any i, error in errors {
    not is_small(error.value(), reach_of(positions, at), order - (i + 1))
  }
}

pub fn is_too_coarse(errors: [Fraction], order: Int, positions: [Fraction], at: Fraction) -> Bool {
  claim result == has_large_term(errors, order, positions, at)

  reach = find_reach(positions, at)
  for i, error in errors {
    if is_large(error, reach, order - (i + 1)) { return true }
  }

  false
}

fn is_large(coefficient: Fraction, reach: Fraction, exponent: Int) -> Bool {
  claim result == not is_small(coefficient.value(), reach.value(), exponent)

  var size = coefficient.abs(), limit = Fraction(Integer.from_int(1), Integer.from_int(100))
  if exponent >= 0 {
    size = size.mul(raise(reach, exponent))
  } else {
    limit = limit.mul(raise(reach, -exponent))
  }

  size.compare(limit) > 0
}

fn find_reach(positions: [Fraction], at: Fraction) -> Fraction {
  claim result.value() == reach_of(positions, at)

  var reach = Fraction.from_int(0)
  for done, position in positions {
    invariant reach.value() == reach_of(positions[..done], at)

    away = position.sub(at).abs()
    if away.compare(reach) > 0 { reach = away }
  }

  reach
}

fn raise(base: Fraction, exponent: Size) -> Fraction {
  claim result.value() == raised(base.value(), exponent)

  var product = Fraction.from_int(1)
  for done in 0..exponent {
    invariant product.value() == raised(base.value(), done)

    product = base.mul(product)
  }

  product
}
