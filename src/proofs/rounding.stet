// Lemmas about the integer weights and their accumulator.
part of fixed_point

// Whether each integer so far, with its remainder, makes up its numerator.
spec fn are_divided(
  numerators: [Integer],
  unit: Int,
  integers: [Integer],
  remainders: [Integer],
) -> Bool {
  remainders.size == integers.size
    and integers.size <= numerators.size
    and every i in 0..integers.size {
      integers[i].value() * unit + remainders[i].value() == numerators[i].value()
        and -unit < remainders[i].value() < unit
    }
}

proof fn total_is_scaled(numbers: [Integer], scaled: [Integer], factor: Int) {
  require scaled.size == numbers.size
  require every i in 0..numbers.size { scaled[i].value() == numbers[i].value() * factor }
  claim total(scaled) == total(numbers) * factor

  if numbers.size > 0 {
    total_is_scaled(numbers[..numbers.size - 1], scaled[..numbers.size - 1], factor)
  }
}

proof fn largest_is_positive(numbers: [Integer], largest: Int) {
  require total(numbers) > 0, every number in numbers { number.value() <= largest }
  claim largest > 0
}

proof fn near_is_within(integer: Int, numerator: Int, denominator: Int, limit: Int) {
  require is_near(integer, numerator, denominator), numerator.abs() <= denominator * limit
  claim integer.abs() <= limit
}

proof fn near_are_usable(integers: [Integer], weights: Weights, shift: Int, bits: WeightBits) {
  require are_near(integers, weights, shift)
  claim if fits(weights, shift, bits) and reaches_a_step(weights, shift) {
    are_usable(integers, bits)
  }

  step = weights.denominator.value() * power(2, -shift)
  if fits(weights, shift, bits) {
    prove every i, integer in integers { is_in_word(integer, bits) } by {
      near_is_within(
        integer.value(),
        weights.numerators[i].value() * power(2, shift),
        step,
        power(2, bits - 1) - 1,
      )
    }
  }
}

pub proof fn near_to_equal(integer: Int, a: Ratio, b: Ratio) {
  require is_near(integer, a.numerator, a.denominator), b.equals(a)
  claim is_near(integer, b.numerator, b.denominator)
}

proof fn longer_is_larger(a: Int, b: Int, shift: Int) {
  claim if a > 0 and b >= 0 and big.bit_size(a) + shift > big.bit_size(b) {
    a * power(2, shift) > b * power(2, -shift)
  }

  if a > 0 and b >= 0 and big.bit_size(a) + shift > big.bit_size(b) {
    big.bit_size_lower_bound(a)
    big.bit_size_upper_bound(b)
    left = big.bit_size(a) - 1 + max(shift, 0)
    right = big.bit_size(b) + max(-shift, 0)
    big.exponents_add(2, big.bit_size(b), max(-shift, 0))
    big.power_of_two_is_monotonic(right, left)
  }
}

proof fn fits_within_limit(weights: Weights, shift: Int, bits: Int, limit: Int) {
  require limit == weights.denominator.value() * (power(2, bits - 1) - 1)
  claim fits(weights, shift, bits) == every numerator in weights.numerators {
    numerator.value().abs() * power(2, shift) <= limit * power(2, -shift)
  }
}

proof fn smaller_shift_fits(weights: Weights, smaller: Int, larger: Int, bits: Int) {
  require smaller <= larger
  claim if fits(weights, larger, bits) { fits(weights, smaller, bits) }

  big.power_of_two_is_monotonic(smaller, larger)
  big.power_of_two_is_monotonic(-larger, -smaller)
}

// A weight that wouldn't fit at twice the scale is more than half of the limit.
proof fn near_is_over_half(integer: Int, numerator: Int, denominator: Int, shift: Int, half: Int) {
  require denominator > 0
  require is_near(integer, numerator * power(2, shift), denominator * power(2, -shift))
  claim if numerator.abs() * power(2, shift + 1)
      > denominator * power(2, -(shift + 1)) * (2 * half - 1) {
    integer.abs() >= half - 1
  }
}

proof fn uses_half_the_word(weights: Weights, integers: [Integer], shift: Int, bits: WeightBits) {
  require not fits(weights, shift + 1, bits), integers.size == weights.numerators.size
  require every i, integer in integers {
    is_near(
      integer.value(),
      weights.numerators[i].value() * power(2, shift),
      weights.denominator.value() * power(2, -shift),
    )
  }

  claim any integer in integers { integer.value().abs() >= power(2, bits - 2) - 1 >= 1 }

  denominator = weights.denominator.value()
  limit = denominator * power(2, -(shift + 1)) * (power(2, bits - 1) - 1)
  if weights.numerators.find_where(n => n.value().abs() * power(2, shift + 1) > limit) is some(i) {
    numerator = weights.numerators[i].value()
    near_is_over_half(integers[i].value(), numerator, denominator, shift, power(2, bits - 2))
  }
}

spec fn positive_total(integers: [Integer]) -> Int {
  integers.sum(integer => max(integer.value(), 0))
}

proof fn between_extremes(
  integers: [Integer],
  samples: [Integer],
  lowest: Int,
  highest: Int,
  count: Int,
) {
  require are_samples(samples, lowest, highest), 0 <= count <= integers.size <= samples.size
  claim accumulated(integers[..count], samples)
    <= positive_total(integers) * (highest - lowest) + total(integers) * lowest
  claim accumulated(integers[..count], samples)
    >= total(integers) * highest - positive_total(integers) * (highest - lowest)

  if integers.size > 0 {
    last = integers.size - 1
    weight = integers[last].value()
    between_extremes(integers[..last], samples, lowest, highest, min(count, last))
    prove total(integers) == total(integers[..last]) + weight
    prove positive_total(integers) == positive_total(integers[..last]) + max(weight, 0)
    prove lowest <= samples[last].value() <= highest
  }
}

proof fn worst_reach_the_extreme(
  integers: [Integer],
  samples: [Integer],
  lowest: Int,
  highest: Int,
) {
  require integers.size <= samples.size
  require every i, integer in integers {
    samples[i].value() == if integer.value() > 0 { highest } else { lowest }
  }

  claim accumulated(integers, samples)
    == positive_total(integers) * (highest - lowest) + total(integers) * lowest

  if integers.size > 0 {
    last = integers.size - 1
    worst_reach_the_extreme(integers[..last], samples, lowest, highest)
  }
}

proof fn equal_samples_scale_total(integers: [Integer], samples: [Integer], reading: Int) {
  require integers.size <= samples.size, every sample in samples { sample.value() == reading }
  claim accumulated(integers, samples) == total(integers) * reading

  if integers.size > 0 {
    equal_samples_scale_total(integers[..integers.size - 1], samples, reading)
  }
}
