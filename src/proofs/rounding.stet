// Lemmas about the integer weights and their accumulator.
part of fixed_point

// Whether each integer so far, with its remainder, makes up its numerator.
spec fn are_divided(
  numerators: [Integer],
  unit: Int,
  integers: [Integer],
  remainders: [Integer],
) -> Bool {
  remainders.size == integers.size
    and integers.size <= numerators.size
    and every i in 0..integers.size {
      integers[i].value() * unit + remainders[i].value() == numerators[i].value()
        and -unit < remainders[i].value() < unit
    }
}

proof fn total_is_scaled(numbers: [Integer], scaled: [Integer], factor: Int) {
  require scaled.size == numbers.size
  require every i in 0..numbers.size { scaled[i].value() == numbers[i].value() * factor }
  claim total(scaled) == total(numbers) * factor

  if numbers.size > 0 {
    total_is_scaled(numbers[..numbers.size - 1], scaled[..numbers.size - 1], factor)
  }
}

proof fn largest_is_positive(numbers: [Integer], largest: Int) {
  require total(numbers) > 0, every number in numbers { number.value() <= largest }
  claim largest > 0
}

proof fn near_is_within(integer: Int, numerator: Int, denominator: Int, limit: Int) {
  require is_near(integer, numerator, denominator), numerator.abs() <= denominator * limit
  claim integer.abs() <= limit
}

spec fn positive_total(integers: [Integer]) -> Int {
  integers.sum(integer => max(integer.value(), 0))
}

proof fn between_extremes(
  integers: [Integer],
  samples: [Integer],
  lowest: Int,
  highest: Int,
  count: Int,
) {
  require are_samples(samples, lowest, highest), 0 <= count <= integers.size <= samples.size
  claim accumulated(integers[..count], samples)
    <= positive_total(integers) * (highest - lowest) + total(integers) * lowest
  claim accumulated(integers[..count], samples)
    >= total(integers) * highest - positive_total(integers) * (highest - lowest)

  if integers.size > 0 {
    last = integers.size - 1
    weight = integers[last].value()
    between_extremes(integers[..last], samples, lowest, highest, min(count, last))
    prove total(integers) == total(integers[..last]) + weight
    prove positive_total(integers) == positive_total(integers[..last]) + max(weight, 0)
    prove lowest <= samples[last].value() <= highest
  }
}

proof fn equal_samples_scale_total(integers: [Integer], samples: [Integer], reading: Int) {
  require integers.size <= samples.size, every sample in samples { sample.value() == reading }
  claim accumulated(integers, samples) == total(integers) * reading

  if integers.size > 0 {
    equal_samples_scale_total(integers[..integers.size - 1], samples, reading)
  }
}
