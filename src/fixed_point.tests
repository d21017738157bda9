type Few = List<i16> where 1 <= it.size <= 5
type Positive = u32 where it > 0

fn weights_of(numerators: [Int], denominator: Int) -> Weights {
  Weights {
    numerators: numerators.map(n => Integer.from_int(n)),
    denominator: Integer.from_int(denominator),
  }
}

// Adds one more numerator, so that they total zero.
fn balanced(numerators: [i16]) -> List<Int> {
  var all = numerators.map(n => Int(n))
  all.push(-all.sum())
  all
}

fn converted(numerators: [Int], denominator: Int, bits: WeightBits) -> Text {
  fixed = FixedPoint(weights_of(numerators, denominator), bits)
  "{fixed.integers} >> {fixed.shift}"
}

test "conversions worked by hand" {
  expect converted([-3, 4, -1], 2, 8) == "[-48, 64, -16] >> 5"
  expect converted([-127, 127], 1, 8) == "[-127, 127] >> 0"
  expect converted([-128, 128], 1, 8) == "[-64, 64] >> -1"
  expect converted([-1, 1], 1, 64) == "[-{1 << 62}, {1 << 62}] >> 62"
}

test "the narrowest word still holds a weight that isn't zero" {
  expect converted([-3, 3], 1, 3) == "[-3, 3] >> 0"
  expect converted([-301, 301], 100, 3) == "[-2, 2] >> -1"
  expect converted([-301, 150, 151], 100, 3) == "[-2, 1, 1] >> -1"
}

test "the total stays zero where rounding each to the nearest would lose it" {
  // The scaled weights are 2.67, -5.33 and 2.67.
  expect converted([1, -2, 1], 3, 4) == "[3, -5, 2] >> 3"

  // They're 1.3, 1.4, 1.3 and -4.
  expect converted([13, 14, 13, -40], 10, 4) == "[1, 2, 1, -4] >> 0"
}

test "the integers total zero, are close, and use the word" (
  drawn: Few,
  denominator: Positive,
  bits: WeightBits,
) {
  exact = weights_of(balanced(drawn), denominator)
  fixed = FixedPoint(exact, bits)
  integers = fixed.integers.map(integer => integer.to_i128() else panic("too large"))
  expect integers.sum() == 0

  step = FixedPoint { integers: [all_ones(1), all_ones(1).neg()], shift: fixed.shift }
  for i, weight in fixed.weights().fractions() {
    expect weight.sub(exact.fractions()[i]).abs().compare(step.weights().fractions()[0]) < 0
  }

  limit = (i128(1) << (bits - 1)) - 1
  expect integers.all(integer => -limit <= integer <= limit)
  if drawn.any(n => n != 0) {
    expect integers.any(integer => max(integer, -integer) >= limit / 2)
  }
}

fn shifted(numerators: [Int], denominator: Int, bits: WeightBits, shift: Shift) -> Text {
  fixed = FixedPoint.with_shift(weights_of(numerators, denominator), bits, shift)
  "{fixed.integers} >> {fixed.shift}"
}

test "a given shift sets the scale" {
  expect shifted([-3, 4, -1], 2, 8, 1) == "[-3, 4, -1] >> 1"
  expect shifted([1, -2, 1], 3, 16, 3) == "[3, -5, 2] >> 3"
  expect shifted([-100, 100], 1, 8, -3) == "[-12, 12] >> -3"
}

test "a given shift may use the whole signed word, and no more" {
  expect shifted([1, -2, 1], 1, 8, 6) == "[64, -128, 64] >> 6"
  expect shifted([-1, 2, -1], 1, 8, 6) fails BadShift { misfit: :overflow, own_shift: 5, .. }
  expect shifted([64, -129, 65], 1, 8, 0) fails BadShift { misfit: :overflow, .. }
  expect shifted([1, -2, 1], 1, 64, 62) == "[{1 << 62}, {Int.min_value()}, {1 << 62}] >> 62"
  expect shifted([-1, 2, -1], 1, 64, 62) fails BadShift { misfit: :overflow, .. }
}

// A tie between remainders goes to the first listed.
test "a given shift is judged after rounding" {
  expect shifted([-255, 255], 2, 8, 0) == "[-127, 127] >> 0"
  expect shifted([255, -255], 2, 8, 0) fails BadShift { misfit: :overflow, .. }
  expect shifted([1, -1], 2, 8, 0) == "[1, -1] >> 0"
  expect shifted([-1, 1], 2, 8, 0) fails BadShift { misfit: :all_zero, own_shift: 7, .. }
}

test "giving the shift that would be picked changes nothing" (
  drawn: Few,
  denominator: Positive,
  bits: WeightBits,
) {
  exact = weights_of(balanced(drawn), denominator)
  own = FixedPoint(exact, bits)
  if drawn.any(n => n != 0) { expect FixedPoint.with_shift(exact, bits, own.shift) == own }
}

test "the accumulator is just wide enough for the extreme samples" (
  drawn: Few,
  sample_bits: SampleBits,
  is_signed: Bool,
) {
  integers = balanced(drawn)
  lowest: i128 = if is_signed { -(i128(1) << (sample_bits - 1)) } else { 0 }
  highest = lowest + (i128(1) << sample_bits) - 1
  var needed = 1
  for pattern in 0..1 << integers.size {
    var sum: i128 = 0
    for i, integer in integers {
      sum += integer * if (pattern >> i) & 1 == 1 { highest } else { lowest }
      while not (-(i128(1) << (needed - 1)) <= sum < i128(1) << (needed - 1)) { needed += 1 }
    }
  }

  fixed = FixedPoint { integers: weights_of(integers, 1).numerators, shift: 0 }
  expect fixed.accumulator_bits(sample_bits) == needed
}
