// Turns exact weights into small integers for a fixed-point logger, which computes
//
//   estimate = (the sum of integer * sample) / 2^shift
import big { Integer, Nat, power }
import ./formula { Weights }
import ./polynomial { total }
import ./ratio { Ratio, over, whole }

part proofs/rounding

// The width of a signed weight. With only two bits, every weight could round to zero.
pub type WeightBits = Int where 3 <= it <= 64

// The width of a reading, which may be signed or unsigned.
pub type SampleBits = Int where 1 <= it <= 64

// A shift that's given. One that the program picks has no limit.
pub type Shift = Int where -255 <= it <= 255

pub data Logger { weight_bits: WeightBits, sample_bits: SampleBits, shift: Shift? }

pub type FixedPoint { pub readonly integers: List<Integer>, pub readonly shift: Int }
  claim total(@integers) == 0

// Why the logger can't use the integers that a given shift makes.
pub type Misfit = overflow | all_zero
pub data BadShift { shift: Shift, bits: WeightBits, misfit: Misfit, own_shift: Int }

// Whether `integer` is less than 1 from numerator / denominator.
spec fn is_near(integer: Int, numerator: Int, denominator: Int) -> Bool {
  -denominator < numerator - integer * denominator < denominator
}

// Whether `integer` is less than 1 from weight * 2^shift.
pub spec fn stands_for(integer: Integer, weight: Ratio, shift: Int) -> Bool {
  scaled = weight.times_power(2, shift)
  is_near(integer.value(), scaled.numerator, scaled.denominator)
}

spec fn weight_of(numerator: Integer, weights: Weights) -> Ratio {
  Ratio { numerator: numerator.value(), denominator: weights.denominator.value() }
}

// Whether no weight, times 2^shift, is further from 0 than 2^(bits - 1) - 1.
spec fn fits(weights: Weights, shift: Int, bits: Int) -> Bool {
  every numerator in weights.numerators {
    weight_of(numerator, weights)
      .abs()
      .times_power(2, shift)
      .is_at_most(whole(power(2, bits - 1) - 1))
  }
}

pub spec fn is_in_word(integer: Integer, bits: Int) -> Bool {
  -power(2, bits - 1) <= integer.value() < power(2, bits - 1)
}

// Whether a logger can hold the integers, and get something from them.
pub spec fn are_usable(integers: [Integer], bits: Int) -> Bool {
  (every integer in integers { is_in_word(integer, bits) })
    and any integer in integers { integer.value() != 0 }
}

// Whether each integer is less than one step from its exact weight, on the scale 2^shift.
spec fn are_near(integers: [Integer], weights: Weights, shift: Int) -> Bool {
  integers.size == weights.numerators.size and every i, integer in integers {
    stands_for(integer, weight_of(weights.numerators[i], weights), shift)
  }
}

// Whether some weight, times 2^shift, is at least 1 in size.
spec fn reaches_a_step(weights: Weights, shift: Int) -> Bool {
  any numerator in weights.numerators {
    whole(1).is_at_most(weight_of(numerator, weights).abs().times_power(2, shift))
  }
}

spec fn are_samples(samples: [Integer], lowest: Int, highest: Int) -> Bool {
  lowest <= 0 <= highest and every sample in samples { lowest <= sample.value() <= highest }
}

spec fn accumulated(integers: [Integer], samples: [Integer]) -> Int {
  last = integers.size - 1
  if not (0 <= last < samples.size) { return 0 }
  accumulated(integers[..last], samples) + integers[last].value() * samples[last].value()
}

spec fn worst_samples(integers: [Integer], lowest: Integer, highest: Integer) -> [Integer] {
  integers.map(integer => if integer.value() > 0 { highest } else { lowest })
}

pub fn FixedPoint.new(weights: Weights, bits: WeightBits) -> FixedPoint {
  proved require total(weights.numerators) == 0
  claim are_near(result.integers, weights, result.shift)
  claim result.integers == round_at(weights, result.shift)

  // Each fits the logger's word.
  claim every i, integer in result.integers { integer.value().abs() < power(2, bits - 1) } by {
    near_is_within(
      integer.value(),
      weights.numerators[i].value() * power(2, result.shift),
      weights.denominator.value() * power(2, -result.shift),
      power(2, bits - 1) - 1,
    )
  }

  // The scale is the largest at which the exact weights fit.
  claim fits(weights, result.shift, bits)
  claim every larger: Int {
    if not weights.are_all_zero() and larger > result.shift { not fits(weights, larger, bits) }
  }

  // The word isn't wasted: some integer is about half as large as it could be, or more. So they're
  // never all zero.
  claim if not weights.are_all_zero() {
    any integer in result.integers { integer.value().abs() >= power(2, bits - 2) - 1 >= 1 }
  }

  shift = largest_shift(weights, bits)
  integers = round_at(weights, shift)
  prove if not weights.are_all_zero() {
    any integer in integers { integer.value().abs() >= power(2, bits - 2) - 1 >= 1 }
  } by {
    uses_half_the_word(weights, integers, shift, bits)
  }

  FixedPoint { integers, shift }
}

// Converts the weights on the scale 2^shift, or fails if the logger couldn't use the integers. It's
// they that are judged, since a weight that's just beyond the word may round into it.
pub fn FixedPoint.with_shift(weights: Weights, bits: WeightBits, shift: Shift) -> FixedPoint {
  proved require total(weights.numerators) == 0
  claim succeeds == are_usable(round_at(weights, shift), bits)
  claim if succeeds {
    result.shift == shift and result.integers == round_at(weights, shift)
  }

  claim if succeeds {
    are_near(result.integers, weights, shift) and are_usable(result.integers, bits)
  }

  // However ties are rounded, a shift isn't refused if the exact weights fit and aren't all tiny.
  claim if fits(weights, shift, bits) and reaches_a_step(weights, shift) { succeeds }

  integers = round_at(weights, shift)
  proof near_are_usable(integers, weights, shift, bits)
  if find_misfit(integers, bits) is some(misfit) {
    fail BadShift { shift, bits, misfit, own_shift: largest_shift(weights, bits) }
  }

  FixedPoint { integers, shift }
}

// Giving the shift that the program would have picked changes nothing.
pub proof fn own_shift_changes_nothing(weights: Weights, bits: WeightBits, shift: Shift) {
  require total(weights.numerators) == 0, not weights.are_all_zero()
  require FixedPoint(weights, bits).shift == shift

  // This is just when `with_shift` succeeds.
  claim are_usable(round_at(weights, shift), bits)
  claim if FixedPoint.with_shift(weights, bits, shift) returns given {
    given == FixedPoint(weights, bits)
  }
}

fn find_misfit(integers: [Integer], bits: WeightBits) -> Misfit? {
  claim (result is none) == are_usable(integers, bits)

  highest = all_ones(bits - 1)
  lowest = highest.neg().sub_int(1)
  if integers.any(integer => integer.compare(lowest) < 0 or integer.compare(highest) > 0) {
    return :overflow
  }

  if integers.all(integer => integer.is_zero()) { :all_zero } else { none }
}

// Multiplies the weights by 2^shift, and rounds them together.
fn round_at(weights: Weights, shift: Int) -> List<Integer> {
  proved require total(weights.numerators) == 0
  claim total(result) == 0 and are_near(result, weights, shift)

  numerators = weights.numerators.map(numerator => shifted_up(numerator, shift))
  proof total_is_scaled(weights.numerators, numerators, power(2, shift))
  round_together(numerators, shifted_up(weights.denominator, -shift))
}

// Returns the largest shift at which no scaled weight is further from 0 than 2^(bits - 1) - 1, so
// that each fits whichever way it's rounded.
fn largest_shift(weights: Weights, bits: WeightBits) -> Int {
  claim fits(weights, result, bits)
  claim every larger: Int {
    if not weights.are_all_zero() and larger > result { not fits(weights, larger, bits) }
  } by {
    smaller_shift_fits(weights, result + 1, larger, bits)
  }

  claim if not weights.are_all_zero() { not fits(weights, result + 1, bits) }

  var largest = Integer.from_int(0)
  for i, numerator in weights.numerators {
    invariant every j in 0..i { weights.numerators[j].value().abs() <= largest.value() }
    invariant largest.value() == 0
      or any j in 0..i { weights.numerators[j].value().abs() == largest.value() }

    if numerator.abs().compare(largest) > 0 { largest = numerator.abs() }
  }

  limit = weights.denominator.mul(all_ones(bits - 1))
  var shift = limit.magnitude.bit_length() - largest.magnitude.bit_length()
  proof longer_is_larger(largest.value(), limit.value(), shift + 1)
  while shifted_up(largest, shift).compare(shifted_up(limit, -shift)) > 0 {
    invariant if largest.value() > 0 {
      largest.value() * power(2, shift + 1) > limit.value() * power(2, -(shift + 1))
    }

    shift -= 1
  }

  proof fits_within_limit(weights, shift, bits, limit.value())
  proof fits_within_limit(weights, shift + 1, bits, limit.value())
  shift
}

// Rounds fractions that total zero to integers that do too. It rounds them all down, and then
// rounds up those with the largest remainders, which leaves the least squared error.
fn round_together(numerators: [Integer], denominator: Integer) -> List<Integer> {
  proved require total(numerators) == 0 and denominator.value() > 0
  claim total(result) == 0 and result.size == numerators.size
  claim every i, integer in result {
    is_near(integer.value(), numerators[i].value(), denominator.value())
  }

  spec unit = denominator.value()
  var integers = List<Integer>(), remainders = List<Integer>(), sum = Integer.from_int(0)
  for done, numerator in numerators {
    invariant integers.size == done and are_divided(numerators, unit, integers, remainders)
    invariant sum.value() == total(integers) and total(remainders) >= 0
    invariant sum.value() * unit + total(remainders) == total(numerators[..done])

    division = numerator.div_rem_floor(denominator) else panic("a denominator is never zero")
    sum = sum.add(division.quotient)
    integers.push(division.quotient)
    remainders.push(division.remainder)
  }

  while sum.negative {
    invariant integers.size == numerators.size
      and are_divided(numerators, unit, integers, remainders)
    invariant sum.value() == total(integers) and sum.value() <= 0
    invariant sum.value() * unit + total(remainders) == 0

    prove sum.value() < 0 by { Nat.equals_by_value(sum.magnitude, Nat { limbs: [] }) }
    at = find_largest(remainders)
    proof largest_is_positive(remainders, remainders[at].value())
    integers[at] = integers[at].add_int(1)
    remainders[at] = remainders[at].sub(denominator)
    sum = sum.add_int(1)
  }

  integers
}

fn find_largest(numbers: [Integer]) -> Size {
  require numbers.size > 0
  claim result < numbers.size
    and every number in numbers { number.value() <= numbers[result].value() }

  var largest: Size = 0
  for i, number in numbers {
    if number.compare(numbers[largest]) > 0 { largest = i }
  }

  largest
}

// To scale a fraction by 2^shift, call this on its numerator with shift, and on its denominator
// with -shift.
fn shifted_up(number: Integer, shift: Int) -> Integer {
  claim result.value() == number.value() * power(2, shift)

  if shift > 0 { number.shl(shift) } else { number }
}

fn all_ones(bits: Size) -> Integer { Integer.from_int(1).shl(bits).sub_int(1) }

// The weights that the integers really stand for, which are each integer / 2^shift.
pub spec fn FixedPoint.values(self) -> [Ratio] {
  @integers.map(integer => whole(integer.value()).times_power(2, -@shift))
}

pub fn FixedPoint.weights(self) -> Weights {
  claim result.numerators.size == @integers.size
  claim every i, numerator in result.numerators {
    over(numerator.value(), result.denominator.value()) == @values()[i]
  }

  Weights {
    numerators: @integers.map(integer => shifted_up(integer, -@shift)),
    denominator: shifted_up(Integer.from_int(1), @shift),
  }
}

// Returns the width of the narrowest signed accumulator that no samples can overflow.
//
// The sum is largest when the positive weights get the highest sample and the negative ones the
// lowest. The two groups cancel, so only the samples' span matters, and not whether they're signed.
pub fn FixedPoint.accumulator_bits(self, sample_bits: SampleBits) -> Int {
  claim positive_total(@integers) * (power(2, sample_bits) - 1) < power(2, result - 1)
  claim result == 1
    or (result > 1
      and positive_total(@integers) * (power(2, sample_bits) - 1) >= power(2, result - 2))

  var positive = Integer.from_int(0)
  for i, integer in @integers {
    invariant positive.value() == positive_total(@integers[..i])

    if not integer.negative { positive = positive.add(integer) }
  }

  positive.mul(all_ones(sample_bits)).magnitude.bit_length() + 1
}

// The accumulator holds the total after any count of terms. `lowest` is 0 for unsigned samples, and
// negative for signed ones.
pub proof fn never_overflows(
  fixed: FixedPoint,
  bits: SampleBits,
  samples: [Integer],
  lowest: Int,
  count: Int,
) {
  require samples.size == fixed.integers.size, 0 <= count <= samples.size
  require are_samples(samples, lowest, lowest + power(2, bits) - 1)
  claim accumulated(fixed.integers[..count], samples).abs()
    < power(2, fixed.accumulator_bits(bits) - 1)

  between_extremes(fixed.integers, samples, lowest, lowest + power(2, bits) - 1, count)
}

// No bit of the accumulator is spare: the worst samples would overflow one that's a bit narrower.
pub proof fn needs_every_bit(
  fixed: FixedPoint,
  bits: SampleBits,
  lowest: Integer,
  highest: Integer,
) {
  require highest.value() == lowest.value() + power(2, bits) - 1
  claim fixed.accumulator_bits(bits) == 1
    or accumulated(fixed.integers, worst_samples(fixed.integers, lowest, highest))
      >= power(2, fixed.accumulator_bits(bits) - 2)

  worst_reach_the_extreme(
    fixed.integers,
    worst_samples(fixed.integers, lowest, highest),
    lowest.value(),
    highest.value(),
  )
}

// A tower at one temperature never shows a gradient.
pub proof fn equal_samples_give_zero(fixed: FixedPoint, samples: [Integer], reading: Int) {
  require samples.size == fixed.integers.size, every sample in samples { sample.value() == reading }
  claim accumulated(fixed.integers, samples) == 0

  equal_samples_scale_total(fixed.integers, samples, reading)
}
