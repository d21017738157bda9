// Turns exact weights into small integers for a fixed-point logger, which computes
//
//   estimate = (the sum of integer * sample) / 2^shift
import big { Integer }
import ./formula { Weights }

// The width of a signed weight. With only two bits, every weight could round to zero.
pub type WeightBits = Int where 3 <= it <= 64

// The width of a reading, which may be signed or unsigned.
pub type SampleBits = Int where 1 <= it <= 64

pub data Logger { weight_bits: WeightBits, sample_bits: SampleBits }

pub type FixedPoint { pub readonly integers: List<Integer>, pub readonly shift: Int }

// The weights have to total zero, as those of any derivative do.
pub fn FixedPoint.new(weights: Weights, bits: WeightBits) -> FixedPoint {
  shift = largest_shift(weights, bits)
  numerators = weights.numerators.map(numerator => numerator.shl(max(shift, 0)))
  FixedPoint {
    integers: round_together(numerators, weights.denominator.shl(max(-shift, 0))),
    shift,
  }
}

// Returns the largest shift at which no scaled weight is further from 0 than 2^(bits - 1) - 1, so
// that each fits whichever way it's rounded.
fn largest_shift(weights: Weights, bits: WeightBits) -> Int {
  var largest = Integer.from_int(0)
  for numerator in weights.numerators {
    if numerator.abs().compare(largest) > 0 { largest = numerator.abs() }
  }

  limit = weights.denominator.mul(all_ones(bits - 1))
  var shift = limit.magnitude.bit_length() - largest.magnitude.bit_length()
  while largest.shl(max(shift, 0)).compare(limit.shl(max(-shift, 0))) > 0 { shift -= 1 }
  shift
}

// Rounds fractions that total zero to integers that do too. It rounds them all down, and then
// rounds up those with the largest remainders, which leaves the least squared error.
fn round_together(numerators: [Integer], denominator: Integer) -> List<Integer> {
  var integers = List<Integer>(), remainders = List<Integer>(), sum = Integer.from_int(0)
  for numerator in numerators {
    division = numerator.div_rem_floor(denominator) else panic("a denominator is never zero")
    sum = sum.add(division.quotient)
    integers.push(division.quotient)
    remainders.push(division.remainder)
  }

  while sum.negative {
    at = find_largest(remainders)
    integers[at] = integers[at].add_int(1)
    remainders[at] = remainders[at].sub(denominator)
    sum = sum.add_int(1)
  }

  integers
}

fn find_largest(numbers: [Integer]) -> Size {
  require numbers.size > 0

  var largest: Size = 0
  for i, number in numbers {
    if number.compare(numbers[largest]) > 0 { largest = i }
  }

  largest
}

fn all_ones(bits: Size) -> Integer { Integer.from_int(1).shl(bits).sub_int(1) }

// The weights that the integers really stand for.
pub fn FixedPoint.weights(self) -> Weights {
  Weights {
    numerators: @integers.map(integer => integer.shl(max(-@shift, 0))),
    denominator: Integer.from_int(1).shl(max(@shift, 0)),
  }
}

// Returns the width of the narrowest signed accumulator that no samples can overflow.
//
// The sum is largest when the positive weights get the highest sample and the negative ones the
// lowest. The two groups cancel, so only the samples' span matters, and not whether they're signed.
pub fn FixedPoint.accumulator_bits(self, sample_bits: SampleBits) -> Int {
  var positive = Integer.from_int(0)
  for integer in @integers {
    if not integer.negative { positive = positive.add(integer) }
  }

  positive.mul(all_ones(sample_bits)).magnitude.bit_length() + 1
}
