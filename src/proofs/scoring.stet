// Why a score is in proportion to the square of the total error.
part of bound

spec fn square(n: Int) -> Int { n * n }

// The common denominator of the squares of a bound's size and noise.
spec fn score_scale(size: Ratio, noise: Ratio) -> Int {
  square(size.denominator * noise.denominator)
}

spec fn are_costs(bias_cost: Ratio, noise_cost: Ratio, size: Ratio, noise: Ratio) -> Bool {
  bias_cost == whole(square(size.numerator * noise.denominator))
    and noise_cost == whole(square(noise.numerator * size.denominator))
}

proof fn scale_a_term(value: Ratio, factor: Ratio, rest: Int) {
  claim whole(square(factor.numerator * rest))
    .times(value)
    .equals(factor.times(factor).times(value).times(whole(square(factor.denominator * rest))))

  (above, below) = (factor.numerator, factor.denominator)
  (cost, scale) = (whole(square(above * rest)), whole(square(below * rest)))
  ratio.equal_products(cost, value, factor.times(factor).times(scale), value)
  prove factor.times(factor).times(scale).times(value)
    == factor.times(factor).times(value).times(scale)
}

proof fn scale_a_sum(a: Ratio, b: Ratio, scale: Int) {
  claim a.times(whole(scale)).plus(b.times(whole(scale))) == a.plus(b).times(whole(scale))
}

proof fn score_is_in_proportion(
  stencil: Stencil,
  degree: Int,
  size: Ratio,
  noise: Ratio,
  bias_cost: Ratio,
  noise_cost: Ratio,
  bias_gain: Ratio,
  noise_gain: Ratio,
) {
  require are_costs(bias_cost, noise_cost, size, noise)
  require bias_gain.equals(stencil.bias_gain(degree)), noise_gain.equals(stencil.noise_gain())

  score = bias_cost.times(bias_gain.times(bias_gain)).plus(noise_cost.times(noise_gain))
  (scale, wanted) = (whole(score_scale(size, noise)), stencil.squared_error(size, degree, noise))
  claim score.equals(wanted.times(scale))

  bias = size.times(bias_gain)
  error = bias.times(bias).plus(noise.times(noise).times(noise_gain))
  squared_gain = bias_gain.times(bias_gain)
  (bias_part, noise_part) = (bias.times(bias), noise.times(noise).times(noise_gain))
  prove bias_part == size.times(size).times(squared_gain)
  scale_a_term(squared_gain, size, noise.denominator)
  scale_a_term(noise_gain, noise, size.denominator)
  ratio.equal_sums(
    bias_cost.times(squared_gain),
    noise_cost.times(noise_gain),
    bias_part.times(scale),
    noise_part.times(scale),
  )
  scale_a_sum(bias_part, noise_part, score_scale(size, noise))

  ratio.equal_products(size, bias_gain, size, stencil.bias_gain(degree))
  stencil.has_squared_error(size, degree, noise, bias, noise_gain)
  ratio.equals_is_transitive(score, error.times(scale), wanted.times(scale))
}
