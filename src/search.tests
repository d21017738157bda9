import big { Integer }
import ./bound { Bound }
import ./helpers { Layout, LowOrder, Quarters, all_sensors, grid_in_quarters, grid_of, number }

// The model gets its weights by multiplying out Lagrange's polynomials, and its accuracy by trying
// them on each power. It shares only Fraction with the program.
fn times(a: Fraction, b: Fraction) -> Fraction {
  Fraction(a.numerator.mul(b.numerator), a.denominator.mul(b.denominator)).in_lowest_terms()
}

fn over(a: Fraction, b: Fraction) -> Fraction { times(a, Fraction(b.denominator, b.numerator)) }

fn whole(n: Int) -> Fraction { Fraction(Integer.from_int(n), Integer.from_int(1)) }

fn plus(a: Fraction, b: Fraction) -> Fraction { a.sub(whole(0).sub(b)) }

fn factorial(n: Int) -> Int {
  if n == 0 { 1 } else { n * factorial(n - 1) }
}

fn lagrange_weight(offsets: [Fraction], i: Int, order: Order) -> Fraction {
  var coefficients = List.filled_by(order + 1, k => whole(if k == 0 { 1 } else { 0 }))
  for j, root in offsets {
    if j == i { continue }
    coefficients = List.filled_by(order + 1, k => {
      shifted = if k == 0 { whole(0) } else { coefficients[k - 1] }
      over(shifted.sub(times(root, coefficients[k])), offsets[i].sub(root))
    })
  }

  times(coefficients[order], whole(factorial(order)))
}

data Measures { sensors: List<Size>, noise_gain: Fraction, bias: Fraction, squared_error: Fraction }

// Returns none if the subset misses the degree or --max-error.
fn model_measures(search: Search, sensors: [Size]) -> Measures? {
  offsets = sensors.map(sensor => search.grid.positions[sensor].sub(search.grid.at))
  var terms = List.filled_by(offsets.size, i => lagrange_weight(offsets, i, search.order))
  var noise_gain = whole(0), bias = whole(0), squared_error = whole(0)
  for weight in terms { noise_gain = plus(noise_gain, times(weight, weight)) }

  for power in 0..=search.accuracy.degree + 1 {
    var error = whole(if power == search.order { -1 } else { 0 })
    for term in terms { error = plus(error, over(term, whole(factorial(power)))) }
    allowed = if power <= search.accuracy.degree { whole(0) } else { search.accuracy.max_error }
    if allowed is some(limit) and error.abs().compare(limit) > 0 { return none }
    if power > search.accuracy.degree { break }
    terms = List.filled_by(offsets.size, i => times(terms[i], offsets[i]))
  }

  if search.accuracy.bound is some(bound) {
    for term in terms { bias = plus(bias, term.abs()) }
    bias = over(times(bound.size, bias), whole(factorial(search.accuracy.degree + 1)))
    if bound.noise is some(noise) {
      squared_error = plus(times(bias, bias), times(times(noise, noise), noise_gain))
    }
  }

  Measures { sensors, noise_gain, bias, squared_error }
}

fn is_less(a: Fraction, b: Fraction) -> Bool { a.sub(b).numerator.negative }

fn model_ranking(search: Search) -> List<Measures> {
  var subsets = List<Measures>()
  for members in 0..1 << search.grid.points.size {
    sensors = all_sensors(search.grid).filter(sensor => (members >> sensor) & 1 == 1)
    if sensors.size > search.max_sensors or sensors.any(s => not search.working.has(s)) { continue }
    if model_measures(search, sensors) is some(measures) { subsets.push(measures) }
  }

  subsets.sort_with((a, b) => a.sensors < b.sensors)
  subsets.sort_by(subset => subset.sensors.size)
  subsets.sort_with((a, b) => is_less(a.noise_gain, b.noise_gain))
  subsets.sort_with((a, b) => is_less(a.squared_error, b.squared_error))
  subsets
}

fn shown(candidate: Candidate?) -> Text {
  if candidate is some(found) { "{found.sensors} {found.noise_gain}" } else { "none" }
}

fn expect_matches_model(search: Search) {
  var ranked = List<Candidate>(), misses = List<Fraction>()
  for subset in model_ranking(search) {
    if search.accuracy.bound?.max_bias is some(limit) and is_less(limit, subset.bias) {
      misses.push(subset.bias)
    } else {
      ranked.push(Candidate { sensors: subset.sensors, noise_gain: subset.noise_gain })
    }
  }

  misses.sort_with((a, b) => is_less(a, b))

  standings = search.run()
  expect standings.nearest_miss?.text() == misses.first()?.text()
  expect standings.accurate_count == ranked.size
  expect shown(standings.contest.winner(:overall)) == shown(ranked.first())
  for i in 0..search.grid.points.size {
    expect shown(standings.contest.winner(:of_size(i + 1)))
      == shown(ranked.first_where(candidate => candidate.sensors.size == i + 1))
    expect shown(standings.contest.winner(:without(i)))
      == shown(ranked.first_where(candidate => not candidate.sensors.has(i)))
  }
}

type Small = Int where 0 <= it <= 2

test "every winner is the model's" (
  layout: Layout,
  at: Quarters,
  order: LowOrder,
  extra_degrees: Small,
  max_error: u8?,
  failed: Small?,
  unused: Small,
) {
  grid = grid_in_quarters(layout, at)
  accuracy = Accuracy {
    degree: order + extra_degrees,
    max_error: max_error.map(n => number("{n}/96")),
  }

  working = all_sensors(grid).filter(sensor => failed != sensor)
  expect_matches_model(Search { grid, order, accuracy, working, max_sensors: 7 - 2 * unused })
}

test "every winner is the model's, given a bound" (
  layout: Layout,
  at: Quarters,
  order: LowOrder,
  extra_degrees: Small,
  size: Small,
  max_bias: u8?,
  noise: u8?,
) {
  grid = grid_in_quarters(layout, at)
  bound = Bound(whole(size), max_bias.map(n => number("{n}/96")), noise.map(n => number("{n}/64")))
  accuracy = Accuracy { degree: order + extra_degrees, bound }
  expect_matches_model(Search { grid, order, accuracy, working: all_sensors(grid), max_sensors: 7 })
}

test "an evenly spaced tower, which is full of ties and lucky layouts" {
  grid = grid_of("3 0 1 6 2 4 5", "3")
  bound = each(none, some(Bound(whole(1), number("2/3"), each(whole(0), number("1/2")))))
  accuracy = Accuracy { degree: each(2..=4), max_error: each(none, some(number("1/6"))), bound }
  working = all_sensors(grid)
  expect_matches_model(Search { grid, order: each(1, 2), accuracy, working, max_sensors: 7 })
}

test "each subset of the right size is tested once" {
  grid = grid_of("1 2 4 8 16 32 64 128 256 512", "0")
  accuracy = Accuracy { degree: 3 }
  standings = Search { grid, order: 1, accuracy, working: all_sensors(grid), max_sensors: 5 }.run()
  expect standings.tested_count == 120 + 210 + 252
  expect standings.accurate_count == 210 + 252
}
