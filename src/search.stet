// Tests the subsets of the sensors, to find the best that are accurate enough.
import ./accuracy { Accuracy }
import ./contest { Candidate, Category, is_winner, wins_a_tie }
import ./formula { Formula, Order, is_ascending, stencil_for }
import ./fraction { Fraction }
import ./grid { Grid, are_distinct }
import ./ratio { Ratio }
import ./sizes { fewest_sensors, one_if, subset_count }
import ./standings { Standings, Verdict, is_lesser }
import ./stencil { Stencil }

part best
part proofs/coverage, proofs/length, proofs/choice, proofs/misses

pub data Search {
  grid: Grid,
  order: Order,
  accuracy: Accuracy,
  working: List<Size>,  // Only these sensors are used.
  max_sensors: Int,
}

pub spec fn Search.is_valid(self) -> Bool {
  is_ascending(@working) and are_distinct(@grid.positions)
}

pub spec fn Search.all_work(self, sensors: [Size]) -> Bool {
  every sensor in sensors { @working.has(sensor) }
}

spec fn Search.has_tested_size(self, subset: [Size]) -> Bool {
  @order < subset.size and @accuracy.degree <= subset.size <= @max_sensors
}

// Whether the search has to test this subset.
pub spec fn Search.covers(self, subset: [Size]) -> Bool {
  is_ascending(subset) and @all_work(subset) and @has_tested_size(subset)
}

// How many subsets the search has to test.
pub spec fn Search.length(self) -> Int {
  subset_count(@working.size, max(@order + 1, @accuracy.degree), @max_sensors)
}

// Whether the candidates are just the tested subsets that are accurate, with their true figures.
spec fn Search.has_judged(self, standings: Standings) -> Bool {
  standings.contest.entrants.map(candidate => candidate.sensors)
      == standings.tested.filter(subset => @is_accurate(subset))
    and every candidate in standings.contest.entrants { @has_true_figures(candidate) }
    and @is_nearest_among(standings.nearest_miss, standings.tested)
}

spec fn Search.has_true_figures(self, candidate: Candidate) -> Bool {
  opaque
  stencil = @stencil(candidate.sensors)
  scale = ratio.whole(@accuracy.bound?.scale() else 1)
  candidate.noise_gain.value().equals(stencil.noise_gain())
    and candidate.score_or_zero().equals(@accuracy.squared_error(stencil).times(scale))
}

// Whether the search has tested each subset that it covers once, and no other, and judged them all.
pub spec fn Search.is_finished(self, standings: Standings) -> Bool {
  @has_judged(standings)
    and every subset: List<Size> { standings.tested.count_of(subset) == one_if(@covers(subset)) }
}

// Tests every subset of the working sensors, from `fewest_sensors` up to `max_sensors` of them.
//
// The cores share the work, as one part for each subset of the first few sensors.
pub fn Search.run(self) -> Standings {
  proved require @is_valid()
  claim @is_finished(result)
  claim result.tested_count == @length() by { @tests_its_length(result) }
  claim every candidate in result.contest.entrants { @all_work(candidate.sensors) } by {
    @candidate_is_covered(result, candidate)
  }

  split = min(@working.size / 2, max_split_sensors)
  firsts = subsets_of(@working[..split])
  spare = @working[split..]
  var parts = List.filled(firsts.size, Standings(0))
  parts.parallel_each((at, edit part) => {
    invariant every i in 0..at { @is_part(parts[i], firsts[i], spare) }

    part = @run_part(firsts[at], spare)
  })

  var standings = Standings(@grid.points.size)
  for done, part in parts {
    invariant every subset: List<Size> {
      standings.tested.count_of(subset)
        == if @has_tested_size(subset) { ways_from_any(subset, firsts[..done], spare) } else { 0 }
    }

    // Each part judged its own subsets rightly, and merging keeps that.
    invariant @is_on_track(standings)

    spec before = standings
    standings.merge(part)
    proof @merge_stays_on_track(before, part, standings)
  }

  prove every subset: List<Size> {
    standings.tested.count_of(subset) == one_if(@covers(subset))
  } by {
    parts_add_up(subset, @working[..split], spare)
    only_one_way(subset, [], @working)
  }

  // Now that every tested subset is covered, being on track means that all were judged rightly.
  prove every subset in standings.tested { @covers(subset) }

  standings
}

// This makes 1,024 parts, which keeps the cores busy on towers of up to about 40 sensors.
const max_split_sensors = 10

fn subsets_of(sensors: [Size]) -> List<List<Size>> {
  claim result == all_subsets(sensors)

  var subsets: List<List<Size>> = [[]]
  for sensor in sensors { subsets.append(subsets.map(subset => subset + [sensor])) }

  subsets
}

// Tests the subsets that have all of `first`, and any of `spare`.
fn Search.run_part(self, first: [Size], spare: [Size]) -> Standings {
  claim @is_part(result, first, spare)

  fewest = fewest_sensors(@order, @accuracy)
  var standings = Standings(@grid.points.size)
  if first.size > @max_sensors or first.size + spare.size < fewest { return standings }

  formula = Formula(@grid, @order, first)
  if first.size >= fewest { @judge(formula, edit standings) }
  @extend(formula, spare, edit standings)
  standings
}

// Tests each way to add one or more of `spare` to the formula. Subsets that start alike share those
// steps of the recurrence, so each costs about one step.
fn Search.extend(self, take start: Formula, spare: [Size], edit standings: Standings) {
  proved require start.is_on(@grid) and start.order == @order
  claim if @is_on_track(old standings) { @is_on_track(standings) }
  claim every subset: List<Size> {
    standings.tested.count_of(subset)
      == (old standings).tested.count_of(subset)
        + if @has_tested_size(subset) { extensions(subset, (old start).sensors, spare) } else { 0 }
  }

  fewest = fewest_sensors(@order, @accuracy)
  var formula = start
  for i, sensor in spare {
    invariant every subset: List<Size> {
      standings.tested.count_of(subset)
        == (old standings).tested.count_of(subset)
          + if @has_tested_size(subset) {
            extensions(subset, (old start).sensors, spare)
              - extensions(subset, formula.sensors, spare[i..])
          } else {
            0
          }
    }

    if formula.sensors.size >= @max_sensors { return }

    // The subsets that leave this sensor out need a copy of the table, and the rest reuse it.
    later = spare[i + 1..]
    if not later.is_empty() and formula.sensors.size + later.size >= fewest {
      @extend(formula, later, edit standings)
    }

    formula.add(@grid, sensor)
    if formula.sensors.size >= fewest { @judge(formula, edit standings) }
  }
}

fn Search.judge(self, formula: Formula, edit standings: Standings) {
  proved require formula.is_on(@grid) and formula.order == @order
  claim standings.tested == (old standings).tested + [formula.sensors]
  claim if @is_on_track(old standings) { @is_on_track(standings) }

  spec before = standings
  verdict = @verdict(formula)
  standings.record(formula.sensors, verdict)
  proof @judging_stays_on_track(before, formula.sensors, verdict, standings)
}

spec fn Search.is_fair(self, verdict: Verdict, subset: [Size]) -> Bool {
  match verdict {
    :inexact => not @is_accurate(subset) and not @is_near_miss(subset)
    :too_biased(bias) => not @is_accurate(subset)
      and @is_near_miss(subset)
      and bias.value().equals(@worst_bias(subset))
    :accurate(candidate) => @is_accurate(subset)
      and not @is_near_miss(subset)
      and candidate.sensors == subset
      and @has_true_figures(candidate)
  }
}

fn Search.verdict(self, formula: Formula) -> Verdict {
  proved require formula.is_on(@grid) and formula.order == @order
  claim if are_distinct(@grid.positions) and @covers(formula.sensors) {
    @is_fair(result, formula.sensors)
  }

  proof formula.is_for_its_sensors(@grid)
  if not @accuracy.is_met_but_for_bias(formula) { return :inexact }

  next_degree = @accuracy.degree + 1
  if @accuracy.bound?.excessive_bias(formula, next_degree) is some(bias) {
    return :too_biased(bias)
  }

  noise_gain = formula.noise_gain()
  score = @accuracy.bound?.score(formula, next_degree, noise_gain)
  :accurate(Candidate { sensors: formula.sensors, noise_gain, score })
}
