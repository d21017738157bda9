// Tests the subsets of the sensors, to find the quietest that are accurate enough.
import parallel
import ./contest { Candidate, Category, Contest, is_quietest }
import ./formula { Formula, Order }
import ./fraction { Fraction }
import ./grid { Grid }
import ./ratio
import ./stencil { Stencil }

part proofs/coverage

pub type ErrorLimit = Fraction where not it.numerator.negative, "can't be negative"

// A formula has to be exact up to `degree`, and its error term for the next degree has to be no
// larger than `max_error`.
pub data Accuracy { degree: Int, max_error: ErrorLimit? = none } where degree >= 0

pub spec fn Accuracy.accepts(self, stencil: Stencil) -> Bool {
  stencil.is_exact_to(@degree)
    and if @max_error is some(limit) { stencil.error(@degree + 1).abs().is_at_most(limit.value()) }
}

fn Accuracy.is_met_by(self, formula: Formula) -> Bool {
  claim if result { formula.degree() >= @degree }
  claim if formula.has_enough_sensors() and formula.degree() >= @degree and @max_error is none {
    result
  }

  // At the sizes that are tested, a subset within the limits is accepted, and no other is.
  claim if formula.has_weights() and formula.sensors.size >= max(formula.order + 1, @degree) {
    result == @accepts(formula.stencil())
  }

  if not formula.has_enough_sensors() { return false }
  if formula.degree() != @degree { return formula.degree() > @degree }
  limit = @max_error else return true
  error = formula.leading_error()
  proof ratio.equal_sizes(error.value(), formula.stencil().error(@degree + 1), limit.value())
  error.abs().compare(limit) <= 0
}

pub data Search {
  grid: Grid,
  order: Order,
  accuracy: Accuracy,
  working: List<Size>,  // Only these sensors are used.
  max_sensors: Int,
}

// A subset lists its sensors' indexes in this order, so that it has just one spelling.
pub spec fn is_ascending(sensors: [Size]) -> Bool {
  every j in 0..sensors.size {
    every i in 0..j { sensors[i] < sensors[j] }
  }
}

spec fn Search.has_tested_size(self, subset: [Size]) -> Bool {
  @order < subset.size and @accuracy.degree <= subset.size <= @max_sensors
}

// Whether the search has to test this subset.
pub spec fn Search.covers(self, subset: [Size]) -> Bool {
  is_ascending(subset) and @all_work(subset) and @has_tested_size(subset)
}

spec fn one_if(condition: Bool) -> Int {
  if condition { 1 } else { 0 }
}

pub type Standings {
  pub readonly tested_count: Int = 0,
  pub readonly accurate_count: Int = 0,
  pub readonly tested: ProofOnly<List<List<Size>>> = proof_only([]),
  pub readonly accurate: ProofOnly<List<Candidate>> = proof_only([]),
  contests: List<Contest>,
}
  claim @tested.size == @tested_count

  // Every tested subset that was accurate enough has been entered in every contest.
  claim @accurate.size == @accurate_count
  claim every contest in @contests { contest.entrants == @accurate }

fn Standings.new(sensor_count: Size) -> Standings {
  claim result.accurate.size == 0 and result.tested.size == 0

  var contests: List<Contest> = [Contest(:overall)]
  for size in 1..=sensor_count { contests.push(Contest(:of_size(size))) }
  for sensor in 0..sensor_count { contests.push(Contest(:without(sensor))) }
  Standings { contests }
}

// Returns none if no tested subset in the category was accurate enough.
pub fn Standings.winner(self, category: Category) -> Candidate? {
  claim is_quietest(result, category, @accurate)

  contest = @contests.first_where(contest => contest.category == category)
    else panic("there's a contest for each size and each sensor")
  contest.winner
}

fn Standings.judge(edit self, formula: Formula, accuracy: Accuracy) {
  claim @tested == old @tested + [formula.sensors]
  claim @accurate
    == if accuracy.is_met_by(formula) {
      old @accurate + [candidate_for(formula)]
    } else {
      old @accurate
    }

  @tested_count += 1
  @tested = proof_only(@tested + [formula.sensors])
  if not accuracy.is_met_by(formula) { return }

  @accurate_count += 1
  candidate = candidate_for(formula)
  for i in 0..@contests.size { @contests[i].enter(candidate) }

  @accurate = proof_only(@accurate + [candidate])
}

fn candidate_for(formula: Formula) -> Candidate {
  Candidate { sensors: formula.sensors, noise_gain: formula.noise_gain() }
}

fn Standings.merge(edit self, other: Standings) {
  claim @accurate == old @accurate + other.accurate and @tested == old @tested + other.tested

  @tested_count += other.tested_count
  @accurate_count += other.accurate_count
  for i in 0..@contests.size { @contests[i].merge(other.contests[i]) }

  @tested = proof_only(@tested + other.tested)
  @accurate = proof_only(@accurate + other.accurate)
}

// Smaller subsets aren't tested, since n sensors are never exact beyond degree n.
pub fn fewest_sensors(order: Order, accuracy: Accuracy) -> Int { max(order + 1, accuracy.degree) }

// A search of this many subsets takes a few seconds.
const default_subsets = 1 << 20

// Each sensor doubles the number of subsets. So unless the user chooses a size, this returns the
// largest that keeps within `default_subsets`, or else the smallest that's sure to reach `degree`.
pub fn default_max_sensors(sensor_count: Size, degree: Int) -> Size {
  var subsets_of_size = 1, subsets = 1
  for size in 0..sensor_count {
    if subsets <= default_subsets {
      subsets_of_size = subsets_of_size * (sensor_count - size) / (size + 1)
      subsets += subsets_of_size
    }

    if subsets > default_subsets and size > degree { return size }
  }

  sensor_count
}

spec fn Search.all_work(self, sensors: [Size]) -> Bool {
  every sensor in sensors { @working.has(sensor) }
}

spec fn Search.uses_only_working(self, standings: Standings) -> Bool {
  every candidate in standings.accurate { @all_work(candidate.sensors) }
}

// Tests every subset of the working sensors, from `fewest_sensors` up to `max_sensors` of them.
//
// The cores share the work, as one part for each subset of the first few sensors.
pub fn Search.run(self) -> Standings {
  proved require is_ascending(@working)
  claim @uses_only_working(result)
  claim every subset: List<Size> { result.tested.count_of(subset) == one_if(@covers(subset)) } by {
    parts_add_up(
      subset,
      @working[..min(@working.size / 2, max_split_sensors)],
      @working[min(@working.size / 2, max_split_sensors)..],
    )
    only_one_way(subset, [], @working)
  }

  split = min(@working.size / 2, max_split_sensors)
  firsts = subsets_of(@working[..split])
  spare = @working[split..]
  parts = parallel.map(firsts, first => @run_part(first, spare))
  var standings = Standings(@grid.nodes.size)
  for done, part in parts {
    invariant every subset: List<Size> {
      standings.tested.count_of(subset)
        == if @has_tested_size(subset) { ways_from_any(subset, firsts[..done], spare) } else { 0 }
    }

    invariant @uses_only_working(standings)

    standings.merge(part)
  }

  standings
}

// This makes 1,024 parts, which keeps the cores busy on towers of up to about 40 sensors.
const max_split_sensors = 10

fn subsets_of(sensors: [Size]) -> List<List<Size>> {
  claim every subset in result { subset.all(member => sensors.has(member)) }
  claim result == all_subsets(sensors)

  var subsets: List<List<Size>> = [[]]
  for done, sensor in sensors {
    invariant subsets == all_subsets(sensors[..done])

    subsets.append(subsets.map(subset => subset + [sensor]))
  }

  subsets
}

// Tests the subsets that have all of `first`, and any of `spare`.
fn Search.run_part(self, first: [Size], spare: [Size]) -> Standings {
  claim if @all_work(first) and @all_work(spare) { @uses_only_working(result) }
  claim every subset: List<Size> {
    result.tested.count_of(subset)
      == if @has_tested_size(subset) { ways(subset, first, spare) } else { 0 }
  }

  fewest = fewest_sensors(@order, @accuracy)
  var standings = Standings(@grid.nodes.size)
  if first.size > @max_sensors or first.size + spare.size < fewest { return standings }

  formula = Formula(@grid, @order, first)
  if first.size >= fewest { standings.judge(formula, @accuracy) }
  @extend(formula, spare, edit standings)
  standings
}

// Tests each way to add one or more of `spare` to the formula. Subsets that start alike share those
// steps of the recurrence, so each costs about one step.
fn Search.extend(self, take start: Formula, spare: [Size], edit standings: Standings) {
  spec starts_well =
    @all_work((old start).sensors) and @all_work(spare) and @uses_only_working(old standings)
  claim if starts_well { @uses_only_working(standings) }
  claim every subset: List<Size> {
    standings.tested.count_of(subset)
      == (old standings).tested.count_of(subset)
        + if @has_tested_size(subset) { extensions(subset, (old start).sensors, spare) } else { 0 }
  }

  fewest = fewest_sensors(@order, @accuracy)
  var formula = start
  for i, sensor in spare {
    invariant every subset: List<Size> {
      standings.tested.count_of(subset)
        == (old standings).tested.count_of(subset)
          + if @has_tested_size(subset) {
            extensions(subset, (old start).sensors, spare)
              - extensions(subset, formula.sensors, spare[i..])
          } else {
            0
          }
    }

    if formula.sensors.size >= @max_sensors { return }

    // The subsets that leave this sensor out need a copy of the table, and the rest reuse it.
    later = spare[i + 1..]
    if not later.is_empty() and formula.sensors.size + later.size >= fewest {
      @extend(formula, later, edit standings)
    }

    formula.add(@grid, sensor)
    if formula.sensors.size >= fewest { standings.judge(formula, @accuracy) }
  }
}
