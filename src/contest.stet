// Keeps the quietest subset of sensors in one category.
import ./fraction { Fraction }

// A subset that's accurate enough.
pub data Candidate { sensors: List<Size>, noise_gain: Fraction }

pub type Category = overall | of_size(Size) | without(sensor: Size)

pub spec fn Category.includes(self, sensors: [Size]) -> Bool {
  match self {
    :overall => true
    :of_size(size) => sensors.size == size
    :without(lost) => every sensor in sensors { sensor != lost }
  }
}

// Whether `ours` has fewer sensors, or as many with the first difference in its favor.
pub spec fn wins_a_tie(ours: [Size], theirs: [Size]) -> Bool {
  ours.size < theirs.size or (ours.size == theirs.size and ours <= theirs)
}

pub spec fn Candidate.is_as_good_as(self, other: Candidate) -> Bool {
  @noise_gain.is_at_most(other.noise_gain)
    and if other.noise_gain.is_at_most(@noise_gain) { wins_a_tie(@sensors, other.sensors) }
}

proof fn as_good_is_transitive(a: Candidate, b: Candidate, c: Candidate) {
  about a.is_as_good_as(b), b.is_as_good_as(c)
  claim if a.is_as_good_as(b) and b.is_as_good_as(c) { a.is_as_good_as(c) }
}

fn Category.admits(self, candidate: Candidate) -> Bool {
  claim result == @includes(candidate.sensors)

  match self {
    :overall => true
    :of_size(size) => candidate.sensors.size == size
    :without(sensor) => not candidate.sensors.has(sensor)
  }
}

// A tie goes to fewer sensors, and then to those that were listed first, so the winner doesn't
// depend on the order of the search.
fn Candidate.beats(self, other: Candidate) -> Bool {
  claim if result { @is_as_good_as(other) } else { other.is_as_good_as(self) }

  versus = @noise_gain.compare(other.noise_gain)
  if versus != 0 { return versus < 0 }
  if @sensors.size != other.sensors.size { return @sensors.size < other.sensors.size }
  @sensors < other.sensors
}

pub type Contest {
  pub readonly category: Category,
  pub readonly winner: Candidate? = none,
  pub readonly entrants: ProofOnly<List<Candidate>> = proof_only([]),
}
  claim is_quietest(@winner, @category, @entrants)

// Whether `winner` is one of the category's candidates, and none of them has less noise gain or
// would win a tie with it. It may only be none if the category has no candidates.
pub spec fn is_quietest(winner: Candidate?, category: Category, candidates: [Candidate]) -> Bool {
  chosen = winner
    else return every candidate in candidates { not category.includes(candidate.sensors) }
  candidates.has(chosen) and category.includes(chosen.sensors) and every candidate in candidates {
    if category.includes(candidate.sensors) { chosen.is_as_good_as(candidate) }
  }
}

pub fn Contest.new(category: Category) -> Contest { Contest { category } }

pub fn Contest.enter(edit self, candidate: Candidate) {
  claim @entrants == old @entrants + [candidate] and @category == old @category

  @entrants = proof_only(@entrants + [candidate])
  if @category.admits(candidate) { keep_better(edit @winner, candidate) }
}

pub fn Contest.merge(edit self, other: Contest) {
  require other.category == @category
  claim @entrants == old @entrants + other.entrants and @category == old @category

  @entrants = proof_only(@entrants + other.entrants)
  if other.winner is some(rival) { keep_better(edit @winner, rival) }
}

fn keep_better(edit winner: Candidate?, rival: Candidate) {
  claim winner == rival or winner == old winner
  claim every other: Candidate {
    if holds_off(old winner, other) or holds_off(rival, other) { holds_off(winner, other) }
  }

  if winner is some(holder) and not rival.beats(holder) { return }
  winner = rival
}

spec fn holds_off(winner: Candidate?, other: Candidate) -> Bool {
  winner is some(holder) and holder.is_as_good_as(other)
}
