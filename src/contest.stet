// Keeps the quietest subset of sensors in one category.
import ./fraction { Fraction }

// A subset that's accurate enough.
pub data Candidate { sensors: List<Size>, noise_gain: Fraction }

pub type Category = overall | of_size(Size) | without(sensor: Size)

fn Category.admits(self, candidate: Candidate) -> Bool {
  match self {
    :overall => true
    :of_size(size) => candidate.sensors.size == size
    :without(sensor) => not candidate.sensors.has(sensor)
  }
}

// A tie goes to fewer sensors, and then to those that were listed first, so the winner doesn't
// depend on the order of the search.
fn Candidate.beats(self, other: Candidate) -> Bool {
  versus = @noise_gain.compare(other.noise_gain)
  if versus != 0 { return versus < 0 }
  if @sensors.size != other.sensors.size { return @sensors.size < other.sensors.size }
  @sensors < other.sensors
}

pub type Contest {
  pub readonly category: Category,
  pub readonly winner: Candidate? = none,
  pub readonly entrants: ProofOnly<List<Candidate>> = proof_only([]),
}
  claim is_quietest(@winner, @category, @entrants)

// Whether `winner` is one of the category's candidates, and none of them has less noise gain. It
// may only be none if the category has no candidates.
pub spec fn is_quietest(winner: Candidate?, category: Category, candidates: [Candidate]) -> Bool {
  chosen = winner else return every candidate in candidates { not category.admits(candidate) }
  candidates.has(chosen) and category.admits(chosen) and every candidate in candidates {
    if category.admits(candidate) { chosen.noise_gain.is_at_most(candidate.noise_gain) }
  }
}

pub fn Contest.new(category: Category) -> Contest { Contest { category } }

pub fn Contest.enter(edit self, candidate: Candidate) {
  claim @entrants == old @entrants + [candidate] and @category == old @category

  @entrants = proof_only(@entrants + [candidate])
  if @category.admits(candidate) { keep_better(edit @winner, candidate) }
}

pub fn Contest.merge(edit self, other: Contest) {
  require other.category == @category
  claim @entrants == old @entrants + other.entrants and @category == old @category

  @entrants = proof_only(@entrants + other.entrants)
  if other.winner is some(rival) { keep_better(edit @winner, rival) }
}

fn keep_better(edit winner: Candidate?, rival: Candidate) {
  claim winner == rival or winner == old winner
  claim every gain: Fraction {
    if is_within(old winner, gain) or is_within(rival, gain) { is_within(winner, gain) }
  }

  if winner is some(holder) and not rival.beats(holder) { return }
  winner = rival
}

spec fn is_within(winner: Candidate?, gain: Fraction) -> Bool {
  winner is some(holder) and holder.noise_gain.is_at_most(gain)
}
