// Keeps the best subset of sensors in each category.
import ./fraction { Fraction }
import ./ratio { Ratio, whole }

// A subset that's accurate enough. With --noise, it has a score in proportion to the square of its
// total error. That's behind a pointer, so that a search with no scores doesn't pay for the room.
pub data Candidate { sensors: List<Size>, noise_gain: Fraction, score: Frozen<Fraction>? = none }

pub type Category = overall | of_size(Size) | without(sensor: Size)

pub spec fn Category.includes(self, sensors: [Size]) -> Bool {
  match self {
    :overall => true
    :of_size(size) => sensors.size == size
    :without(lost) => every sensor in sensors { sensor != lost }
  }
}

// Whether `ours` has fewer sensors, or as many with the first difference in its favor.
pub spec fn wins_a_tie(ours: [Size], theirs: [Size]) -> Bool {
  ours.size < theirs.size or (ours.size == theirs.size and ours <= theirs)
}

// In one search, either all the candidates have scores or none does.
pub spec fn Candidate.score_or_zero(self) -> Ratio { @score?.value() else whole(0) }

pub spec fn Candidate.is_as_good_as(self, other: Candidate) -> Bool {
  (ours, theirs) = (@score_or_zero(), other.score_or_zero())
  ours.is_at_most(theirs) and if theirs.is_at_most(ours) { @is_as_quiet_as(other) }
}

pub spec fn Candidate.is_as_quiet_as(self, other: Candidate) -> Bool {
  @noise_gain.is_at_most(other.noise_gain)
    and if other.noise_gain.is_at_most(@noise_gain) { wins_a_tie(@sensors, other.sensors) }
}

proof fn as_good_is_transitive(a: Candidate, b: Candidate, c: Candidate) {
  about a.is_as_good_as(b), b.is_as_good_as(c)
  claim if a.is_as_good_as(b) and b.is_as_good_as(c) { a.is_as_good_as(c) }
}

// A tie goes to less noise gain, then to fewer sensors, and then to those that were listed first,
// so the winner doesn't depend on the order of the search.
fn Candidate.beats(self, other: Candidate) -> Bool {
  claim if result { @is_as_good_as(other) } else { other.is_as_good_as(self) }

  var versus = compare_scores(@score, other.score)
  if versus == 0 { versus = @noise_gain.compare(other.noise_gain) }
  if versus != 0 { return versus < 0 }
  if @sensors.size != other.sensors.size { return @sensors.size < other.sensors.size }
  @sensors < other.sensors
}

fn compare_scores(ours: Frozen<Fraction>?, theirs: Frozen<Fraction>?) -> Int {
  match (ours, theirs) {
    (none, none) => 0
    (some(a), some(b)) => a.compare(b)
    (some(a), none) => a.numerator.sign()
    (none, some(b)) => -b.numerator.sign()
  }
}

// Losing a sensor only matters if the overall winner uses it, so no other needs a fallback. That
// keeps the work on a candidate the same, however many sensors the tower has.
pub type Contest {
  pub readonly entrants: ProofOnly<List<Candidate>> = proof_only([]),
  overall: Candidate? = none,
  by_size: List<Candidate?>,
  fallbacks: List<Candidate?> = [],  // The winner without each of the overall winner's sensors.
}
  claim is_winner(@overall, :overall, @entrants)
  claim every size, winner in @by_size { is_winner(winner, :of_size(size), @entrants) }
  claim if @overall is some(leader) {
    @fallbacks.size == leader.sensors.size and every i, winner in @fallbacks {
      is_winner(winner, :without(leader.sensors[i]), @entrants)
    }
  }

// Whether `winner` is one of the category's candidates, and is as good as any of them. It may only
// be none if the category has no candidates.
pub spec fn is_winner(winner: Candidate?, category: Category, candidates: [Candidate]) -> Bool {
  chosen = winner
    else return every candidate in candidates { not category.includes(candidate.sensors) }
  candidates.has(chosen) and category.includes(chosen.sensors) and every candidate in candidates {
    if category.includes(candidate.sensors) { chosen.is_as_good_as(candidate) }
  }
}

pub fn Contest.new(sensor_count: Size) -> Contest {
  claim result.entrants.size == 0

  Contest { by_size: List.filled(sensor_count + 1, none) }
}

// Returns none if no entrant is in the category.
pub fn Contest.winner(self, category: Category) -> Candidate? {
  claim is_winner(result, category, @entrants)

  match category {
    :overall => @overall
    :of_size(size) => @by_size[size]
    :without(lost) => {
      leader = try @overall
      if leader.sensors.find(lost) is some(i) { @fallbacks[i] } else { leader }
    }
  }
}

pub fn Contest.enter(edit self, candidate: Candidate) {
  claim @entrants == old @entrants + [candidate]

  if @overall is some(leader) and not candidate.beats(leader) {
    for i, lost in leader.sensors {
      if not candidate.sensors.has(lost) { keep_better(edit @fallbacks[i], candidate) }
    }
  } else {
    @fallbacks = candidate.sensors.map(lost => @winner(:without(lost)))
    @overall = candidate
  }

  keep_better(edit @by_size[candidate.sensors.size], candidate)
  @entrants = proof_only(@entrants + [candidate])
}

pub fn Contest.merged(self, other: Contest) -> Contest {
  claim result.entrants == @entrants + other.entrants

  overall = @joint_winner(other, :overall)
  by_size = List.filled_by(@by_size.size, size => @joint_winner(other, :of_size(size)))
  fallbacks = (overall?.sensors else []).map(lost => @joint_winner(other, :without(lost)))
  Contest { entrants: proof_only(@entrants + other.entrants), overall, by_size, fallbacks }
}

fn Contest.joint_winner(self, other: Contest, category: Category) -> Candidate? {
  claim is_winner(result, category, @entrants + other.entrants)

  var winner = @winner(category)
  if other.winner(category) is some(rival) { keep_better(edit winner, rival) }
  winner
}

fn keep_better(edit winner: Candidate?, rival: Candidate) {
  claim winner == rival or winner == old winner
  claim every other: Candidate {
    if holds_off(old winner, other) or holds_off(rival, other) { holds_off(winner, other) }
  }

  if winner is some(holder) and not rival.beats(holder) { return }
  winner = rival
}

spec fn holds_off(winner: Candidate?, other: Candidate) -> Bool {
  winner is some(holder) and holder.is_as_good_as(other)
}
