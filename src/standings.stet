// What a search has found so far: its counts, its winners and its nearest miss.
import ./contest { Candidate, Contest }
import ./fraction { Fraction }

// How one subset did.
pub type Verdict = inexact | too_biased(worst_bias: Fraction) | accurate(Candidate)

pub type Standings {
  pub readonly tested_count: Int = 0,
  pub readonly accurate_count: Int = 0,
  pub readonly tested: ProofOnly<List<List<Size>>> = proof_only([]),
  pub readonly contest: Contest,  // Its entrants are the subsets that were accurate enough.

  // The least worst bias of the subsets that failed only the limit on it.
  pub readonly nearest_miss: Fraction? = none,
}
  claim @tested.size == @tested_count and @contest.entrants.size == @accurate_count
  claim every subset in @tested { subset.size <= Size.max_items() }

pub spec fn is_lesser(least: Fraction?, first: Fraction?, second: Fraction?) -> Bool {
  a = first else return least == second
  b = second else return least == first
  (least == first and a.is_at_most(b)) or (least == second and b.is_at_most(a))
}

pub fn Standings.new(sensor_count: Size) -> Standings {
  claim result.tested.size == 0 and result.contest.entrants.size == 0
  claim result.nearest_miss is none

  Standings { contest: Contest(sensor_count) }
}

pub fn Standings.record(edit self, subset: List<Size>, verdict: Verdict) {
  claim @tested == old @tested + [subset]
  claim @contest.entrants
    == old @contest.entrants + if verdict is :accurate(candidate) { [candidate] } else { [] }
  claim @nearest_miss == old @nearest_miss or verdict is :too_biased(_)
  claim if verdict is :too_biased(bias) { is_lesser(@nearest_miss, old @nearest_miss, bias) }

  @tested_count += 1
  @tested = proof_only(@tested + [subset])
  match verdict {
    :inexact => {}
    :too_biased(bias) => keep_less(edit @nearest_miss, bias)
    :accurate(candidate) => {
      @accurate_count += 1
      @contest.enter(candidate)
    }
  }
}

pub fn Standings.merge(edit self, other: Standings) {
  claim @tested == old @tested + other.tested
  claim @contest.entrants == old @contest.entrants + other.contest.entrants
  claim is_lesser(@nearest_miss, old @nearest_miss, other.nearest_miss)

  @tested_count += other.tested_count
  @accurate_count += other.accurate_count
  @contest = @contest.merged(other.contest)
  if other.nearest_miss is some(bias) { keep_less(edit @nearest_miss, bias) }
  @tested = proof_only(@tested + other.tested)
}

fn keep_less(edit least: Fraction?, bias: Fraction) {
  claim is_lesser(least, old least, bias)

  if least is some(held) and held.compare(bias) <= 0 { return }
  least = bias
}
