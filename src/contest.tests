import ./helpers { number }

fn winner_of(category: Category, is_reversed: Bool) -> Text {
  var candidates = [
    Candidate { sensors: [0, 1], noise_gain: number("0.50000000000000000000001") },
    Candidate { sensors: [0, 1, 2], noise_gain: number("1/2") },
    Candidate { sensors: [1, 3], noise_gain: number("2/4") },
    Candidate { sensors: [0, 2], noise_gain: number("3/6") },
  ]

  if is_reversed { candidates.reverse() }
  var contest = Contest(4)
  for candidate in candidates { contest.enter(candidate) }
  if contest.winner(category) is some(winner) { "{winner.sensors}" } else { "none" }
}

test "the least gain wins, then the fewest sensors, then the first listed" {
  is_reversed = each(false, true)
  expect winner_of(:overall, is_reversed) == "[0, 2]"
  expect winner_of(:of_size(3), is_reversed) == "[0, 1, 2]"
  expect winner_of(:of_size(4), is_reversed) == "none"
  expect winner_of(:without(2), is_reversed) == "[1, 3]"
}
