import ./rules { Party }
import ./samples { SmallRules, dhondt, model_outcome }

test "the textbook examples of D'Hondt and Sainte-Laguë" {
  votes: List<Votes> = [100_000, 80_000, 30_000, 20_000]
  expect allocate(dhondt(4, 8), votes).won == [4, 3, 1, 0]

  odd_divisors = Rules { ..dhondt(4, 8), divisors: [1, 3, 5, 7, 9, 11, 13, 15] }
  expect allocate(odd_divisors, votes).won == [3, 3, 1, 1]
}

test "a party below its threshold gets nothing, and one exactly on it takes part" {
  rules = Rules { ..dhondt(2, 20), parties: [Party {}, Party { threshold: 100_000 }] }
  expect allocate(rules, [900, 100]).won == [18, 2]
  expect allocate(rules, [901, 100]).won == [20, 0]
}

test "no seat is filled if no party qualifies" {
  outcome = allocate(dhondt(2, 3), [0, 0])
  expect outcome.won == [0, 0] and outcome.tied_seats == 0
}

test "a tie for the last seats is reported" {
  expect allocate(dhondt(4, 3), [200, 100, 100, 99]) == Outcome {
    is_qualified: [true, true, true, true],
    won: [1, 0, 0, 0],
    is_tied: [true, true, true, false],
    tied_seats: 2,
  }
}

test "equal bids aren't a tie if there's a seat for each" {
  outcome = allocate(dhondt(2, 3), [200, 100])
  expect outcome.won == [2, 1] and outcome.tied_seats == 0
}

test "the tie rule comes first, and then the ranks" {
  ranked = Rules { ..dhondt(2, 2), parties: [Party { tie_rank: 1 }, Party { tie_rank: 2 }] }
  expect allocate(ranked, [200, 100]).won == [1, 1]
  expect allocate(Rules { ..ranked, tie_rule: :more_votes }, [200, 100]).won == [2, 0]
  expect allocate(Rules { ..ranked, tie_rule: :fewer_seats }, [100, 200]).won == [1, 1]
  expect allocate(Rules { ..ranked, divisors: [1], tie_rule: :more_votes }, [7, 7]).won == [0, 1]
}

test "ratios that floating point can't tell apart aren't a tie" {
  rules = Rules { ..dhondt(2, 2), divisors: [1_999_999_999, 2_000_000_000] }
  expect allocate(rules, [1_999_999_999, 1_999_999_998]).won == [2, 0]
}

type FewVotes = Int where 0 <= it <= 12

test "it agrees with the model" (small: SmallRules, few: [FewVotes; 5]) {
  rules = small.rules()
  votes = few[..small.party_count].map(count => Votes(count))
  expect allocate(rules, votes) == model_outcome(rules, votes)
}
