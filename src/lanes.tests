import random
import ./rules { Party, TieRule }
import ./samples { SmallRules, dhondt, model_outcome }

fn random_totals(seed: Int, parties: Size, least: Int, most: Int) -> List<Row> {
  var rng = random.new(seed)
  var totals = List.filled(parties, [u32(0); width])
  for edit row in totals {
    for edit votes in row { votes = u32(rng.between(least, most)) }
  }

  totals
}

fn expect_model(rules: Rules, totals: [Row]) {
  for lane, outcome in allocate(rules, totals) {
    expect outcome == model_outcome(rules, lane_votes(totals, lane))
  }
}

test "each lane agrees with the model, where ties and thresholds are common" (
  small: SmallRules,
  seed: Int,
) {
  expect_model(small.rules(), random_totals(seed, small.party_count, 0, each(1, 4, 12)))
}

test "each lane agrees with the model at the largest votes and divisors" {
  rules = Rules {
    parties: [Party {}, Party { threshold: 333_333 }, Party { tie_rank: u32.max_value() }],
    divisors: [1_999_999_997, 1_999_999_998, 1_999_999_999, 2_000_000_000],
    tie_rule: each(none, some(TieRule.more_votes), some(TieRule.fewer_seats)),
  }

  expect_model(rules, random_totals(each(1, 2, 3), 3, 3_999_999_994, 4_000_000_000))
}

test "each lane agrees with the plain allocation of a large chamber" {
  rules = dhondt(20, 150)
  totals = random_totals(7, 20, 0, each(30, 5_000_000))
  for lane, outcome in allocate(rules, totals) {
    expect outcome == allocation.allocate(rules, lane_votes(totals, lane))
  }
}
