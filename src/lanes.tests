import random
import ./outlook { Range }
import ./rules { Party, TieRule }
import ./samples { SmallRules, dhondt, model_outcome }

fn random_totals(seed: Int, ranges: [Range]) -> List<Batch> {
  var rng = random.new(seed)
  ranges.map(range => batches.filled_by(_ => u32(rng.between(range.low, range.high))))
}

// Returns each party's total in one lane.
fn lane_votes(totals: [Batch], lane: Int) -> List<Votes> {
  totals.map(total => Votes(batches.at(total, lane)))
}

fn Awards.outcome(self, lane: Int) -> Outcome {
  var standings = List<Standing>()
  @read_standings(lane, edit standings)
  outcome_of(@rules, @outlook, standings)
}

fn outcomes(rules: Rules, ranges: [Range], totals: [Batch]) -> List<Outcome> {
  outlook = Outlook.new(rules, ranges)
  var awards = Awards.new(rules, outlook)

  // As in a real run, a party that isn't drawn has no total.
  awards.allocate(List.filled_by(totals.size, party => if outlook.needs_total(party) {
    totals[party]
  } else {
    batches.filled(0)
  }))

  found = List.filled_by(width, lane => awards.outcome(lane))
  for lane in [0, 17, width - 1] {
    samples.each_lane(awards.lanes_like(lane), other => { expect found[other] == found[lane] })
    expect batches.has(awards.lanes_like(lane), lane)
  }

  found
}

fn expect_model(rules: Rules, seed: Int, ranges: [Range]) {
  totals = random_totals(seed, ranges)
  for lane, outcome in outcomes(rules, ranges, totals) {
    expect outcome == model_outcome(rules, lane_votes(totals, lane))
  }
}

test "each lane agrees with the model, where ties and thresholds are common" (
  small: SmallRules,
  seed: Int,
) {
  expect_model(small.rules(), seed, List.filled(small.party_count, Range {
    low: 0,
    high: each(1, 4, 12),
  }))
}

test "each lane agrees with the model, where some seats are sure" (small: SmallRules, seed: Int) {
  var rng = random.new(seed)
  ranges = List.filled_by(small.party_count, _ => {
    low = rng.below(13)
    Range { low, high: low + rng.below(3) }
  })

  expect_model(small.rules(), seed, ranges)
}

test "each lane agrees with the model at the largest votes and divisors" {
  rules = Rules {
    parties: [Party {}, Party { threshold: 333_333 }, Party { tie_rank: u32.max_value() }],
    divisors: [1_999_999_997, 1_999_999_998, 1_999_999_999, 2_000_000_000],
    tie_rule: each(none, some(TieRule.more_votes), some(TieRule.fewer_seats)),
  }

  expect_model(
    rules,
    each(1, 2, 3),
    List.filled(3, Range { low: 3_999_999_994, high: 4_000_000_000 }),
  )
}

test "each lane agrees with the plain allocation of a large chamber" {
  rules = dhondt(20, 150)
  ranges = List.filled(20, Range { low: 0, high: each(30, 5_000_000) })
  totals = random_totals(7, ranges)
  for lane, outcome in outcomes(rules, ranges, totals) {
    expect outcome == allocate(rules, lane_votes(totals, lane))
  }
}
