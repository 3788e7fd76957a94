import random
import ./rules { Party }
import ./samples { SmallRules, dhondt, model_outcome }

test "only the seats that the ranges could move are left open" {
  rules = Rules { ..dhondt(4, 10), parties: List.filled(4, Party { threshold: 50_000 }) }
  ranges = [6000, 2990, 1000, 10].map(votes => Range { low: votes - 10, high: votes + 10 })
  outlook = Outlook.new(rules, ranges)
  expect outlook.prospects.map(prospect => prospect.sure_seats) == [6, 3, 0, 0]
  expect outlook.contenders == [2] and outlook.open_seats == 1
}

test "what's called sure holds for any totals in the ranges" (small: SmallRules, seed: Int) {
  rules = small.rules()
  var rng = random.new(seed)
  for widest in [0, 1, 1, 2, 5] {
    ranges = rules.parties.map(_ => {
      low = rng.below(13)
      Range { low, high: low + rng.between(0, widest) }
    })

    outlook = Outlook.new(rules, ranges)
    expect outlook.open_seats > 0
    for _ in 0..8 {
      outcome = model_outcome(rules, ranges.map(range => Votes(rng.between(range.low, range.high))))
      for party, prospect in outlook.prospects {
        expect outcome.won[party] >= prospect.sure_seats
        expect prospect.chance is :maybe or outcome.is_qualified[party] == (prospect.chance is :yes)
        if prospect.is_settled {
          expect outcome.won[party] == prospect.sure_seats and not outcome.is_tied[party]
        }
      }
    }
  }
}
