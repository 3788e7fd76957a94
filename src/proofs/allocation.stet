// Shows that the rules allow only one outcome, and restates that outcome by the ranks of its bids.
part of allocation

// Comparing two bids is comparing their ranks.
pub proof fn ranks_order_bids(rules: Rules, votes: [Votes], a: Int, i: Int, b: Int, j: Int) {
  require rules.parties.size == votes.size, 0 <= a < votes.size, 0 <= b < votes.size
  require 0 <= i < rules.divisors.size, 0 <= j < rules.divisors.size, votes[a] > 0, votes[b] > 0
  claim is_ahead(rules, votes, a, i, b, j)
    == (rank(rules, a, votes[a], i) > rank(rules, b, votes[b], j))

  ratios.cross_multiplies(votes[a], rules.divisors[i], votes[b], rules.divisors[j])
  prove if votes[a] * rules.divisors[j] == votes[b] * rules.divisors[i] {
    (i < j) == (votes[a] < votes[b]) and (j < i) == (votes[b] < votes[a])
  }
}

// The rank of a party's last seat, and of its bid for one more.
pub spec fn last_rank(rules: Rules, votes: [Votes], outcome: Outcome, party: Int) -> Int {
  rank(rules, party, votes[party], outcome.won[party] - 1)
}

pub spec fn next_rank(rules: Rules, votes: [Votes], outcome: Outcome, party: Int) -> Int {
  rank(rules, party, votes[party], outcome.won[party])
}

// `is_allocation`, by ranks.
pub spec fn is_ranked(rules: Rules, votes: [Votes], outcome: Outcome) -> Bool {
  fills_seats(rules, votes, outcome)
    and (every a in 0..votes.size {
      every b in 0..votes.size {
        if outcome.won[a] > 0 and outcome.is_qualified[b] and outcome.won[b] < rules.divisors.size {
          last_rank(rules, votes, outcome, a) > next_rank(rules, votes, outcome, b)
        }
      }
    })
    and (every a in 0..votes.size {
      every b in 0..votes.size {
        if outcome.is_tied[a] and outcome.is_qualified[b] {
          next_rank(rules, votes, outcome, a) >= next_rank(rules, votes, outcome, b)
            and outcome.is_tied[b]
              == (next_rank(rules, votes, outcome, a) == next_rank(rules, votes, outcome, b))
        }
      }
    })
    and if outcome.tied_seats > 0 {
      outcome.is_tied.count(tied => tied) > outcome.tied_seats
    } else {
      not outcome.is_tied.has(true)
    }
}

pub proof fn holds_at_most_all(rules: Rules, votes: [Votes], outcome: Outcome) {
  require fills_seats(rules, votes, outcome)
  claim every party in 0..votes.size {
    outcome.won[party] + outcome.tied_seats <= rules.divisors.size
  }
}

pub proof fn allocation_is_ranked(rules: Rules, votes: [Votes], outcome: Outcome) {
  require is_allocation(rules, votes, outcome)
  claim is_ranked(rules, votes, outcome)

  spec won = outcome.won
  prove every a in 0..votes.size {
    every b in 0..votes.size {
      if won[a] > 0 and outcome.is_qualified[b] and won[b] < rules.divisors.size {
        last_rank(rules, votes, outcome, a) > next_rank(rules, votes, outcome, b)
      }
    }
  } by {
    ranks_order_bids(rules, votes, a, won[a] - 1, b, won[b])
  }

  prove every a in 0..votes.size {
    every b in 0..votes.size {
      if outcome.is_tied[a] and outcome.is_qualified[b] {
        next_rank(rules, votes, outcome, a) >= next_rank(rules, votes, outcome, b)
          and outcome.is_tied[b]
            == (next_rank(rules, votes, outcome, a) == next_rank(rules, votes, outcome, b))
      }
    }
  } by {
    ranks_order_bids(rules, votes, a, won[a], b, won[b])
    ranks_order_bids(rules, votes, b, won[b], a, won[a])
  }
}

pub proof fn ranked_is_allocation(rules: Rules, votes: [Votes], outcome: Outcome) {
  require is_ranked(rules, votes, outcome)
  claim is_allocation(rules, votes, outcome)

  spec won = outcome.won
  holds_at_most_all(rules, votes, outcome)
  prove every a in 0..votes.size {
    every b in 0..votes.size {
      if won[a] > 0 and outcome.is_qualified[b] and won[b] < rules.divisors.size {
        is_ahead(rules, votes, a, won[a] - 1, b, won[b])
      }
    }
  } by {
    ranks_order_bids(rules, votes, a, won[a] - 1, b, won[b])
  }

  prove every a in 0..votes.size {
    every b in 0..votes.size {
      if outcome.is_tied[a] and outcome.is_qualified[b] {
        outcome.is_tied[b] != is_ahead(rules, votes, a, won[a], b, won[b])
      }
    }
  } by {
    ranks_order_bids(rules, votes, a, won[a], b, won[b])
  }
}

// If no item of one list is below the other's, and some are above, so is its sum.
pub proof fn sum_exceeds(more: [Size], fewer: [Size], is_above: [Bool]) {
  require more.size == fewer.size, is_above.size == fewer.size
  require every at in 0..fewer.size { more[at] >= fewer[at] + Int(is_above[at]) }
  claim more.sum() >= fewer.sum() + is_above.count(above => above)
  claim if more.sum() == fewer.sum() { more == fewer }
}

proof fn wins_no_more(rules: Rules, votes: [Votes], one: Outcome, other: Outcome, party: Int) {
  require is_ranked(rules, votes, one), is_ranked(rules, votes, other), 0 <= party < votes.size
  claim one.won[party] <= other.won[party]

  if one.won[party] > other.won[party] {
    holds_at_most_all(rules, votes, other)
    ratios.ratios_fall(rules, votes[party], other.won[party], one.won[party] - 1)

    // That bid won in one outcome, and so did all that won or tied in the other.
    prove every b in 0..votes.size { one.won[b] >= other.won[b] + Int(other.is_tied[b]) } by {
      spec held = other.won[b] + Int(other.is_tied[b]) - 1
      if one.won[b] <= held { ratios.ratios_fall(rules, votes[b], one.won[b], held) }
    }

    // So the first outcome would give out more seats than there are.
    sum_exceeds(one.won, other.won, other.is_tied)
  }
}

proof fn ties_no_more(rules: Rules, votes: [Votes], one: Outcome, other: Outcome, party: Int) {
  require is_ranked(rules, votes, one), is_ranked(rules, votes, other), 0 <= party < votes.size
  require one.won == other.won, one.is_qualified == other.is_qualified, one.is_tied[party]
  claim other.is_tied[party]
}

// The rules leave nothing to choose: any outcome that keeps them is the plain allocation's.
pub proof fn has_one_allocation(rules: Rules, votes: [Votes], one: Outcome, other: Outcome) {
  require is_allocation(rules, votes, one), is_allocation(rules, votes, other)
  claim one == other

  allocation_is_ranked(rules, votes, one)
  prove every party in 0..votes.size { one.won[party] == other.won[party] } by {
    wins_no_more(rules, votes, one, other, party)
    wins_no_more(rules, votes, other, one, party)
  }

  prove every party in 0..votes.size { one.is_tied[party] == other.is_tied[party] } by {
    if one.is_tied[party] { ties_no_more(rules, votes, one, other, party) }
    if other.is_tied[party] { ties_no_more(rules, votes, other, one, party) }
  }
}
