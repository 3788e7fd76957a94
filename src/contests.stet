// A contest sets one party's seat against another's, or a party against its threshold. It's a close
// call in the trials' report, and a call in a plan.
import ./allocation { Bid, Outcome, Seat, bid }
import ./rules { Rules }
import ./units { Votes, million }

pub type Contest = ratio(defender: Seat, challenger: Seat) | threshold(party: Size)

pub fn Contest.parties(self) -> List<Size> {
  match self {
    :ratio(defender, challenger) => [defender.party, challenger.party]
    :threshold(party) => [party]
  }
}

// Says whether the tie rules put the seat ahead of the other, if their ratios are equal.
pub fn wins_tie(rules: Rules, seat: Seat, other: Seat) -> Bool {
  level_bid(rules, seat).beats(level_bid(rules, other))
}

// A bid for the seat with a ratio of 1. Only the tie rules can separate two of these, and they rank
// them as they would at any other ratio.
fn level_bid(rules: Rules, seat: Seat) -> Bid {
  votes = List<Votes>.filled(rules.parties.size, rules.divisors[seat.held])
  bid(rules, votes, seat.party, seat.held)
}

// Returns how far one more vote for each party pushes the contest toward turning.
pub fn weights(rules: Rules, reported: Outcome, contest: Contest) -> List<F64> {
  var weights = List.filled(rules.parties.size, 0.0)
  match contest {
    :ratio(defender, challenger) => {
      weights[defender.party] = -1.0 / F64(rules.divisors[defender.held])
      weights[challenger.party] = 1.0 / F64(rules.divisors[challenger.held])
    }
    :threshold(party) => {
      direction = if reported.is_qualified[party] { -1.0 } else { 1.0 }
      weights.fill(-direction * F64(rules.parties[party].threshold) / F64(million))
      weights[party] += direction
    }
  }

  weights
}
