// A close call's margin, which says how many votes it is from turning.
import ./allocation { Seat, is_ahead, takes_part }
import ./contests { Contest, wins_tie }
import ./election { Election }
import ./rules { Rules }
import ./units { Votes, million }

// The fewest votes that a party has to gain or lose, if no other party's total changes.
pub data Shift { party: Size, votes: Int }

// Between two seats, the challenger's gain or the defender's loss is enough by itself to put the
// challenger ahead. Either can be far the smaller.
pub type Margin =
  | to_overtake(gain: Shift, loss: Shift)
  | to_qualify(gain: Shift)
  | to_drop_out(loss: Shift)

pub fn Margin.new(election: Election, contest: Contest) -> Margin {
  (rules, totals) = (election.rules, election.totals)
  match contest {
    :ratio(defender, challenger) => {
      gain = challengers_gain(rules, totals, defender, challenger)
      loss = defenders_loss(rules, totals, defender, challenger)
      :to_overtake(
        Shift { party: challenger.party, votes: gain },
        Shift { party: defender.party, votes: loss },
      )
    }
    :threshold(party) => {
      shift = Shift { party, votes: votes_to_cross(rules, totals, party) }
      if election.outcome.is_qualified[party] { :to_drop_out(shift) } else { :to_qualify(shift) }
    }
  }
}

fn challengers_gain(rules: Rules, totals: [Votes], defender: Seat, challenger: Seat) -> Int {
  require totals.size == rules.parties.size, defender.party != challenger.party
  require defender.party < totals.size, defender.held < rules.seats(), totals[defender.party] > 0
  require challenger.party < totals.size, challenger.held < rules.seats()

  // The challenger is ahead with that many more votes, and never with fewer. `votes` is any Int,
  // as it may take more than an election can have.
  claim every votes: Int {
    is_ahead(
      rules,
      totals.map(total => Int(total)).with_item_at(challenger.party, votes),
      challenger.party,
      challenger.held,
      defender.party,
      defender.held,
    ) == (votes >= totals[challenger.party] + result)
  }

  to_match = totals[defender.party] * rules.divisors[challenger.held]
  divisor = rules.divisors[defender.held]
  is_level_enough = wins_tie(rules, challenger, defender)
  needed = if is_level_enough { to_match.ceil_div(divisor) } else { to_match / divisor + 1 }
  needed - totals[challenger.party]
}

fn defenders_loss(rules: Rules, totals: [Votes], defender: Seat, challenger: Seat) -> Int {
  require totals.size == rules.parties.size, defender.party != challenger.party
  require defender.party < totals.size, defender.held < rules.seats()
  require challenger.party < totals.size, challenger.held < rules.seats()
  require totals[challenger.party] > 0

  // The challenger is ahead once the defender has lost that many votes, and never before.
  claim every votes: Votes {
    is_ahead(
      rules,
      totals.with_item_at(defender.party, votes),
      challenger.party,
      challenger.held,
      defender.party,
      defender.held,
    ) == (votes <= totals[defender.party] - result)
  }

  // No seat looks safe because it would take more votes than the defender has.
  claim result <= totals[defender.party]

  to_match = totals[challenger.party] * rules.divisors[defender.held]
  divisor = rules.divisors[challenger.held]
  is_level_enough = wins_tie(rules, challenger, defender)
  most_kept = if is_level_enough { to_match / divisor } else { to_match.ceil_div(divisor) - 1 }
  totals[defender.party] - most_kept
}

fn votes_to_cross(rules: Rules, totals: [Votes], party: Size) -> Int {
  require totals.size == rules.parties.size, party < totals.size, totals[party] > 0

  // The party is on the other side after that many votes, and never after fewer.
  claim every votes: Votes {
    takes_part(rules, totals.with_item_at(party, votes), party)
      == if takes_part(rules, totals, party) {
        votes > totals[party] - result
      } else {
        votes >= totals[party] + result
      }
  }

  // A party's own votes also count toward the total that its threshold is a share of.
  threshold = rules.parties[party].threshold
  spare = totals[party] * million - totals.sum() * threshold
  per_vote = million - threshold
  if spare < 0 { (-spare).ceil_div(per_vote) } else { min(spare / per_vote + 1, totals[party]) }
}
