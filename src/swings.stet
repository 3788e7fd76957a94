// How far errors that all lean one way can push a contest, and how far it has to go to turn.
//
// Swings are whole numbers. Between seats, they're multiplied by both seats' divisors, and for a
// threshold they're in millionths of a vote.
part proofs/swings

import ./allocation { Seat, is_ahead, takes_part }
import ./column { Column, Kind }
import ./contests { Contest, wins_tie }
import ./counts { Counts }
import ./election { Election }
import ./miscounts { largest_error }
import ./ranking { Swing, is_marked, marks_for, sum_in }
import ./units { Votes, max_reported_votes, million }

// The claims about a plan are about any counts like these, given as `votes[party][precinct]`. None
// is further from the reported one than its error rate allows, rounded up to a whole vote.
pub spec fn is_within_limits(counts: Counts, votes: [List<Votes>]) -> Bool {
  votes.size == counts.columns.size and every party, column in counts.columns {
    votes[party].size == counts.names.size and every precinct, kind in column.entries() {
      (votes[party][precinct] - kind.count()).abs() * 1_000_000
        < kind.count() * kind.rate().units + 1_000_000
    }
  }
}

// Marks the precincts where any of those counts isn't the reported one.
pub spec fn wrong_precincts(counts: Counts, votes: [List<Votes>]) -> [Bool] {
  opaque

  require is_within_limits(counts, votes)
  claim result.size == counts.names.size
  claim every precinct in 0..result.size { result[precinct] == is_wrong(counts, votes, precinct) }

  range_list(0, counts.names.size).map(precinct => is_wrong(counts, votes, precinct))
}

pub spec fn is_wrong(counts: Counts, votes: [List<Votes>], precinct: Int) -> Bool {
  require is_within_limits(counts, votes)

  0 <= precinct < counts.names.size and any party in 0..votes.size {
    votes[party][precinct] != counts.columns[party].entries()[precinct].count()
  }
}

pub spec fn totals_of(counts: Counts, votes: [List<Votes>]) -> [Votes] {
  opaque

  require is_within_limits(counts, votes)
  claim result.size == votes.size
  claim every party in 0..votes.size { result[party] == votes[party].sum() }

  prove every party in 0..votes.size { 0 <= votes[party].sum() <= 2 * max_reported_votes } by {
    total_fits(counts, votes, party)
  }

  range_list(0, votes.size).map(party => Votes(votes[party].sum()))
}

// It's one party's last seat against another's next, or a threshold, and its parties have votes. A
// seat in a tie is both a last and a next.
pub spec fn is_contest(election: Election, contest: Contest) -> Bool {
  (totals, outcome) = (election.totals, election.outcome)
  match contest {
    :ratio(last, next) => last.party < totals.size
      and next.party < totals.size
      and last.party < outcome.won.size
      and next.party < outcome.won.size
      and outcome.is_tied.size == outcome.won.size
      and last.party != next.party
      and last.held == outcome.won[last.party] + Int(outcome.is_tied[last.party]) - 1
      and next.held == outcome.won[next.party]
      and totals[next.party] > 0
    :threshold(party) => party < totals.size and totals[party] > 0
  }
}

// The claims' own definition of a contest going the other way, if these are the parties' totals.
pub spec fn turns(election: Election, contest: Contest, totals: [Votes]) -> Bool {
  opaque

  (rules, outcome) = (election.rules, election.outcome)
  match contest {
    :ratio(last, next) => if outcome.is_tied[last.party] and outcome.is_tied[next.party] {
      is_ahead(rules, totals, next.party, next.held, last.party, last.held)
    } else {
      not is_ahead(rules, totals, last.party, last.held, next.party, next.held)
    }
    :threshold(party) => takes_part(rules, totals, party) != outcome.is_qualified[party]
  }
}

// The most that each count can be off by, as `by_party[party][precinct]`, and each precinct's sum.
pub type Limits {
  pub readonly election: read Election,
  pub readonly by_party: List<List<Int>>,
  of_all: List<Int>,
}
  claim @by_party.size == @election.counts.columns.size
  claim every party, column in @election.counts.columns {
    are_limits(column.entries(), @by_party[party])
  }

  claim @of_all.size == @election.counts.names.size
  claim every precinct, sum in @of_all { sum == limit_of_all(@by_party, precinct) }

pub fn Limits.new(election: Election) -> Limits {
  claim identical(result.election, election)

  by_party = election.counts.columns.map(limits_in)
  of_all =
    List.filled_by(election.counts.names.size, precinct => by_party.sum(limits => limits[precinct]))
  Limits { election, by_party, of_all }
}

fn limits_in(column: Column) -> List<Int> {
  claim are_limits(column.entries(), result)

  var limits = List<Int>()
  column.each((precinct, number) => {
    invariant are_limits(column.entries()[..precinct], limits)

    kind = column.kinds[number]
    limits.push(largest_error(kind.count(), kind.rate()))
  })

  limits
}

// Returns how far each precinct pushes the contest, if its counts lean by their full limits.
pub fn Limits.swings(self, contest: Contest) -> List<Swing> {
  claim result == @exact_swings(contest)

  rules = @election.rules
  match contest {
    :ratio(defender, challenger) => {
      (falls, rises) = (@by_party[defender.party], @by_party[challenger.party])
      (per_fall, per_rise) = (rules.divisors[challenger.held], rules.divisors[defender.held])
      List.filled_by(
        falls.size,
        precinct => per_fall * falls[precinct] + per_rise * rises[precinct],
      )
    }
    :threshold(party) => {
      (own, share) = (@by_party[party], rules.parties[party].threshold)
      List.filled_by(own.size, precinct => {
        (million - share) * own[precinct] + share * (@of_all[precinct] - own[precinct])
      })
    }
  }
}

// Returns the counts as `votes[party][precinct]`, if these precincts lean against the contest by
// their full limits.
pub fn Limits.leaning(self, contest: Contest, precincts: [Int]) -> List<List<Votes>> {
  claim @is_leaning(contest, marks_for(@election.counts.names.size, precincts), result)

  var leans = List.filled(@election.counts.names.size, false)
  for at, precinct in precincts {
    invariant leans == marks_for(@election.counts.names.size, precincts[..at])

    leans[precinct] = true
  }

  List.filled_by(@by_party.size, party => {
    (column, way) = (@election.counts.columns[party], direction(@election, contest, party))
    List.filled_by(leans.size, precinct => {
      error = if leans[precinct] { way * @by_party[party][precinct] } else { 0 }
      Votes(column.at(precinct).count() + error)
    })
  })
}

// Which way a party's counts move to turn the contest: 1 for up, -1 for down, or 0 if they stay.
fn direction(election: Election, contest: Contest, party: Size) -> Int {
  match contest {
    :ratio(defender, challenger) => Int(party == challenger.party) - Int(party == defender.party)
    :threshold(own) => if (party == own) == election.outcome.is_qualified[own] { -1 } else { 1 }
  }
}

// Returns the least swing that turns the contest. Its parties have to have votes.
pub fn swing_to_turn(election: Election, contest: Contest) -> Int {
  claim result == exact_swing_to_turn(election, contest)

  match contest {
    :ratio(defender, challenger) => swing_to_overtake(election, defender, challenger)
    :threshold(party) => swing_to_cross(election, party)
  }
}

// Drawing level turns a seat unless the tie rules favor it, or it was tied with its challenger.
fn swing_to_overtake(election: Election, defender: Seat, challenger: Seat) -> Int {
  (rules, totals, is_tied) = (election.rules, election.totals, election.outcome.is_tied)
  lead = totals[defender.party] * rules.divisors[challenger.held]
    - totals[challenger.party] * rules.divisors[defender.held]
  were_tied = is_tied[defender.party] and is_tied[challenger.party]
  lead + Int(were_tied or wins_tie(rules, defender, challenger))
}

fn swing_to_cross(election: Election, party: Size) -> Int {
  (votes, share) = (election.totals[party], election.rules.parties[party].threshold)
  spare = votes * million - election.totals.sum() * share
  if not election.outcome.is_qualified[party] { return -spare }

  // A party with no votes left is out, even if that's all that its threshold asks for.
  min(spare + 1, votes * (million - share))
}
