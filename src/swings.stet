// How far errors that all lean one way can push a contest, and how far it has to go to turn.
//
// Swings are whole numbers. Between seats, they're multiplied by both seats' divisors, and for a
// threshold they're in millionths of a vote.
import ./changes { Contest, Seat }
import ./column { Column }
import ./contests { wins_tie }
import ./miscounts { largest_error }
import ./ranking { Swing }
import ./rules { Votes, million }
import ./stress { Election }

// The most that each count can be off by, as `by_party[party][precinct]`, and each precinct's sum.
pub type Limits {
  pub readonly election: read Election,
  pub readonly by_party: List<List<Int>>,
  of_all: List<Int>,
}

pub fn Limits.new(election: Election) -> Limits {
  by_party = election.counts.columns.map(limits_in)
  of_all =
    List.filled_by(election.counts.names.size, precinct => by_party.sum(limits => limits[precinct]))
  Limits { election, by_party, of_all }
}

fn limits_in(column: Column) -> List<Int> {
  var limits = List<Int>()
  column.each((_, number) => {
    kind = column.kinds[number]
    limits.push(largest_error(kind.count(), kind.rate()))
  })

  limits
}

// Returns how far each precinct pushes the contest, if its counts lean by their full limits.
pub fn Limits.swings(self, contest: Contest) -> List<Swing> {
  rules = @election.rules
  match contest {
    :ratio(defender, challenger) => {
      (falls, rises) = (@by_party[defender.party], @by_party[challenger.party])
      (per_fall, per_rise) = (rules.divisors[challenger.held], rules.divisors[defender.held])
      List.filled_by(
        falls.size,
        precinct => per_fall * falls[precinct] + per_rise * rises[precinct],
      )
    }
    :threshold(party) => {
      (own, share) = (@by_party[party], rules.parties[party].threshold)
      List.filled_by(own.size, precinct => {
        (million - share) * own[precinct] + share * (@of_all[precinct] - own[precinct])
      })
    }
  }
}

// Returns the counts as `votes[party][precinct]`, if these precincts lean against the contest by
// their full limits.
pub fn Limits.leaning(self, contest: Contest, precincts: [Int]) -> List<List<Votes>> {
  var leans = List.filled(@election.counts.names.size, false)
  for precinct in precincts { leans[precinct] = true }
  List.filled_by(@by_party.size, party => {
    (column, way) = (@election.counts.columns[party], direction(@election, contest, party))
    List.filled_by(leans.size, precinct => {
      error = if leans[precinct] { way * @by_party[party][precinct] } else { 0 }
      Votes(column.at(precinct).count() + error)
    })
  })
}

// Which way a party's counts move to turn the contest: 1 for up, -1 for down, or 0 if they stay.
fn direction(election: Election, contest: Contest, party: Size) -> Int {
  match contest {
    :ratio(defender, challenger) => Int(party == challenger.party) - Int(party == defender.party)
    :threshold(own) => if (party == own) == election.outcome.is_qualified[own] { -1 } else { 1 }
  }
}

// Returns the least swing that turns the contest. Its parties have to have votes.
pub fn swing_to_turn(election: Election, contest: Contest) -> Int {
  match contest {
    :ratio(defender, challenger) => swing_to_overtake(election, defender, challenger)
    :threshold(party) => swing_to_cross(election, party)
  }
}

// Drawing level turns a seat unless the tie rules favor it, or it was tied with its challenger.
fn swing_to_overtake(election: Election, defender: Seat, challenger: Seat) -> Int {
  (rules, totals, is_tied) = (election.rules, election.totals, election.outcome.is_tied)
  lead = totals[defender.party] * rules.divisors[challenger.held]
    - totals[challenger.party] * rules.divisors[defender.held]
  were_tied = is_tied[defender.party] and is_tied[challenger.party]
  lead + Int(were_tied or wins_tie(rules, defender, challenger))
}

fn swing_to_cross(election: Election, party: Size) -> Int {
  (votes, share) = (election.totals[party], election.rules.parties[party].threshold)
  spare = votes * million - election.totals.sum() * share
  if not election.outcome.is_qualified[party] { return -spare }

  // A party with no votes left is out, even if that's all that its threshold asks for.
  min(spare + 1, votes * (million - share))
}
