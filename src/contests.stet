// How close a close call is, and which precincts bear on it.
//
// A contest turns when a weighted sum of the party totals crosses zero. Counts err independently,
// so that sum's variance is the sum of each precinct's part. Recounting a precinct removes its
// part, which makes the parts a fair way to rank them.
import ./changes { Contest }
import ./miscounts { Trial, error_variance }
import ./rules { million }
import ./stress { Election }

// Returns the fewest votes that turn the contest, if only one party's total changes. They're added
// to a challenger or to a party below its threshold, and taken from one that has reached it.
pub fn margin(election: Election, contest: Contest) -> Int {
  (rules, totals) = (election.rules, election.totals)
  match contest {
    :ratio(defender, challenger) => {
      level =
        totals[defender.party] * rules.divisors[challenger.held] / rules.divisors[defender.held]
      level + 1 - totals[challenger.party]
    }
    :threshold(party) => {
      // A party's own votes also count toward the total that its threshold is a share of.
      threshold = rules.parties[party].threshold
      spare = totals[party] * million - totals.sum() * threshold
      per_vote = million - threshold
      if spare < 0 { (-spare).ceil_div(per_vote) } else { min(spare / per_vote + 1, totals[party]) }
    }
  }
}

// Returns how far one more vote for each party pushes the contest toward turning.
fn weights(election: Election, contest: Contest) -> List<F64> {
  rules = election.rules
  var weights = List.filled(rules.parties.size, 0.0)
  match contest {
    :ratio(defender, challenger) => {
      weights[defender.party] = -1.0 / F64(rules.divisors[defender.held])
      weights[challenger.party] = 1.0 / F64(rules.divisors[challenger.held])
    }
    :threshold(party) => {
      direction = if election.outcome.is_qualified[party] { -1.0 } else { 1.0 }
      weights.fill(-direction * F64(rules.parties[party].threshold) / F64(million))
      weights[party] += direction
    }
  }

  weights
}

// A precinct's share of a contest's variance, from 0 to 1.
pub data Bearing { precinct: Size, share: F64 }

// Returns every precinct whose errors can move the contest, with the largest share first.
pub fn bearings(election: Election, contest: Contest) -> List<Bearing> {
  party_weights = weights(election, contest)
  var found = List<Bearing>(), total = 0.0
  for index, precinct in election.counts.precincts {
    var variance = 0.0
    for party, weight in party_weights {
      if weight != 0.0 {
        variance += weight * weight * error_variance(precinct.votes[party], precinct.error_rate)
      }
    }

    if variance > 0.0 { found.push(Bearing { precinct: index, share: variance }) }
    total += variance
  }

  for edit bearing in found { bearing.share /= total }
  found.sort_by(bearing => -bearing.share)
  found
}

// A count that a trial altered, and how far that pushed a contest toward turning.
pub data Push { precinct: Size, party: Size, distance: F64 }

// Returns the trial's errors that did the most to turn the contest, with the largest first.
pub fn largest_pushes(
  election: Election,
  contest: Contest,
  trial: Trial,
  most: Size,
) -> List<Push> {
  require most > 0

  var largest = List<Push>()
  for party, weight in weights(election, contest) {
    if weight == 0.0 { continue }
    for index, precinct in election.counts.precincts {
      distance = weight * F64(trial.votes[party][index] - precinct.votes[party])
      to_beat = if largest.size < most { 0.0 } else { largest[most - 1].distance }
      if distance <= to_beat { continue }
      largest.insert(largest.partition_point(push => push.distance >= distance), Push {
        precinct: index,
        party,
        distance,
      })

      largest.truncate(most)
    }
  }

  largest
}
