// How close a close call is, and which precincts bear on it.
//
// A contest turns when a weighted sum of the party totals crosses zero. Counts err independently,
// so that sum's variance is the sum of each precinct's part. Recounting a precinct removes its
// part, which makes the parts a fair way to rank them.
import sorted/numbers
import ./changes { Contest }
import ./miscounts { Miscounts, Trial, error_variance }
import ./rules { million }
import ./stress { Election }

// Returns the fewest votes that turn the contest, if only one party's total changes. They're added
// to a challenger or to a party below its threshold, and taken from one that has reached it.
pub fn margin(election: Election, contest: Contest) -> Int {
  (rules, totals) = (election.rules, election.totals)
  match contest {
    :ratio(defender, challenger) => {
      level =
        totals[defender.party] * rules.divisors[challenger.held] / rules.divisors[defender.held]
      level + 1 - totals[challenger.party]
    }
    :threshold(party) => {
      // A party's own votes also count toward the total that its threshold is a share of.
      threshold = rules.parties[party].threshold
      spare = totals[party] * million - totals.sum() * threshold
      per_vote = million - threshold
      if spare < 0 { (-spare).ceil_div(per_vote) } else { min(spare / per_vote + 1, totals[party]) }
    }
  }
}

// Returns how far one more vote for each party pushes the contest toward turning.
fn weights(election: Election, contest: Contest) -> List<F64> {
  rules = election.rules
  var weights = List.filled(rules.parties.size, 0.0)
  match contest {
    :ratio(defender, challenger) => {
      weights[defender.party] = -1.0 / F64(rules.divisors[defender.held])
      weights[challenger.party] = 1.0 / F64(rules.divisors[challenger.held])
    }
    :threshold(party) => {
      direction = if election.outcome.is_qualified[party] { -1.0 } else { 1.0 }
      weights.fill(-direction * F64(rules.parties[party].threshold) / F64(million))
      weights[party] += direction
    }
  }

  weights
}

// A precinct's share of a contest's variance, from 0 to 1.
pub data Bearing { precinct: Size, share: F64 }

// The precincts whose errors can move a contest: those with the largest shares, in order, and then
// how many others there are and what they share.
pub data Bearings { listed: List<Bearing>, others: Size, others_share: F64 }

pub fn bearings(election: Election, contest: Contest, most_listed: Int) -> Bearings {
  require most_listed > 0

  var shares = variances(election, contest), total = 0.0, bearing_count = 0
  for variance in shares { total += variance }
  var listed = List<Bearing>(), to_beat = -1.0
  for precinct in 0..shares.size {
    if shares[precinct] == 0.0 { continue }
    shares[precinct] /= total
    bearing_count += 1
    if shares[precinct] > to_beat { listed.push(Bearing { precinct, share: shares[precinct] }) }
    if listed.size / 2 >= most_listed {
      keep_largest(edit listed, most_listed)
      to_beat = listed[most_listed - 1].share
    }
  }

  keep_largest(edit listed, most_listed)

  // The sum's last bits depend on its order, which is largest first.
  numbers.sort_floats(edit shares)
  var others_share = 0.0
  for share in reverse shares[..shares.size - listed.size] { others_share += share }
  Bearings { others: bearing_count - listed.size, others_share, listed }
}

fn keep_largest(edit found: List<Bearing>, most: Int) {
  found.sort_by(bearing => -bearing.share)
  found.truncate(min(most, found.size))
}

// Returns each precinct's part of the contest's variance.
fn variances(election: Election, contest: Contest) -> List<F64> {
  var parts = List.filled(election.counts.names.size, 0.0)
  for party, weight in weights(election, contest) {
    if weight == 0.0 { continue }
    column = election.counts.columns[party]
    by_kind = column.kinds.map(kind => weight * weight * error_variance(kind.count, kind.rate))
    column.each((precinct, kind) => { parts[precinct] += by_kind[kind] })
  }

  parts
}

// A count that a trial altered, and how far that pushed a contest toward turning.
pub data Push { precinct: Size, party: Size, reported: Int, drawn: Int, distance: F64 }

// Returns the trial's errors that did the most to turn the contest, with the largest first.
pub fn largest_pushes(
  election: Election,
  contest: Contest,
  miscounts: Miscounts,
  trial: Trial,
  most: Size,
) -> List<Push> {
  var pushes = Pushes { most }
  for party, weight in weights(election, contest) {
    if weight == 0.0 { continue }
    _ = miscounts.draw_column(party, trial.starts[party], (precinct, reported, drawn) => {
      pushes.add(weight, party, precinct, reported, drawn)
    })
  }

  pushes.largest
}

data Pushes { most: Size, largest: List<Push> = [], to_beat: F64 = 0.0 }

inline fn Pushes.add(
  edit self,
  weight: F64,
  party: Size,
  precinct: Size,
  reported: Int,
  drawn: Int,
) {
  distance = weight * F64(drawn - reported)
  if distance <= @to_beat { return }
  place = @largest.partition_point(push => push.distance >= distance)
  @largest.insert(place, Push { precinct, party, reported, drawn, distance })
  @largest.truncate(@most)
  if @largest.size == @most { @to_beat = @largest[@most - 1].distance }
}
