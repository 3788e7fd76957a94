// How close a close call is, and which precincts bear on it.
//
// A contest turns when a weighted sum of the party totals crosses zero. Counts err independently,
// so that sum's variance is the sum of each precinct's part. Recounting a precinct removes its
// part, which makes the parts a fair way to rank them.
import ./allocation { Bid, bid, is_ahead, takes_part }
import ./changes { Contest, Seat }
import ./column { Kind, block_size, escape }
import ./election { Election }
import ./miscounts { Miscounts, Trial, error_variance }
import ./rules { Rules, Votes, million }

// Returns the fewest votes that turn the contest, if only one party's total changes. They're added
// to a challenger or to a party below its threshold, and taken from one that has reached it.
pub fn margin(election: Election, contest: Contest) -> Int {
  match contest {
    :ratio(defender, challenger) =>
      votes_to_overtake(election.rules, election.totals, defender, challenger)
    :threshold(party) => votes_to_cross(election.rules, election.totals, party)
  }
}

fn votes_to_overtake(rules: Rules, totals: [Votes], defender: Seat, challenger: Seat) -> Int {
  require totals.size == rules.parties.size, defender.party != challenger.party
  require defender.party < totals.size, defender.held < rules.seats(), totals[defender.party] > 0
  require challenger.party < totals.size, challenger.held < rules.seats()

  // The challenger is ahead with that many more votes, and never with fewer. `votes` is any Int,
  // as it may take more than an election can have.
  claim every votes: Int {
    is_ahead(
      rules,
      totals.map(total => Int(total)).with_item_at(challenger.party, votes),
      challenger.party,
      challenger.held,
      defender.party,
      defender.held,
    ) == (votes >= totals[challenger.party] + result)
  }

  to_match = totals[defender.party] * rules.divisors[challenger.held]
  divisor = rules.divisors[defender.held]
  is_level_enough = wins_tie(rules, challenger, defender)
  needed = if is_level_enough { to_match.ceil_div(divisor) } else { to_match / divisor + 1 }
  needed - totals[challenger.party]
}

// Returns the margin the other way: the fewest votes that the defender has to lose for the
// challenger to be ahead, if no other party's total changes.
pub fn votes_to_fall_behind(
  rules: Rules,
  totals: [Votes],
  defender: Seat,
  challenger: Seat,
) -> Int {
  require totals.size == rules.parties.size, defender.party != challenger.party
  require defender.party < totals.size, defender.held < rules.seats()
  require challenger.party < totals.size, challenger.held < rules.seats()
  require totals[challenger.party] > 0

  // The challenger is ahead once the defender has lost that many votes, and never before.
  claim every votes: Votes {
    is_ahead(
      rules,
      totals.with_item_at(defender.party, votes),
      challenger.party,
      challenger.held,
      defender.party,
      defender.held,
    ) == (votes <= totals[defender.party] - result)
  }

  // No seat looks safe because it would take more votes than the defender has.
  claim result <= totals[defender.party]

  to_match = totals[challenger.party] * rules.divisors[defender.held]
  divisor = rules.divisors[challenger.held]
  is_level_enough = wins_tie(rules, challenger, defender)
  most_kept = if is_level_enough { to_match / divisor } else { to_match.ceil_div(divisor) - 1 }
  totals[defender.party] - most_kept
}

pub fn wins_tie(rules: Rules, seat: Seat, other: Seat) -> Bool {
  level_bid(rules, seat).beats(level_bid(rules, other))
}

// A bid for the seat with a ratio of 1. Only the tie rules can separate two of these, and they rank
// them as they would at any other ratio.
fn level_bid(rules: Rules, seat: Seat) -> Bid {
  votes = List<Votes>.filled(rules.parties.size, rules.divisors[seat.held])
  bid(rules, votes, seat.party, seat.held)
}

fn votes_to_cross(rules: Rules, totals: [Votes], party: Size) -> Int {
  require totals.size == rules.parties.size, party < totals.size, totals[party] > 0

  // The party is on the other side after that many votes, and never after fewer.
  claim every votes: Votes {
    takes_part(rules, totals.with_item_at(party, votes), party)
      == if takes_part(rules, totals, party) {
        votes > totals[party] - result
      } else {
        votes >= totals[party] + result
      }
  }

  // A party's own votes also count toward the total that its threshold is a share of.
  threshold = rules.parties[party].threshold
  spare = totals[party] * million - totals.sum() * threshold
  per_vote = million - threshold
  if spare < 0 { (-spare).ceil_div(per_vote) } else { min(spare / per_vote + 1, totals[party]) }
}

// Returns how far one more vote for each party pushes the contest toward turning.
fn weights(election: Election, contest: Contest) -> List<F64> {
  rules = election.rules
  var weights = List.filled(rules.parties.size, 0.0)
  match contest {
    :ratio(defender, challenger) => {
      weights[defender.party] = -1.0 / F64(rules.divisors[defender.held])
      weights[challenger.party] = 1.0 / F64(rules.divisors[challenger.held])
    }
    :threshold(party) => {
      direction = if election.outcome.is_qualified[party] { -1.0 } else { 1.0 }
      weights.fill(-direction * F64(rules.parties[party].threshold) / F64(million))
      weights[party] += direction
    }
  }

  weights
}

// A precinct's share of a contest's variance, from 0 to 1.
pub data Bearing { precinct: Size, share: F64 }

// Returns every precinct whose errors can move the contest, with the largest share first.
pub fn bearings(election: Election, contest: Contest) -> List<Bearing> {
  var found = List<Bearing>()
  each_bearing(election, contest, bearing => found.push(bearing))
  found.sort_by(bearing => -bearing.share)
  found
}

// The first of a contest's bearings, and then how many others there are and what they share. That
// sum is within `rounding` of what adding them up in order would give.
pub data ShortList { listed: List<Bearing>, others: Size, others_share: F64, rounding: F64 }

// This keeps only the bearings that may be listed, as there can be one for every precinct.
pub fn short_list(election: Election, contest: Contest, most: Int) -> ShortList {
  require most > 0

  var list = ShortList { listed: [], others: 0, others_share: 0.0, rounding: 0.0 }, to_beat = -1.0
  each_bearing(election, contest, bearing => {
    if bearing.share > to_beat { list.listed.push(bearing) } else { list.leave_out(bearing) }
    if list.listed.size / 2 >= most {
      list.keep_largest(most)
      to_beat = list.listed[most - 1].share
    }
  })

  list.keep_largest(most)

  // In either order, each addition is off by at most half an epsilon of the sum.
  list.rounding = 2.0 * F64(list.others) * F64.epsilon() * list.others_share
  list
}

fn ShortList.leave_out(edit self, bearing: Bearing) {
  @others += 1
  @others_share += bearing.share
}

fn ShortList.keep_largest(edit self, most: Int) {
  @listed.sort_by(bearing => -bearing.share)
  while @listed.size > most and @listed.pop() is some(bearing) { @leave_out(bearing) }
}

inline fn each_bearing(election: Election, contest: Contest, visit: fn(Bearing)) {
  var total = 0.0
  each_variance(election, contest, (_, variance) => { total += variance })
  each_variance(election, contest, (precinct, variance) => {
    if variance > 0.0 { visit(Bearing { precinct, share: variance / total }) }
  })
}

// Passes each precinct's position, and its part of the contest's variance.
inline fn each_variance(election: Election, contest: Contest, visit: fn(Size, F64)) {
  party_weights = weights(election, contest)
  columns = election.counts.columns
  common = List.filled_by(columns.size, party => {
    weight = party_weights[party]
    columns[party].kinds.first_items(if weight == 0.0 { 0 } else { escape })
      .map(kind => weighted_variance(weight, kind))
  })

  for index, first_block in columns[0].blocks {
    var parts = List.filled(first_block.codes.size, 0.0)
    for party, weight in party_weights {
      if weight == 0.0 { continue }
      (column, known) = (columns[party], common[party])
      column.blocks[index].each((place, kind) => {
        parts[place] += known.get(kind) else weighted_variance(weight, column.kinds[kind])
      })
    }

    for place, part in parts { visit(index * block_size + place, part) }
  }
}

fn weighted_variance(weight: F64, kind: Kind) -> F64 {
  weight * weight * error_variance(kind.count(), kind.rate())
}

// A count that a trial altered, and how far that pushed a contest toward turning.
pub data Push { precinct: Size, party: Size, reported: Int, drawn: Int, distance: F64 }

// Returns the trial's errors that did the most to turn the contest, with the largest first.
pub fn largest_pushes(
  election: Election,
  contest: Contest,
  miscounts: Miscounts,
  trial: Trial,
  most: Size,
) -> List<Push> {
  var pushes = Pushes { most }
  for party, weight in weights(election, contest) {
    if weight == 0.0 { continue }
    _ = miscounts.draw_column(party, trial.starts[party], (precinct, reported, drawn) => {
      pushes.add(weight, party, precinct, reported, drawn)
    })
  }

  pushes.largest
}

data Pushes { most: Size, largest: List<Push> = [], to_beat: F64 = 0.0 }

inline fn Pushes.add(
  edit self,
  weight: F64,
  party: Size,
  precinct: Size,
  reported: Int,
  drawn: Int,
) {
  distance = weight * F64(drawn - reported)
  if distance <= @to_beat { return }
  place = @largest.partition_point(push => push.distance >= distance)
  @largest.insert(place, Push { precinct, party, reported, drawn, distance })
  @largest.truncate(@most)
  if @largest.size == @most { @to_beat = @largest[@most - 1].distance }
}
