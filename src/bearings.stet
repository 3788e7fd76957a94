// How much each precinct bears on a close call, which the report calls its doubt.
//
// A contest turns when a weighted sum of the party totals crosses zero. Counts err independently,
// so that sum's variance is the sum of each precinct's part. Recounting a precinct removes its
// part, which makes the parts a fair way to rank them.
import ./column { Kind, block_size, escape }
import ./contests { Contest, weights }
import ./election { Election }
import ./miscounts { error_variance }

// A precinct's share of a contest's variance, from 0 to 1.
pub data Bearing { precinct: Size, share: F64 }

// Returns every precinct whose errors can move the contest, with the largest share first.
pub fn bearings(election: Election, contest: Contest) -> List<Bearing> {
  var found = List<Bearing>()
  each_bearing(election, contest, bearing => found.push(bearing))
  found.sort_by(bearing => -bearing.share)
  found
}

// The first of a contest's bearings, and then how many others there are and what they share. That
// sum is within `rounding` of what adding them up in order would give.
pub data ShortList { listed: List<Bearing>, others: Size, others_share: F64, rounding: F64 }

// This keeps only the bearings that may be listed, as there can be one for every precinct.
pub fn short_list(election: Election, contest: Contest, most: Int) -> ShortList {
  require most > 0

  var list = ShortList { listed: [], others: 0, others_share: 0.0, rounding: 0.0 }, to_beat = -1.0
  each_bearing(election, contest, bearing => {
    if bearing.share > to_beat { list.listed.push(bearing) } else { list.leave_out(bearing) }
    if list.listed.size / 2 >= most {
      list.keep_largest(most)
      to_beat = list.listed[most - 1].share
    }
  })

  list.keep_largest(most)

  // In either order, each addition is off by at most half an epsilon of the sum.
  list.rounding = 2.0 * F64(list.others) * F64.epsilon() * list.others_share
  list
}

fn ShortList.leave_out(edit self, bearing: Bearing) {
  @others += 1
  @others_share += bearing.share
}

fn ShortList.keep_largest(edit self, most: Int) {
  @listed.sort_by(bearing => -bearing.share)
  while @listed.size > most and @listed.pop() is some(bearing) { @leave_out(bearing) }
}

inline fn each_bearing(election: Election, contest: Contest, visit: fn(Bearing)) {
  var total = 0.0
  each_variance(election, contest, (_, variance) => { total += variance })
  each_variance(election, contest, (precinct, variance) => {
    if variance > 0.0 { visit(Bearing { precinct, share: variance / total }) }
  })
}

// Passes each precinct's position, and its part of the contest's variance.
inline fn each_variance(election: Election, contest: Contest, visit: fn(Size, F64)) {
  party_weights = weights(election.rules, election.outcome, contest)
  columns = election.counts.columns
  common = List.filled_by(columns.size, party => {
    weight = party_weights[party]
    columns[party].kinds.first_items(if weight == 0.0 { 0 } else { escape })
      .map(kind => weighted_variance(weight, kind))
  })

  for index, first_block in columns[0].blocks {
    var parts = List.filled(first_block.codes.size, 0.0)
    for party, weight in party_weights {
      if weight == 0.0 { continue }
      (column, known) = (columns[party], common[party])
      column.blocks[index].each((place, kind) => {
        parts[place] += known.get(kind) else weighted_variance(weight, column.kinds[kind])
      })
    }

    for place, part in parts { visit(index * block_size + place, part) }
  }
}

fn weighted_variance(weight: F64, kind: Kind) -> F64 {
  weight * weight * error_variance(kind.count(), kind.rate())
}
