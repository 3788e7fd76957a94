// Why each lane's seats are those of the plain allocation. The proofs look at one lane at a time.
part of lanes

// A contender in one lane.
spec data LaneBid { votes: Int, won: Int, is_tied: Bool } where 0 <= votes < 1 << 32, won >= 0

spec fn in_lane(bidders: [Bidder], row: Int, k: Int) -> [LaneBid] {
  require 0 <= row < rows, 0 <= k < row_width

  bidders.map(bidder => LaneBid {
    votes: bidder.votes[row][k],
    won: bidder.won[row][k],
    is_tied: has_bit(bidder.tied, row * row_width + k),
  })
}

spec fn seats_won(bids: [LaneBid]) -> Int { bids.sum(bid => bid.won) }

// Awarding the seats one by one.

spec fn keeps_bids(before: [Bidder], after: [Bidder]) -> Bool {
  after.size == before.size and every index in 0..after.size {
    after[index].votes == before[index].votes
      and after[index].qualified == before[index].qualified
      and after[index].tied == before[index].tied
  }
}

spec fn keeps_row(before: [Bidder], after: [Bidder], row: Int) -> Bool {
  require 0 <= row < rows

  after.size == before.size and every index in 0..after.size {
    after[index].won[row] == before[index].won[row]
      and after[index].divisor[row] == before[index].divisor[row]
  }
}

spec fn LastSeat.keeps_row(self, before: LastSeat, row: Int) -> Bool {
  require 0 <= row < rows

  @votes[row] == before.votes[row]
    and @divisor[row] == before.divisor[row]
    and every k in 0..row_width {
      has_bit(@level, row * row_width + k) == has_bit(before.level, row * row_width + k)
    }
}

// Each bidder has the divisor for its next seat.
spec fn has_divisors(rules: Rules, bidders: [Bidder], row: Int) -> Bool {
  require 0 <= row < rows

  every index in 0..bidders.size {
    every k in 0..row_width {
      bidders[index].won[row][k] < rules.divisors.size
        and bidders[index].divisor[row][k] == rules.divisors[bidders[index].won[row][k]]
    }
  }
}

spec fn can_compare(bidders: [Bidder], row: Int) -> Bool {
  require 0 <= row < rows

  every index in 0..bidders.size {
    every k in 0..row_width { 1 <= bidders[index].divisor[row][k] <= max_divisor }
  }
}

spec fn Best.ratio(self, k: Int) -> Int {
  require 0 <= k < row_width

  ratio(@votes[k], @divisor[k])
}

spec fn Bidder.ratio(self, row: Int, k: Int) -> Int {
  require 0 <= row < rows, 0 <= k < row_width

  ratio(@votes[row][k], @divisor[row][k])
}

// It has the best bid of the bidders before `end`.
spec fn Best.is_best(self, bidders: [Bidder], end: Int, row: Int, k: Int) -> Bool {
  require 0 <= row < rows, 0 <= k < row_width

  winner = Int(@winner[k])
  winner < end <= bidders.size
    and @votes[k] == bidders[winner].votes[row][k]
    and @divisor[k] == bidders[winner].divisor[row][k]
    and @held[k] == bidders[winner].won[row][k]
    and (every index in 0..end { bidders[index].ratio(row, k) <= @ratio(k) })
    and (@level_votes[k] > 0)
      == (@votes[k] > 0 and any index in 0..end {
        index != winner and bidders[index].ratio(row, k) == @ratio(k)
      })
}

spec fn Best.has_met(self, before: Best, bidder: Bidder, number: Int, row: Int, k: Int) -> Bool {
  require 0 <= row < rows, 0 <= k < row_width

  ours = Int(bidder.votes[row][k]) * before.divisor[k]
  theirs = Int(before.votes[k]) * bidder.divisor[row][k]
  if ours > theirs {
    @votes[k] == bidder.votes[row][k]
      and @divisor[k] == bidder.divisor[row][k]
      and @held[k] == bidder.won[row][k]
      and @winner[k] == number
      and @level_votes[k] == 0
  } else {
    @votes[k] == before.votes[k]
      and @divisor[k] == before.divisor[k]
      and @held[k] == before.held[k]
      and @winner[k] == before.winner[k]
      and @level_votes[k] == if ours == theirs { before.votes[k] } else { before.level_votes[k] }
  }
}

proof fn stays_best(bidders: [Bidder], index: Int, before: Best, after: Best, row: Int, k: Int) {
  require 0 <= row < rows, 0 <= k < row_width, 0 <= index < bidders.size, can_compare(bidders, row)
  require before.is_best(bidders, index, row, k),
    after.has_met(before, bidders[index], index, row, k)
  claim after.is_best(bidders, index + 1, row, k)

  ratios.cross_multiplies(
    bidders[index].votes[row][k],
    bidders[index].divisor[row][k],
    before.votes[k],
    before.divisor[k],
  )
}

spec fn Bidder.is_given(self, before: Bidder, best: Best, number: Int, row: Int) -> Bool {
  require 0 <= row < rows

  @votes == before.votes
    and @qualified == before.qualified
    and @tied == before.tied
    and (every other in 0..rows {
      other == row
        or (@won[other] == before.won[other] and @divisor[other] == before.divisor[other])
    })
    and every k in 0..row_width {
      if best.winner[k] == number {
        @won[row][k] == best.held[k] + 1 and @divisor[row][k] == best.divisor[k]
      } else {
        @won[row][k] == before.won[row][k] and @divisor[row][k] == before.divisor[row][k]
      }
    }
}

// `seats` have been added to those at the start, and nothing else has changed.
spec fn has_added(start: [LaneBid], now: [LaneBid], seats: Int) -> Bool {
  now.size == start.size
    and seats_won(now) == seats_won(start) + seats
    and every index in 0..now.size {
      now[index].votes == start[index].votes
        and now[index].is_tied == start[index].is_tied
        and now[index].won >= start[index].won
    }
}

// Each of them went to a bid that no bid still waiting is above.
spec fn is_in_order(rules: Rules, start: [LaneBid], now: [LaneBid], seats: Int) -> Bool {
  opaque

  has_added(start, now, seats) and every a in 0..now.size {
    every b in 0..now.size {
      if now[a].won > start[a].won and now[b].won < rules.divisors.size {
        bid_ratio(rules, now[a].votes, now[a].won - 1) >= bid_ratio(rules, now[b].votes, now[b].won)
      }
    }
  }
}

// The last of them went to a bid with the ratio `last`. It's level if another bid has that too.
spec fn is_filled(
  rules: Rules,
  start: [LaneBid],
  now: [LaneBid],
  seats: Int,
  last: Int,
  is_level: Bool,
) -> Bool {
  opaque

  has_added(start, now, seats)
    and (every bid in now { bid.won >= bids_above(rules, bid.votes, last) })
    and (any bid in now { bid.won > bids_above(rules, bid.votes, last) })
    and (every index in 0..now.size {
      now[index].won == start[index].won
        or now[index].won <= bids_above(rules, now[index].votes, last - 1)
    })
    and is_level
      == (last > 0 and any bid in now { bid.won < bids_above(rules, bid.votes, last - 1) })
}

spec fn row_is_filled(
  rules: Rules,
  start: [Bidder],
  now: [Bidder],
  seats: Int,
  last: LastSeat,
  row: Int,
) -> Bool {
  require 0 <= row < rows

  every k in 0..row_width {
    1 <= last.divisor[row][k] <= max_divisor
      and is_filled(
        rules,
        in_lane(start, row, k),
        in_lane(now, row, k),
        seats,
        ratio(last.votes[row][k], last.divisor[row][k]),
        has_bit(last.level, row * row_width + k),
      )
  }
}

proof fn adds_a_seat(
  rules: Rules,
  start: [LaneBid],
  before: [LaneBid],
  seats: Int,
  winner: Int,
  is_level: Bool,
) {
  require is_in_order(rules, start, before, seats), 0 <= winner < before.size

  spec last = bid_ratio(rules, before[winner].votes, before[winner].won)

  require every bid in before {
    bid.won < rules.divisors.size and bid_ratio(rules, bid.votes, bid.won) <= last
  }

  require is_level
    == (before[winner].votes > 0 and any index in 0..before.size {
      index != winner and bid_ratio(rules, before[index].votes, before[index].won) == last
    })

  spec after =
    before.with_item_at(winner, LaneBid { ..before[winner], won: before[winner].won + 1 })
  claim is_in_order(rules, start, after, seats + 1)
  claim is_filled(rules, start, after, seats + 1, last, is_level)

  spec votes = before[winner].votes
  spec held = before[winner].won
  if held + 1 < rules.divisors.size {
    if votes > 0 { ratios.ratios_fall(rules, votes, held, held + 1) }
  }

  prove every index in 0..after.size {
    after[index].won >= bids_above(rules, after[index].votes, last)
      and (after[index].won == start[index].won
        or after[index].won <= bids_above(rules, after[index].votes, last - 1))
      and (last <= 0
        or (after[index].won < bids_above(rules, after[index].votes, last - 1))
          == (index != winner and bid_ratio(rules, before[index].votes, before[index].won) == last))
  } by {
    spec bid = after[index]
    if bid.won < rules.divisors.size {
      ratios.is_above_line(rules, bid.votes, bid.won, last)
      ratios.is_above_line(rules, bid.votes, bid.won, last - 1)
    }
  }
}

proof fn awards_best(
  rules: Rules,
  start: [LaneBid],
  before: [Bidder],
  after: [Bidder],
  seats: Int,
  best: Best,
  row: Int,
  k: Int,
) {
  require 0 <= row < rows,
    0 <= k < row_width,
    has_divisors(rules, before, row),
    keeps_bids(before, after)
  require is_in_order(rules, start, in_lane(before, row, k), seats),
    best.is_best(before, before.size, row, k)
  require every index in 0..after.size {
    after[index].won[row][k] == before[index].won[row][k] + Int(index == best.winner[k])
  }

  claim is_in_order(rules, start, in_lane(after, row, k), seats + 1)
  claim is_filled(
    rules,
    start,
    in_lane(after, row, k),
    seats + 1,
    best.ratio(k),
    best.level_votes[k] > 0,
  )

  spec bids = in_lane(before, row, k)
  spec winner = Int(best.winner[k])
  prove every index in 0..bids.size {
    bid_ratio(rules, bids[index].votes, bids[index].won) == before[index].ratio(row, k)
  }

  adds_a_seat(rules, start, bids, seats, winner, best.level_votes[k] > 0)
  prove in_lane(after, row, k)
    == bids.with_item_at(winner, LaneBid { ..bids[winner], won: bids[winner].won + 1 })
}
