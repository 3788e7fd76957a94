// Awards the seats in every lane, one by one, starting from those that an outlook says are sure.
// allocation.stet does the same work for one trial, and is the one to read first.
part proofs/lanes, proofs/lane_outcomes

import masks
import ./allocation { Outcome, allocate, is_allocation, takes_part }
import ./batches { Batch, LaneSet, Row, row_width, rows, width }
import ./outlook { Outlook, bidding_votes, is_bounded }
import ./ratios { bid_ratio, bids_above, priority, rank, ratio }
import ./rules { Divisor, Rules, max_divisor }
import ./units { Votes, million }

// A contender in every lane. It bids with no votes where it doesn't qualify.
data Bidder { votes: Batch, divisor: Batch, won: Batch, qualified: LaneSet, tied: LaneSet }

// One batch's results. It has a bidder for each of the outlook's contenders.
pub type Awards {
  pub readonly rules: read Rules,
  pub readonly outlook: read Outlook,
  bidders: List<Bidder>,
}
  claim @outlook.is_for(@rules) and @bidders.size == @outlook.contenders.size

pub fn Awards.new(rules: Rules, outlook: Outlook) -> Awards {
  proved require outlook.is_for(rules)
  claim result.rules == rules and result.outlook == outlook

  zero = batches.filled(0)
  empty = Bidder { votes: zero, divisor: zero, won: zero, qualified: 0, tied: 0 }
  Awards { rules, outlook, bidders: List.filled(outlook.contenders.size, empty) }
}

// A trial's votes are in the outlook's ranges, and a lane has those of them that the outlook needs.
// It may have anything for a party that isn't drawn.
pub spec fn has_trial(outlook: Outlook, totals: [Batch], lane: Int, votes: [Votes]) -> Bool {
  require 0 <= lane < width

  outlook.covers(votes)
    and totals.size == votes.size
    and outlook.prospects.size == votes.size
    and every party in 0..votes.size {
      if outlook.needs_total(party) { batches.at(totals[party], lane) == votes[party] }
    }
}

// Takes each party's totals.
pub fn Awards.allocate(edit self, totals: [Batch]) {
  require totals.size == @outlook.ranges.size
  claim @rules == old @rules and @outlook == old @outlook

  // Each lane's standings are those of its trial. `outcome_of` says what that means.
  claim every lane in 0..width {
    every votes: List<Votes> {
      if has_trial(@outlook, totals, lane, votes) {
        stands_for(@rules, @outlook, @standings(lane), votes)
      }
    }
  }

  open_bids(@rules, @outlook, totals, edit @bidders)
  spec opened = @bidders
  if not @bidders.is_empty() { award_open_seats(@rules, @outlook, edit @bidders) }
  prove every lane in 0..width {
    every votes: List<Votes> {
      if has_trial(@outlook, totals, lane, votes) {
        stands_for(@rules, @outlook, @standings(lane), votes)
      }
    }
  } by {
    lane_stands(@rules, @outlook, totals, opened, @bidders, lane, votes)
  }
}

inline fn award_open_seats(rules: Rules, outlook: Outlook, edit bidders: [Bidder]) {
  proved require outlook.is_whole(rules), bidders.size == outlook.contenders.size
  proved require every row in 0..rows { has_divisors(rules, bidders, row) }
  claim keeps_votes(old bidders, bidders)
  claim every lane in 0..width {
    if is_open(rules, outlook, lane_bids(old bidders, lane)) {
      is_awarded(rules, outlook, lane_bids(bidders, lane))
    }
  }

  last = award_seats(rules, outlook.open_seats, edit bidders)
  prove every lane in 0..width {
    if is_open(rules, outlook, lane_bids(old bidders, lane)) {
      is_decided(
        rules,
        outlook,
        lane_bids(bidders, lane),
        last.ratio(lane),
        has_bit(last.level, lane),
      )
    }
  } by {
    filling_decides(
      rules,
      outlook,
      lane_bids(old bidders, lane),
      lane_bids(bidders, lane),
      last.ratio(lane),
      has_bit(last.level, lane),
    )
  }

  var level = last.level
  while level != 0 {
    invariant every lane in 0..width {
      if is_open(rules, outlook, lane_bids(old bidders, lane)) {
        is_decided(rules, outlook, lane_bids(bidders, lane), last.ratio(lane), has_bit(level, lane))
      }
    }

    spec before = bidders
    lane = masks.first_set_bit(level)
    last_bid = LastBid {
      votes: batches.at(last.votes, lane),
      divisor: batches.at(last.divisor, lane),
    }

    apply_tie_rules(rules, outlook, lane, last_bid, edit bidders)
    level = masks.clear_first_set_bit(level)
    prove every other in 0..width {
      other == lane or lane_bids(bidders, other) == lane_bids(before, other)
    }
  }
}

// An election's votes are far below this, which keeps their product with a threshold in range.
type AllVotes = u64 where it < 1 << 44

type VotesBatch = [[AllVotes; row_width]; rows]

simd fn open_bids(rules: Rules, outlook: Outlook, totals: [Batch], edit bidders: [Bidder]) {
  proved require outlook.is_whole(rules),
    bidders.size == outlook.contenders.size,
    totals.size == rules.parties.size
  claim bidders.size == (old bidders).size
  claim every index in 0..bidders.size {
    bidders[index].is_opened(rules, outlook, totals, outlook.contenders[index])
  }

  var all_votes: VotesBatch = [[0; row_width]; rows], has_all_votes = false
  for index, party in outlook.contenders {
    invariant every done in 0..index {
      bidders[done].is_opened(rules, outlook, totals, outlook.contenders[done])
    }

    invariant if has_all_votes { adds_up(all_votes, totals) } else { adds_up(all_votes, []) }

    prospect = outlook.prospects[party]
    edit bidder = bidders[index]
    bidder.votes = totals[party]
    bidder.divisor = batches.filled(u32(rules.divisors[prospect.sure_seats]))
    bidder.won = batches.filled(u32(prospect.sure_seats))
    (bidder.qualified, bidder.tied) = (batches.every_lane, 0)
    if prospect.chance is :yes { continue }

    if not has_all_votes {
      for at, total in totals {
        invariant adds_up(all_votes, totals[..at])

        add_votes(total, edit all_votes)
      }

      has_all_votes = true
    }

    apply_threshold(u64(rules.parties[party].threshold), all_votes, edit bidder.votes)
    bidder.qualified = batches.lanes_where((row, k) => bidder.votes[row][k] > 0)
  }
}

inline fn add_votes(total: Batch, edit all_votes: VotesBatch) {
  claim every row in 0..rows {
    every k in 0..row_width { all_votes[row][k] == (old all_votes)[row][k] + total[row][k] }
  }

  for row in 0..rows {
    for k in 0..row_width { all_votes[row][k] += total[row][k] }
  }
}

// Takes a party's votes away in the lanes where they're below its threshold.
inline fn apply_threshold(threshold: u64, all_votes: VotesBatch, edit total: Batch) {
  claim every row in 0..rows {
    every k in 0..row_width {
      total[row][k]
        == if (old total)[row][k] * 1_000_000 < all_votes[row][k] * threshold {
          0
        } else {
          (old total)[row][k]
        }
    }
  }

  for row in 0..rows {
    var votes = total[row]
    for k in 0..row_width {
      if u64(votes[k]) * million < all_votes[row][k] * threshold { votes[k] = 0 }
    }

    total[row] = votes
  }
}

// The bids that won the last seat, and the lanes where another bid had the same ratio.
data LastSeat { votes: Batch, divisor: Batch, level: LaneSet }

// Between equal ratios, a seat goes to the earlier party here. That only matters if some were left
// without one, and there `apply_tie_rules` awards them again.
simd fn award_seats(rules: Rules, seats: Size, edit bidders: [Bidder]) -> LastSeat {
  proved require seats > 0, every row in 0..rows { has_divisors(rules, bidders, row) }
  claim keeps_bids(old bidders, bidders)
  claim every row in 0..rows {
    row_is_filled(rules, old bidders, bidders, seats, result, row)
  }

  var last = LastSeat { votes: bidders[0].votes, divisor: bidders[0].divisor, level: 0 }
  for row in 0..rows {
    invariant every other in row..rows { keeps_row(old bidders, bidders, other) }
    invariant every other in row..rows {
      every k in 0..row_width { not has_bit(last.level, other * row_width + k) }
    }

    spec (start, earlier) = (bidders, last)
    award_row(rules, seats, row, edit bidders, edit last)
    prove every k in 0..row_width { in_lane(start, row, k) == in_lane(old bidders, row, k) }
    prove every done in 0..row {
      every k in 0..row_width { in_lane(bidders, done, k) == in_lane(start, done, k) }
    }
  }

  last
}

inline fn award_row(
  rules: Rules,
  seats: Size,
  row: Int,
  edit bidders: [Bidder],
  edit last: LastSeat,
) {
  proved require seats > 0, 0 <= row < rows, has_divisors(rules, bidders, row)
  proved require every k in 0..row_width { not has_bit(last.level, row * row_width + k) }
  claim keeps_bids(old bidders, bidders)
  claim every other in 0..rows {
    other == row or (keeps_row(old bidders, bidders, other) and last.keeps_row(old last, other))
  }

  claim row_is_filled(rules, old bidders, bidders, seats, last, row)

  for seat in 0..seats {
    invariant every k in 0..row_width {
      is_in_order(rules, in_lane(old bidders, row, k), in_lane(bidders, row, k), seat)
    }

    invariant if seat < seats {
      has_divisors(rules, bidders, row) and last.level == old last.level
    } else {
      row_is_filled(rules, old bidders, bidders, seats, last, row)
    }

    spec before = bidders
    var best = best_bids(bidders, row)
    spec found = best
    if seat == seats - 1 {
      (last.votes[row], last.divisor[row]) = (best.votes, best.divisor)
      last.level =
        batches.with_row(last.level, row, masks.bitmask_x16(k => best.level_votes[k] > 0))
    } else {
      for k in 0..row_width { best.divisor[k] = u32(rules.divisors[Int(best.held[k]) + 1]) }
    }

    give_seat(best, row, edit bidders)
    prove every k in 0..row_width {
      is_in_order(rules, in_lane(old bidders, row, k), in_lane(bidders, row, k), seat + 1)
        and is_filled(
          rules,
          in_lane(old bidders, row, k),
          in_lane(bidders, row, k),
          seat + 1,
          found.ratio(k),
          found.level_votes[k] > 0,
        )
    } by {
      awards_best(rules, in_lane(old bidders, row, k), before, bidders, seat, found, row, k)
    }
  }
}

// The best bid in each lane of a row. `level_votes` is above 0 where another has the same ratio.
data Best { votes: Row, divisor: Row, held: Row, winner: Row, level_votes: Row }

inline fn best_bids(bidders: [Bidder], row: Int) -> Best {
  proved require 0 <= row < rows, can_compare(bidders, row)
  claim every k in 0..row_width { result.is_best(bidders, bidders.size, row, k) }

  var best = Best {
    votes: bidders[0].votes[row],
    divisor: bidders[0].divisor[row],
    held: bidders[0].won[row],
    winner: [0; row_width],
    level_votes: [0; row_width],
  }

  for index in 1..bidders.size {
    invariant every k in 0..row_width { best.is_best(bidders, index, row, k) }

    spec before = best
    best.challenge(bidders[index], u32(index), row)
    prove every k in 0..row_width { best.is_best(bidders, index + 1, row, k) } by {
      stays_best(bidders, index, before, best, row, k)
    }
  }

  best
}

inline fn Best.challenge(edit self, bidder: Bidder, number: u32, row: Int) {
  proved require 0 <= row < rows
  claim every k in 0..row_width { @has_met(old self, bidder, number, row, k) }

  for k in 0..row_width {
    ours = u64(bidder.votes[row][k]) * u64(@divisor[k])
    theirs = u64(@votes[k]) * u64(bidder.divisor[row][k])
    wins = ours > theirs
    @level_votes[k] = if wins { 0 } else if ours == theirs { @votes[k] } else { @level_votes[k] }
    @votes[k] = if wins { bidder.votes[row][k] } else { @votes[k] }
    @divisor[k] = if wins { bidder.divisor[row][k] } else { @divisor[k] }
    @held[k] = if wins { bidder.won[row][k] } else { @held[k] }
    @winner[k] = if wins { number } else { @winner[k] }
  }
}

// Gives each lane's winner one more seat, and the divisor that `best` has.
inline fn give_seat(best: Best, row: Int, edit bidders: [Bidder]) {
  proved require 0 <= row < rows
  claim keeps_bids(old bidders, bidders)
  claim every other in 0..rows { other == row or keeps_row(old bidders, bidders, other) }
  claim every index in 0..bidders.size {
    bidders[index].is_given((old bidders)[index], best, index, row)
  }

  for index in 0..bidders.size { bidders[index].receive(best, u32(index), row) }
}

inline fn Bidder.receive(edit self, best: Best, number: u32, row: Int) {
  proved require 0 <= row < rows
  claim @is_given(old self, best, number, row)

  for k in 0..row_width {
    wins = best.winner[k] == number
    @won[row][k] = if wins { best.held[k] + 1 } else { @won[row][k] }
    @divisor[row][k] = if wins { best.divisor[k] } else { @divisor[row][k] }
  }
}

// The bid that won one lane's last seat.
data LastBid { votes: u32, divisor: Divisor }

// Says whether a party's bid has the same ratio.
fn LastBid.is_level(self, rules: Rules, votes: u32, held: Int) -> Bool {
  claim result == (bid_ratio(rules, votes, held) == ratio(@votes, @divisor))
  claim 0 <= held < rules.divisors.size

  divisor = rules.divisors[held]
  proof ratios.cross_multiplies(votes, divisor, @votes, @divisor)
  Int(votes) * @divisor == Int(@votes) * divisor
}

// A contender whose next bid has the last seat's ratio: its `tie_key`, and its position.
type Level = ((Int, Int), Size)

// Takes back the seats that were won at the last seat's ratio, and gives them to the bids at that
// ratio which the tie rules put first.
fn apply_tie_rules(
  rules: Rules,
  outlook: Outlook,
  lane: Int,
  last: LastBid,
  edit bidders: [Bidder],
) {
  proved require 0 <= lane < width, outlook.is_whole(rules), bidders.size == outlook.contenders.size
  spec line = ratio(last.votes, last.divisor)
  claim keeps_other_lanes(old bidders, bidders, lane)
  claim if is_level_at(rules, outlook, lane_bids(old bidders, lane), line) {
    is_awarded(rules, outlook, lane_bids(bidders, lane))
  }

  (row, k) = (lane / row_width, lane % row_width)
  spec start = lane_bids(bidders, lane)
  spec applies = is_level_at(rules, outlook, start, line)
  var level = List<Level>(), seats = 0
  for index in 0..bidders.size {
    invariant if applies {
      takes_back(rules, outlook, start, lane_bids(bidders, lane), line, level, seats, index)
    }

    spec (before, listed) = (lane_bids(bidders, lane), level)
    (votes, held) = (bidders[index].votes[row][k], Int(bidders[index].won[row][k]))
    has_won = held > 0 and last.is_level(rules, votes, held - 1)
    if has_won {
      bidders[index].won[row][k] -= 1
      seats += 1
    }

    if has_won or (held != rules.seats() and last.is_level(rules, votes, held)) {
      level.push((tie_key(rules, outlook.contenders[index], votes), index))
    }

    prove lane_bids(bidders, lane)
      == before.with_item_at(index, LaneBid { ..before[index], won: held - Int(has_won) })
    proof if applies {
      takes_back_one(
        rules,
        outlook,
        start,
        before,
        line,
        listed,
        level,
        seats - Int(has_won),
        index,
        has_won,
      )
    }
  }

  spec (taken, unsorted) = (lane_bids(bidders, lane), level)
  level.sort()
  first_loser = level[seats].0
  is_tie = level[seats - 1].0 == first_loser
  give_back(level, first_loser, is_tie, lane, edit bidders)
  proof if applies {
    tie_rules_award(
      rules,
      outlook,
      start,
      taken,
      lane_bids(bidders, lane),
      line,
      unsorted,
      level,
      seats,
    )
  }
}

inline fn give_back(
  level: [Level],
  first_loser: (Int, Int),
  is_tie: Bool,
  lane: Int,
  edit bidders: [Bidder],
) {
  proved require 0 <= lane < width
  claim keeps_other_lanes(old bidders, bidders, lane)
  claim gives_back(
    lane_bids(old bidders, lane),
    lane_bids(bidders, lane),
    level,
    first_loser,
    is_tie,
  )

  for at, (key, index) in level {
    invariant gives_back(
      lane_bids(old bidders, lane),
      lane_bids(bidders, lane),
      level[..at],
      first_loser,
      is_tie,
    )

    if key < first_loser { bidders[index].won[lane / row_width][lane % row_width] += 1 }
    if key == first_loser and is_tie {
      bidders[index].tied = batches.with_lane(bidders[index].tied, lane)
    }
  }
}

// Between equal ratios, the lower key wins. Divisors increase, so the party with fewer votes is the
// one with fewer seats.
fn tie_key(rules: Rules, party: Size, votes: u32) -> (Int, Int) {
  claim is_key(result, priority(rules, party, votes))

  preference = match rules.tie_rule {
    some(:more_votes) => -Int(votes)
    some(:fewer_seats) => Int(votes)
    none => 0
  }

  (preference, -Int(rules.parties[party].tie_rank))
}

// Returns lanes that have the same outcome as this one, including itself.
pub simd fn Awards.lanes_like(self, lane: Int) -> LaneSet {
  proved require 0 <= lane < width
  claim has_bit(result, lane)
  claim every other in 0..width {
    if has_bit(result, other) { @standings(other) == @standings(lane) }
  }

  var alike = batches.every_lane
  for index, bidder in @bidders {
    invariant every other in 0..width {
      every done in 0..index {
        if has_bit(alike, other) {
          @bidders[done].standing(other) == @bidders[done].standing(lane)
        }
      }
    }

    alike = batches.in_both(alike, bidder.lanes_like(lane))
  }

  alike
}

inline fn Bidder.lanes_like(self, lane: Int) -> LaneSet {
  proved require 0 <= lane < width
  claim has_bit(result, lane)
  claim every other in 0..width {
    if has_bit(result, other) { @standing(other) == @standing(lane) }
  }

  won = [batches.at(@won, lane); row_width]
  same_seats = batches.lanes_where((row, k) => @won[row][k] == won[k])

  batches.in_both(
    same_seats,
    batches.in_both(batches.same_side(@qualified, lane), batches.same_side(@tied, lane)),
  )
}

// A contender's result in one lane.
pub data Standing { won: u32, is_qualified: Bool, is_tied: Bool }

inline fn Bidder.standing(self, lane: Int) -> Standing {
  require 0 <= lane < width

  is_qualified = batches.has(@qualified, lane)

  // Where nobody qualifies, the seats went to bids that had no votes.
  won = if is_qualified { batches.at(@won, lane) } else { 0 }
  Standing { won, is_qualified, is_tied: batches.has(@tied, lane) }
}

pub spec fn Awards.standings(self, lane: Int) -> [Standing] {
  require 0 <= lane < width

  @bidders.map(bidder => bidder.standing(lane))
}

// Replaces the list's items with each contender's standing.
pub fn Awards.read_standings(self, lane: Int, edit standings: List<Standing>) {
  proved require 0 <= lane < width
  claim standings == @standings(lane)

  standings.clear()
  for bidder in @bidders { standings.push(bidder.standing(lane)) }
}

pub fn outcome_of(rules: Rules, outlook: Outlook, standings: [Standing]) -> Outcome {
  proved require outlook.is_for(rules)
  claim result == meant_outcome(rules, outlook, standings)

  // It's the plain allocation of any trial that has these standings.
  claim every votes: List<Votes> {
    if stands_for(rules, outlook, standings, votes) {
      is_allocation(rules, votes, result) and result == allocate(rules, votes)
    }
  }

  var outcome = outlook.settled_outcome()
  for index, party in outlook.contenders {
    outcome.won[party] = standings[index].won
    outcome.is_qualified[party] = standings[index].is_qualified
    outcome.is_tied[party] = standings[index].is_tied
  }

  if outcome.is_tied.has(true) { outcome.tied_seats = rules.seats() - outcome.won.sum() }
  proof means_one_outcome(rules, outlook, standings, outcome)
  prove every votes: List<Votes> {
    if stands_for(rules, outlook, standings, votes) {
      is_allocation(rules, votes, outcome) and outcome == allocate(rules, votes)
    }
  } by {
    standings_allocate(rules, outlook, standings, votes, outcome)
    allocation.has_one_allocation(rules, votes, outcome, allocate(rules, votes))
  }

  outcome
}
