// Awards the seats in every lane, one by one, starting from those that an outlook says are sure.
// allocation.stet does the same work for one trial, and is the one to read first.
import masks
import ./allocation { Outcome }
import ./batches { Batch, LaneSet, row_width, rows, width }
import ./outlook { Outlook }
import ./rules { Rules, Votes, million }

// A contender in every lane. It bids with no votes where it doesn't qualify.
data Bidder { votes: Batch, divisor: Batch, won: Batch, qualified: LaneSet, tied: LaneSet }

// One batch's results. It has a bidder for each of the outlook's contenders.
pub type Awards { rules: read Rules, outlook: read Outlook, bidders: List<Bidder> }

pub fn Awards.new(rules: Rules, outlook: Outlook) -> Awards {
  zero = batches.filled(0)
  empty = Bidder { votes: zero, divisor: zero, won: zero, qualified: 0, tied: 0 }
  Awards { rules, outlook, bidders: List.filled(outlook.contenders.size, empty) }
}

// Takes each party's totals. A lane's result is right if its totals are in the outlook's ranges.
pub fn Awards.allocate(edit self, totals: [Batch]) {
  require totals.size == @outlook.ranges.size
  tested claim every lane in 0..width {
    if @is_as_made() and @outlook.covers(lane_votes(totals, lane)) {
      @outcome(lane) == allocation.allocate(@rules, lane_votes(totals, lane))
    }
  }

  if @bidders.is_empty() { return }
  open_bids(@rules, @outlook, totals, edit @bidders)
  last = award_seats(@rules, @outlook.open_seats, edit @bidders)
  batches.each_lane(last.level, lane => {
    @apply_tie_rules(lane, batches.at(last.votes, lane), batches.at(last.divisor, lane))
  })
}

// True of every value that `Awards.new` makes, though not of those that tests generate.
fn Awards.is_as_made(self) -> Bool {
  @outlook.ranges.size == @rules.parties.size
    and @outlook.ranges.all(range => range.low <= range.high)
    and @outlook == Outlook.new(@rules, @outlook.ranges)
    and @bidders.size == @outlook.contenders.size
}

// An election's votes are far below this, which keeps their product with a threshold in range.
type AllVotes = u64 where it < 1 << 44

simd fn open_bids(rules: Rules, outlook: Outlook, totals: [Batch], edit bidders: [Bidder]) {
  var all_votes = [[AllVotes(0); row_width]; rows], has_all_votes = false
  for index, party in outlook.contenders {
    prospect = outlook.prospects[party]
    edit bidder = bidders[index]
    bidder.votes = totals[party]
    bidder.divisor = batches.filled(u32(rules.divisors[prospect.sure_seats]))
    bidder.won = batches.filled(u32(prospect.sure_seats))
    (bidder.qualified, bidder.tied) = (batches.every_lane, 0)
    if prospect.chance is :yes { continue }

    if not has_all_votes {
      for total in totals {
        for row in 0..rows {
          for k in 0..row_width { all_votes[row][k] += total[row][k] }
        }
      }

      has_all_votes = true
    }

    threshold = u64(rules.parties[party].threshold)
    for row in 0..rows {
      var votes = bidder.votes[row]
      for k in 0..row_width {
        if u64(votes[k]) * million < all_votes[row][k] * threshold { votes[k] = 0 }
      }

      bidder.votes[row] = votes
    }

    bidder.qualified = batches.lanes_where((row, k) => bidder.votes[row][k] > 0)
  }
}

// The bids that won the last seat, and the lanes where another bid had the same ratio.
data LastSeat { votes: Batch, divisor: Batch, level: LaneSet }

// Between equal ratios, a seat goes to the earlier party here. That only matters if some were left
// without one, and there `apply_tie_rules` awards them again.
simd fn award_seats(rules: Rules, seats: Size, edit bidders: [Bidder]) -> LastSeat {
  var last = LastSeat { votes: bidders[0].votes, divisor: bidders[0].divisor, level: 0 }
  for row in 0..rows {
    for seat in 0..seats {
      var votes = copy bidders[0].votes[row]
      var divisor = copy bidders[0].divisor[row]
      var held = copy bidders[0].won[row]
      var winner = [u32(0); row_width], level_votes = [u32(0); row_width]
      for index in 1..bidders.size {
        bidder = bidders[index]
        number = u32(index)
        for k in 0..row_width {
          ours = u64(bidder.votes[row][k]) * u64(divisor[k])
          theirs = u64(votes[k]) * u64(bidder.divisor[row][k])
          wins = ours > theirs
          level_votes[k] = if wins { 0 } else if ours == theirs { votes[k] } else { level_votes[k] }
          votes[k] = if wins { bidder.votes[row][k] } else { votes[k] }
          divisor[k] = if wins { bidder.divisor[row][k] } else { divisor[k] }
          held[k] = if wins { bidder.won[row][k] } else { held[k] }
          winner[k] = if wins { number } else { winner[k] }
        }
      }

      if seat == seats - 1 {
        (last.votes[row], last.divisor[row]) = (votes, divisor)
        last.level |= u64(masks.bitmask_x16(k => level_votes[k] > 0)) << (row * row_width)
      } else {
        for k in 0..row_width { divisor[k] = u32(rules.divisors[Int(held[k]) + 1]) }
      }

      for index in 0..bidders.size {
        edit bidder = bidders[index]
        number = u32(index)
        for k in 0..row_width {
          wins = winner[k] == number
          bidder.won[row][k] = if wins { held[k] + 1 } else { bidder.won[row][k] }
          bidder.divisor[row][k] = if wins { divisor[k] } else { bidder.divisor[row][k] }
        }
      }
    }
  }

  last
}

// Takes back the seats that were won at the last seat's ratio, and gives them to the bids at that
// ratio which the tie rules put first.
fn Awards.apply_tie_rules(edit self, lane: Int, last_votes: Int, last_divisor: Int) {
  (row, k) = (lane / row_width, lane % row_width)
  var level = List<((Int, Int), Size)>(), seats = 0
  for index in 0..@bidders.size {
    (votes, held) = (Int(@bidders[index].votes[row][k]), Int(@bidders[index].won[row][k]))
    if held > 0 and votes * last_divisor == last_votes * @rules.divisors[held - 1] {
      @bidders[index].won[row][k] -= 1
      seats += 1
    } else if held == @rules.seats() or votes * last_divisor != last_votes * @rules.divisors[held] {
      continue
    }

    level.push((tie_key(@rules, @outlook.contenders[index], votes), index))
  }

  level.sort()
  first_loser = level[seats].0
  is_tie = level[seats - 1].0 == first_loser
  for (key, index) in level {
    if key < first_loser { @bidders[index].won[row][k] += 1 }
    if key == first_loser and is_tie { @bidders[index].tied |= u64(1) << lane }
  }
}

// Between equal ratios, the lower key wins. Divisors increase, so the party with fewer votes is the
// one with fewer seats.
fn tie_key(rules: Rules, party: Size, votes: Int) -> (Int, Int) {
  preference = match rules.tie_rule {
    some(:more_votes) => -votes
    some(:fewer_seats) => votes
    none => 0
  }

  (preference, -Int(rules.parties[party].tie_rank))
}

// Returns lanes that have the same outcome as this one, including itself.
pub simd fn Awards.lanes_like(self, lane: Int) -> LaneSet {
  var alike = batches.every_lane
  for bidder in @bidders {
    won = [batches.at(bidder.won, lane); row_width]
    alike &= batches.lanes_where((row, k) => bidder.won[row][k] == won[k])
    for set in [bidder.qualified, bidder.tied] {
      alike &= if batches.has(set, lane) { set } else { ~set }
    }
  }

  alike
}

// A contender's result in one lane.
pub data Standing { won: u32, is_qualified: Bool, is_tied: Bool }

// Replaces the list's items with each contender's standing.
pub fn Awards.read_standings(self, lane: Int, edit standings: List<Standing>) {
  standings.clear()
  for bidder in @bidders {
    is_qualified = batches.has(bidder.qualified, lane)

    // Where nobody qualifies, the seats went to bids that had no votes.
    won = if is_qualified { batches.at(bidder.won, lane) } else { 0 }
    standings.push(Standing { won, is_qualified, is_tied: batches.has(bidder.tied, lane) })
  }
}

// Returns each party's total in one lane.
fn lane_votes(totals: [Batch], lane: Int) -> List<Votes> {
  totals.map(total => Votes(batches.at(total, lane)))
}

fn Awards.outcome(self, lane: Int) -> Outcome {
  var standings = List<Standing>()
  @read_standings(lane, edit standings)
  outcome_of(@rules, @outlook, standings)
}

pub fn outcome_of(rules: Rules, outlook: Outlook, standings: [Standing]) -> Outcome {
  var outcome = outlook.settled_outcome()
  for index, party in outlook.contenders {
    outcome.won[party] = standings[index].won
    outcome.is_qualified[party] = standings[index].is_qualified
    outcome.is_tied[party] = standings[index].is_tied
  }

  if outcome.is_tied.has(true) { outcome.tied_seats = rules.seats() - outcome.won.sum() }
  outcome
}
