// Runs 16 trials side by side, one in each SIMD lane. miscounts.stet and allocation.stet do the
// same work for one trial, and are the ones to read first.
import ./allocation { Outcome }
import ./rules { Rules, Votes, qualifies }

// Wider rows don't fit in AVX2's registers, and narrower ones waste half of AVX-512's.
pub const width = 16

// A number for each lane.
pub type Row = [u32; width]
type WideRow = [u64; width]

// Returns each party's total in one lane.
pub fn lane_votes(totals: [Row], lane: Int) -> List<Votes> { totals.map(row => Votes(row[lane])) }

// A bid in each lane. Between equal ratios, the higher tie key wins.
data Bids { votes: Row, divisor: Row, tie_key: WideRow }

// A party's next bids and its seats so far. Its bids have no votes where it doesn't qualify.
data Bidder { next: Bids, won: Row }

// Returns the outcome in each lane, given a row of totals for each party.
pub fn allocate(rules: Rules, totals: [Row]) -> List<Outcome> {
  require totals.size == rules.parties.size, totals.size > 0
  require every row in totals {
    every votes in row { Votes.of(votes) is not none }
  }

  tested claim result
    == List.filled_by(width, lane => allocation.allocate(rules, lane_votes(totals, lane)))

  var bidders = opening_bids(rules, totals)
  last_winner = award_seats(rules, edit bidders)
  List.filled_by(width, lane => read_outcome(rules, bidders, last_winner, lane))
}

fn opening_bids(rules: Rules, totals: [Row]) -> List<Bidder> {
  var all_votes = [0; width]
  for row in totals {
    for lane in 0..width { all_votes[lane] += row[lane] }
  }

  List.filled_by(totals.size, index => {
    party = rules.parties[index]
    var next = Bids {
      votes: totals[index],
      divisor: [u32(rules.divisors[0]); width],
      tie_key: [0; width],
    }

    for lane, votes in totals[index] {
      if not qualifies(votes, all_votes[lane], party.threshold) { next.votes[lane] = 0 }

      // Divisors increase, so of two parties with equal ratios, the one with fewer votes has fewer
      // seats. A key therefore stays the same as seats are awarded.
      preference = match rules.tie_rule {
        some(:more_votes) => votes
        some(:fewer_seats) => u32.max_value() - votes
        none => 0
      }

      next.tie_key[lane] = (u64(preference) << 32) | u64(party.tie_rank)
    }

    Bidder { next, won: [0; width] }
  })
}

// Awards the seats one by one, and returns the bids that won the last. An unsettled tie goes to the
// earlier party here, and `read_outcome` takes those seats back.
simd fn award_seats(rules: Rules, edit bidders: [Bidder]) -> Bids {
  var best = bidders[0].next
  for _ in 0..rules.seats() {
    best = bidders[0].next
    var winner = [u32(0); width]
    for index in 1..bidders.size {
      bids = bidders[index].next
      party = u32(index)
      for lane in 0..width {
        ours = u64(bids.votes[lane]) * u64(best.divisor[lane])
        theirs = u64(best.votes[lane]) * u64(bids.divisor[lane])
        wins = (ours > theirs) | ((ours == theirs) & (bids.tie_key[lane] > best.tie_key[lane]))
        best.votes[lane] = if wins { bids.votes[lane] } else { best.votes[lane] }
        best.divisor[lane] = if wins { bids.divisor[lane] } else { best.divisor[lane] }
        best.tie_key[lane] = if wins { bids.tie_key[lane] } else { best.tie_key[lane] }
        winner[lane] = if wins { party } else { winner[lane] }
      }
    }

    for lane in 0..width {
      edit bidder = bidders[Int(winner[lane])]
      held = Int(bidder.won[lane]) + 1
      bidder.won[lane] = u32(held)
      if held < rules.seats() { bidder.next.divisor[lane] = u32(rules.divisors[held]) }
    }
  }

  best
}

fn read_outcome(rules: Rules, bidders: [Bidder], last_winner: Bids, lane: Int) -> Outcome {
  var outcome = Outcome {
    is_qualified: bidders.map(bidder => bidder.next.votes[lane] > 0),
    // Where nobody qualifies, the seats went to bids that had no votes.
    won: bidders.map(bidder => if bidder.next.votes[lane] > 0 {
      Size(bidder.won[lane])
    } else {
      0
    }),
    is_tied: [],
    tied_seats: 0,
  }

  // There's a tie if a bid that got no seat is level with the one that got the last.
  for party, held in outcome.won {
    outcome.is_tied.push(
      held < rules.seats() and bidders[party].is_level(rules.divisors[held], last_winner, lane)
    )
  }

  if not outcome.is_tied.has(true) { return outcome }
  for party, bidder in bidders {
    held = outcome.won[party]
    if held > 0 and bidder.is_level(rules.divisors[held - 1], last_winner, lane) {
      outcome.won[party] -= 1
      outcome.is_tied[party] = true
      outcome.tied_seats += 1
    }
  }

  outcome
}

// Says whether no rule separates this party's bid with the given divisor from the other bid.
fn Bidder.is_level(self, divisor: Int, other: Bids, lane: Int) -> Bool {
  votes = Int(@next.votes[lane])
  votes > 0
    and votes * other.divisor[lane] == other.votes[lane] * divisor
    and @next.tie_key[lane] == other.tie_key[lane]
}
