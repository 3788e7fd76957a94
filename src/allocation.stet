// The plain whole-number allocation, for one set of party totals.
import ./rules { Divisor, Rules, Votes, million, qualifies }

// The lists have an item for each party. The parties in `is_tied` have equal bids for the last
// `tied_seats` seats, which `won` leaves out.
pub data Outcome {
  is_qualified: List<Bool>,
  won: List<Size>,
  is_tied: List<Bool>,
  tied_seats: Size,
}

// A party's bid for one seat: its ratio, and then what settles a tie.
pub data Bid { votes: Votes, divisor: Divisor, preference: Int, tie_rank: u32 }

// Returns the bid that a party makes when it already holds this many seats.
pub fn bid(rules: Rules, votes: [Votes], party: Size, held: Size) -> Bid {
  require party < votes.size, party < rules.parties.size, held < rules.seats()

  Bid {
    votes: votes[party],
    divisor: rules.divisors[held],
    preference: match rules.tie_rule {
      some(:more_votes) => votes[party]
      some(:fewer_seats) => -held
      none => 0
    },
    tie_rank: rules.parties[party].tie_rank,
  }
}

pub fn Bid.beats(self, other: Bid) -> Bool {
  ours = @votes * other.divisor
  theirs = other.votes * @divisor
  if ours != theirs { return ours > theirs }
  if @preference != other.preference { return @preference > other.preference }
  @tie_rank > other.tie_rank
}

// Marks the qualified parties whose next bids no other beats.
fn find_leaders(rules: Rules, votes: [Votes], is_qualified: [Bool], won: [Size]) -> List<Bool> {
  var best: Bid? = none
  for party in 0..votes.size {
    if not is_qualified[party] { continue }
    next = bid(rules, votes, party, won[party])
    if best is some(leading) and not next.beats(leading) { continue }
    best = next
  }

  leading = best else panic("a party has qualified")
  List.filled_by(
    votes.size,
    party => is_qualified[party] and not leading.beats(bid(rules, votes, party, won[party])),
  )
}

// Awards the seats in order of their bids. Equal bids only make a tie if there are too few seats
// left for all of them. If no party qualifies, no seat is filled.
pub fn allocate(rules: Rules, votes: [Votes]) -> Outcome {
  require votes.size == rules.parties.size

  total = votes.sum()
  is_qualified = List.filled_by(
    votes.size,
    party => qualifies(votes[party], total, rules.parties[party].threshold),
  )
  var won = List<Size>.filled(votes.size, 0)
  var seats_left = if is_qualified.has(true) { rules.seats() } else { 0 }
  while seats_left > 0 {
    is_leader = find_leaders(rules, votes, is_qualified, won)
    if is_leader.count(leads => leads) > seats_left {
      return Outcome { is_qualified, won, is_tied: is_leader, tied_seats: seats_left }
    }

    for party, leads in is_leader {
      if leads {
        won[party] += 1
        seats_left -= 1
      }
    }
  }

  Outcome { is_qualified, won, is_tied: List.filled(votes.size, false), tied_seats: 0 }
}
