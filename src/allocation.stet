// The plain whole-number allocation, for one set of party totals.
part proofs/allocation

import ./ratios { rank }
import ./rules { Divisor, Rules, qualifies }
import ./units { Votes }

// The lists have an item for each party. The parties in `is_tied` have equal bids for the last
// `tied_seats` seats, which `won` leaves out.
pub data Outcome {
  is_qualified: List<Bool>,
  won: List<Size>,
  is_tied: List<Bool>,
  tied_seats: Size,
}

// Says whether it accounts for each seat once, whoever gets them.
pub fn Outcome.adds_up(self, rules: Rules) -> Bool {
  @is_qualified.size == rules.parties.size
    and @won.size == rules.parties.size
    and @is_tied.size == rules.parties.size
    and @won.sum() + @tied_seats == (if @is_qualified.has(true) { rules.seats() } else { 0 })
    and if @tied_seats > 0 {
      @is_tied.count(tied => tied) > @tied_seats
    } else {
      not @is_tied.has(true)
    }
}

// `changes.between` requires outcomes that add up, and would stop the program at any other. Nothing
// calls this lemma, which is here to show that an allocation always passes that check.
pub proof fn allocation_adds_up(rules: Rules, votes: [Votes], outcome: Outcome) {
  require is_allocation(rules, votes, outcome)
  claim outcome.adds_up(rules)
}

// The seat that a party bids for when it already holds `held` others.
pub data Seat { party: Size, held: Size }

// A party's bid for one seat: its ratio, and then what settles a tie.
pub data Bid { votes: Votes, divisor: Divisor, preference: Int, tie_rank: u32 }

// Returns the bid that a party makes when it already holds this many seats.
pub fn bid(rules: Rules, votes: [Votes], party: Size, held: Size) -> Bid {
  require party < votes.size, party < rules.parties.size, held < rules.seats()

  Bid {
    votes: votes[party],
    divisor: rules.divisors[held],
    preference: match rules.tie_rule {
      some(:more_votes) => votes[party]
      some(:fewer_seats) => -held
      none => 0
    },
    tie_rank: rules.parties[party].tie_rank,
  }
}

pub fn Bid.beats(self, other: Bid) -> Bool {
  ours = @votes * other.divisor
  theirs = other.votes * @divisor
  if ours != theirs { return ours > theirs }
  if @preference != other.preference { return @preference > other.preference }
  @tie_rank > other.tie_rank
}

// The claims' own definition of one bid coming before another: party a's bid when it holds
// `a_held` seats, against party b's when it holds `b_held`.
pub spec fn is_ahead(rules: Rules, votes: [Int], a: Int, a_held: Int, b: Int, b_held: Int) -> Bool {
  difference = votes[a] * rules.divisors[b_held] - votes[b] * rules.divisors[a_held]
  if difference != 0 { return difference > 0 }
  if rules.tie_rule == :more_votes and votes[a] != votes[b] { return votes[a] > votes[b] }
  if rules.tie_rule == :fewer_seats and a_held != b_held { return a_held < b_held }
  rules.parties[a].tie_rank > rules.parties[b].tie_rank
}

// Each party's last seat was won by a bid that's ahead of every qualified party's next bid.
spec fn is_earned(rules: Rules, votes: [Votes], is_qualified: [Bool], won: [Size]) -> Bool {
  every a in 0..votes.size {
    every b in 0..votes.size {
      if won[a] > 0 and is_qualified[b] and won[b] < rules.divisors.size {
        is_ahead(rules, votes, a, won[a] - 1, b, won[b])
      }
    }
  }
}

// The marked parties are exactly the qualified ones whose next bids no other is ahead of.
spec fn are_leaders(
  rules: Rules,
  votes: [Votes],
  is_qualified: [Bool],
  won: [Size],
  is_leader: [Bool],
) -> Bool {
  every a in 0..votes.size {
    if is_leader[a] {
      is_qualified[a] and every b in 0..votes.size {
        if is_qualified[b] { is_leader[b] != is_ahead(rules, votes, a, won[a], b, won[b]) }
      }
    }
  }
}

// A party takes part if it has a vote and reaches its threshold.
pub spec fn takes_part(rules: Rules, votes: [Votes], party: Int) -> Bool {
  votes[party] > 0 and votes[party] * 1_000_000 >= votes.sum() * rules.parties[party].threshold
}

// The outcome fills the seats exactly, and only with parties that take part.
pub spec fn fills_seats(rules: Rules, votes: [Votes], outcome: Outcome) -> Bool {
  rules.parties.size == votes.size
    and outcome.is_qualified.size == votes.size
    and outcome.won.size == votes.size
    and outcome.is_tied.size == votes.size
    and (every party in 0..votes.size {
      outcome.is_qualified[party] == takes_part(rules, votes, party)
    })
    and (every party in 0..votes.size {
      if not outcome.is_qualified[party] { outcome.won[party] == 0 and not outcome.is_tied[party] }
    })
    and outcome.won.sum() + outcome.tied_seats
      == if outcome.is_qualified.has(true) { rules.divisors.size } else { 0 }
}

// The rules of an allocation: the seats are filled exactly, a party below its threshold gets
// nothing, no party holds a seat that another has an equal or better right to, and a reported tie
// is a real one. Only one outcome keeps them, as `has_one_allocation` shows, so any code that keeps
// them agrees with `allocate`.
pub spec fn is_allocation(rules: Rules, votes: [Votes], outcome: Outcome) -> Bool {
  opaque

  fills_seats(rules, votes, outcome)
    and is_earned(rules, votes, outcome.is_qualified, outcome.won)
    and if outcome.tied_seats > 0 {
      outcome.is_tied.count(tied => tied) > outcome.tied_seats
        and (every held in outcome.won { held < rules.divisors.size })
        and are_leaders(rules, votes, outcome.is_qualified, outcome.won, outcome.is_tied)
    } else {
      not outcome.is_tied.has(true)
    }
}

// Marks the qualified parties whose next bids no other beats.
fn find_leaders(rules: Rules, votes: [Votes], is_qualified: [Bool], won: [Size]) -> List<Bool> {
  proved require rules.parties.size == votes.size,
    is_qualified.size == votes.size,
    won.size == votes.size
  proved require is_qualified.has(true), every held in won { held < rules.seats() }
  claim result.size == votes.size and result.has(true)
  claim are_leaders(rules, votes, is_qualified, won, result)

  bids = List.filled_by(votes.size, party => bid(rules, votes, party, won[party]))
  var best = is_qualified.find(true) else panic("a party has qualified")
  for party in 0..votes.size {
    invariant 0 <= best < votes.size and is_qualified[best]
    invariant every seen in 0..party {
      if is_qualified[seen] { not bids[seen].beats(bids[best]) }
    }

    if is_qualified[party] and bids[party].beats(bids[best]) { best = party }
  }

  // A bid that's level with the best beats exactly the bids that the best does.
  prove every a in 0..votes.size {
    every b in 0..votes.size {
      if is_qualified[a] and is_qualified[b] and not bids[best].beats(bids[a]) {
        bids[a].beats(bids[b]) == bids[best].beats(bids[b])
      }
    }
  }

  List.filled_by(votes.size, party => is_qualified[party] and not bids[best].beats(bids[party]))
}

// Gives a seat to each leader.
fn award(edit won: [Size], is_leader: [Bool]) {
  require won.size == is_leader.size
  claim every party in 0..won.size { won[party] == (old won)[party] + Int(is_leader[party]) }
  claim won.sum() == (old won).sum() + is_leader.count(leads => leads)

  for party, leads in is_leader { won[party] += Int(leads) }
}

// Awards the seats in order of their bids. Equal bids only make a tie if there are too few seats
// left for all of them. If no party qualifies, no seat is filled.
pub fn allocate(rules: Rules, votes: [Votes]) -> Outcome {
  require votes.size == rules.parties.size
  claim terminates
  claim is_allocation(rules, votes, result)

  total = votes.sum()
  is_qualified = List.filled_by(
    votes.size,
    party => qualifies(votes[party], total, rules.parties[party].threshold),
  )
  var won = List<Size>.filled(votes.size, 0)
  var seats_left = if is_qualified.has(true) { rules.seats() } else { 0 }
  while seats_left > 0 {
    invariant won.size == votes.size and seats_left >= 0
    invariant won.sum() + seats_left == if is_qualified.has(true) { rules.seats() } else { 0 }
    invariant every party in 0..votes.size {
      if not is_qualified[party] { won[party] == 0 }
    }

    invariant is_earned(rules, votes, is_qualified, won)
    decreases seats_left

    is_leader = find_leaders(rules, votes, is_qualified, won)
    leaders = is_leader.count(leads => leads)
    if leaders > seats_left {
      return Outcome { is_qualified, won, is_tied: is_leader, tied_seats: seats_left }
    }

    award(edit won, is_leader)
    seats_left -= leaders
  }

  Outcome { is_qualified, won, is_tied: List.filled(votes.size, false), tied_seats: 0 }
}
