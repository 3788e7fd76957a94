// For proofs only: each ratio and each bid as one whole number.
//
// The code compares ratios by cross multiplication. These numbers are in exactly the same order,
// and let a proof chain comparisons without multiplying anything.
import ./rules { Divisor, Rules }
import ./units { Votes }

// Two different ratios are more than 2^-62 apart, so rounding down never makes them equal.
pub spec fn ratio(votes: Int, divisor: Int) -> Int {
  opaque

  if divisor > 0 { votes * (1 << 62) / divisor } else { 0 }
}

pub proof fn cross_multiplies(a: Int, a_divisor: Divisor, b: Int, b_divisor: Divisor) {
  require a >= 0, b >= 0
  claim (ratio(a, a_divisor) > ratio(b, b_divisor)) == (a * b_divisor > b * a_divisor)
  claim (ratio(a, a_divisor) < ratio(b, b_divisor)) == (a * b_divisor < b * a_divisor)

  keeps_order(a, a_divisor, b, b_divisor)
  keeps_order(b, b_divisor, a, a_divisor)
}

proof fn keeps_order(a: Int, a_divisor: Divisor, b: Int, b_divisor: Divisor) {
  require a >= 0, b >= 0
  claim (ratio(a, a_divisor) > ratio(b, b_divisor)) == (a * b_divisor > b * a_divisor)

  spec x = ratio(a, a_divisor)
  spec y = ratio(b, b_divisor)
  spec both = a_divisor * b_divisor
  prove x * both <= a * b_divisor * (1 << 62) < (x + 1) * both
  prove y * both <= b * a_divisor * (1 << 62) < (y + 1) * both
}

// The ratio of a party with these votes, when it already holds this many seats.
pub spec fn bid_ratio(rules: Rules, votes: Int, held: Int) -> Int {
  ratio(votes, rules.divisors.get(held) else 0)
}

pub proof fn divisors_increase(rules: Rules, earlier: Int, later: Int) {
  require 0 <= earlier < later < rules.divisors.size
  claim rules.divisors[earlier] < rules.divisors[later]
  decreases later

  if earlier < later - 1 { divisors_increase(rules, earlier, later - 1) }
}

// A party's ratio falls with each seat that it wins.
pub proof fn ratios_fall(rules: Rules, votes: Int, earlier: Int, later: Int) {
  require votes > 0, 0 <= earlier <= later < rules.divisors.size
  claim earlier == later or bid_ratio(rules, votes, earlier) > bid_ratio(rules, votes, later)

  if earlier < later {
    // The votes are the same, and the later divisor is larger.
    cross_multiplies(votes, rules.divisors[earlier], votes, rules.divisors[later])
  }
}

pub proof fn ratios_rise(rules: Rules, fewer: Int, more: Int, held: Int) {
  require 0 <= fewer <= more, 0 <= held < rules.divisors.size
  claim bid_ratio(rules, fewer, held) <= bid_ratio(rules, more, held)
  claim (bid_ratio(rules, more, held) > 0) == (more > 0) and bid_ratio(rules, more, held) >= 0
}

// Between equal ratios, the party with the higher priority wins. Divisors increase, so there the
// party with fewer votes is the one with fewer seats.
pub spec fn priority(rules: Rules, party: Int, votes: Int) -> Int {
  preference = match rules.tie_rule {
    some(:more_votes) => votes
    some(:fewer_seats) => -votes
    none => 0
  }

  preference * (1 << 32) + (rules.parties.get(party)?.tie_rank else 0)
}

// A whole bid: its ratio, and then its priority.
pub spec fn rank(rules: Rules, party: Int, votes: Int, held: Int) -> Int {
  bid_ratio(rules, votes, held) * (1 << 66) + priority(rules, party, votes)
}

// How many of a party's bids have a ratio above the line.
pub spec fn bids_above(rules: Rules, votes: Int, line: Int) -> Int {
  opaque

  claim 0 <= result <= rules.divisors.size

  leading_bids(rules, votes, line, rules.divisors.size)
}

spec fn leading_bids(rules: Rules, votes: Int, line: Int, most: Int) -> Int {
  claim 0 <= result <= max(most, 0)
  claim result == 0 or bid_ratio(rules, votes, result - 1) > line
  claim every held in result..most { bid_ratio(rules, votes, held) <= line }

  if most <= 0 { return 0 }
  if bid_ratio(rules, votes, most - 1) > line {
    most
  } else {
    leading_bids(rules, votes, line, most - 1)
  }
}

// Those are its first bids.
pub proof fn is_above_line(rules: Rules, votes: Int, held: Int, line: Int) {
  require votes >= 0, 0 <= held < rules.divisors.size
  claim (bid_ratio(rules, votes, held) > line) == (held < bids_above(rules, votes, line))

  spec above = bids_above(rules, votes, line)
  if held < above {
    if votes > 0 { ratios_fall(rules, votes, held, above - 1) }
  }
}

// More votes or a lower line never mean fewer bids above it.
pub proof fn more_are_above(rules: Rules, fewer: Int, more: Int, higher: Int, lower: Int) {
  require 0 <= fewer <= more, lower <= higher
  claim bids_above(rules, fewer, higher) <= bids_above(rules, more, lower)
  claim if fewer == 0 and higher >= 0 { bids_above(rules, fewer, higher) == 0 }

  spec last = bids_above(rules, fewer, higher) - 1
  if last >= 0 {
    is_above_line(rules, fewer, last, higher)
    ratios_rise(rules, fewer, more, last)
  }
}

// How many of all the parties' bids are above the line.
pub spec fn all_above(rules: Rules, votes: [Votes], line: Int) -> Int {
  votes.sum(count => bids_above(rules, count, line))
}

// Compares that with a number of seats for each party.
pub proof fn compare_seats(rules: Rules, votes: [Votes], line: Int, seats: [Size]) {
  require seats.size == votes.size
  claim if every at in 0..votes.size { seats[at] <= bids_above(rules, votes[at], line) } {
    seats.sum() <= all_above(rules, votes, line)
  }

  claim if every at in 0..votes.size { seats[at] >= bids_above(rules, votes[at], line) } {
    seats.sum() >= all_above(rules, votes, line)
  }
}

// The same, where one party's two numbers are known to differ.
pub proof fn compare_seats_at(rules: Rules, votes: [Votes], line: Int, seats: [Size], party: Int) {
  require seats.size == votes.size, 0 <= party < votes.size

  spec gap = bids_above(rules, votes[party], line) - seats[party]
  claim if every at in 0..votes.size { seats[at] <= bids_above(rules, votes[at], line) } {
    seats.sum() + gap <= all_above(rules, votes, line)
  }

  claim if every at in 0..votes.size { seats[at] >= bids_above(rules, votes[at], line) } {
    seats.sum() + gap >= all_above(rules, votes, line)
  }
}

pub proof fn more_votes_more_above(rules: Rules, fewer: [Votes], more: [Votes], line: Int) {
  require fewer.size == more.size, every at in 0..more.size { fewer[at] <= more[at] }
  claim all_above(rules, fewer, line) <= all_above(rules, more, line)

  prove every at in 0..more.size {
    bids_above(rules, fewer[at], line) <= bids_above(rules, more[at], line)
  } by {
    more_are_above(rules, fewer[at], more[at], line, line)
  }
}
