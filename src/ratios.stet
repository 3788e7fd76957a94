// For proofs only: each ratio and each bid as one whole number.
//
// The code compares ratios by cross multiplication. These numbers are in exactly the same order,
// and let a proof chain comparisons without multiplying anything.
import ./rules { Divisor, Rules, Votes }

// Two different ratios are more than 2^-62 apart, so rounding down never makes them equal.
pub spec fn ratio(votes: Int, divisor: Int) -> Int {
  opaque

  if divisor > 0 { votes * (1 << 62) / divisor } else { 0 }
}

pub proof fn cross_multiplies(a: Int, a_divisor: Divisor, b: Int, b_divisor: Divisor) {
  require a >= 0, b >= 0
  claim (ratio(a, a_divisor) > ratio(b, b_divisor)) == (a * b_divisor > b * a_divisor)
  claim (ratio(a, a_divisor) < ratio(b, b_divisor)) == (a * b_divisor < b * a_divisor)

  keeps_order(a, a_divisor, b, b_divisor)
  keeps_order(b, b_divisor, a, a_divisor)
}

proof fn keeps_order(a: Int, a_divisor: Divisor, b: Int, b_divisor: Divisor) {
  require a >= 0, b >= 0
  claim (ratio(a, a_divisor) > ratio(b, b_divisor)) == (a * b_divisor > b * a_divisor)

  spec x = ratio(a, a_divisor)
  spec y = ratio(b, b_divisor)
  spec both = a_divisor * b_divisor
  prove x * a_divisor <= a * (1 << 62) < (x + 1) * a_divisor
  prove y * b_divisor <= b * (1 << 62) < (y + 1) * b_divisor
  prove 0 < both <= 1 << 62
  prove x * both <= a * b_divisor * (1 << 62) < (x + 1) * both
  prove y * both <= b * a_divisor * (1 << 62) < (y + 1) * both
  prove if x > y { x * both >= (y + 1) * both }
  prove if x <= y { x * both <= y * both }
}

// The ratio of a party with these votes, when it already holds this many seats.
pub spec fn bid_ratio(rules: Rules, votes: Int, held: Int) -> Int {
  ratio(votes, rules.divisors.get(held) else 0)
}

pub proof fn divisors_increase(rules: Rules, earlier: Int, later: Int) {
  require 0 <= earlier < later < rules.divisors.size
  claim rules.divisors[earlier] < rules.divisors[later]
  decreases later

  if earlier < later - 1 { divisors_increase(rules, earlier, later - 1) }
}

// A party's ratio falls with each seat that it wins.
pub proof fn ratios_fall(rules: Rules, votes: Int, earlier: Int, later: Int) {
  require votes > 0, 0 <= earlier <= later < rules.divisors.size
  claim earlier == later or bid_ratio(rules, votes, earlier) > bid_ratio(rules, votes, later)

  if earlier < later {
    divisors_increase(rules, earlier, later)
    cross_multiplies(votes, rules.divisors[earlier], votes, rules.divisors[later])
  }
}

pub proof fn ratios_rise(rules: Rules, fewer: Int, more: Int, held: Int) {
  require 0 <= fewer <= more, 0 <= held < rules.divisors.size
  claim bid_ratio(rules, fewer, held) <= bid_ratio(rules, more, held)
  claim (bid_ratio(rules, more, held) > 0) == (more > 0) and bid_ratio(rules, more, held) >= 0

  cross_multiplies(fewer, rules.divisors[held], more, rules.divisors[held])
}

// Between equal ratios, the party with the higher priority wins. Divisors increase, so there the
// party with fewer votes is the one with fewer seats.
pub spec fn priority(rules: Rules, party: Int, votes: Int) -> Int {
  preference = match rules.tie_rule {
    some(:more_votes) => votes
    some(:fewer_seats) => -votes
    none => 0
  }

  preference * (1 << 32) + (rules.parties.get(party)?.tie_rank else 0)
}

// A whole bid: its ratio, and then its priority.
pub spec fn rank(rules: Rules, party: Int, votes: Int, held: Int) -> Int {
  bid_ratio(rules, votes, held) * (1 << 66) + priority(rules, party, votes)
}
