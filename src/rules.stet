// An election's rules, in whole numbers. A party is known by its position in `Rules.parties`.
import json { Json }
import ./units { Votes, million }

// This keeps a party's votes times a divisor within an Int.
pub const max_divisor = 2_000_000_000

// Only the ratios between divisors matter, so fractional ones are scaled up to whole numbers.
pub type Divisor = Int where 1 <= it <= max_divisor

// A share of all the votes, in millionths.
pub type Threshold = Int where 0 <= it < million

// Says which of two parties gets a seat when their ratios are equal.
pub type TieRule = more_votes | fewer_seats
pub TieRule is Json

pub data Party {
  threshold: Threshold = 0,
  tie_rank: u32 = 0,  // If the tie rule leaves a tie, the higher rank wins.
}

// There's one divisor for each available seat. A party with n seats bids with `divisors[n]`.
pub data Rules { parties: List<Party>, divisors: List<Divisor>, tie_rule: TieRule? = none }
  where divisors.size > 0, is_increasing(divisors)

pub fn is_increasing(divisors: [Divisor]) -> Bool {
  every i in 1..divisors.size { divisors[i - 1] < divisors[i] }
}

pub fn Rules.seats(self) -> Size { @divisors.size }

// A party that's exactly on its threshold qualifies. One with no votes never does.
pub fn qualifies(votes: Votes, total: Int, threshold: Threshold) -> Bool {
  votes > 0 and i128(votes) * million >= i128(total) * threshold
}

test qualifies {
  50, 1000, 50_000 => true
  49, 999, 50_000  => false
  1, 1000, 0       => true
  0, 1000, 0       => false
  0, 0, 0          => false
}
