// Votes and percentages, as both the counts and the rules measure them.

// This keeps a party's votes within 32 bits, even if errors double them.
pub const max_reported_votes = 2_000_000_000

// A party's reported votes in one precinct.
pub type Count = Int where 0 <= it <= max_reported_votes

// A party's total, with or without errors.
pub type Votes = Int where 0 <= it <= 2 * max_reported_votes

pub const million = 1_000_000

// A Percent's units are millionths.
pub type Percent = Decimal(4)
pub type ErrorRate = Percent where 0 <= it <= 100
