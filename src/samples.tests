// Elections for the tests, and a model of the allocation that shares no code with the program.
import random
import ./allocation { Outcome, Seat }
import ./batches
import ./contests { Contest }
import ./counts_file
import ./election { Election }
import ./rules { Divisor, Party, Rules, Threshold, TieRule }
import ./units { ErrorRate, Votes }

// D'Hondt's divisors, with no thresholds and no tie rules.
pub fn dhondt(parties: Size, seats: Size) -> Rules {
  Rules {
    parties: List.filled(parties, Party {}),
    divisors: List.filled_by(seats, held => Divisor(held + 1)),
  }
}

// An election between Red, Blue and Green. Each row has a name, their three counts and an error
// rate, which is `rate` where it's blank.
pub fn election_of(rows: Str, take rules: Rules, rate: ErrorRate) -> Election {
  Election.new(counts_file.parse("precinct,Red,Blue,Green,error_percent\n{rows}", rate), rules)
}

// Red's second seat against Blue's first.
pub const red_against_blue = Contest.ratio(Seat { party: 0, held: 1 }, Seat { party: 1, held: 0 })

pub fn with_green_threshold(threshold: Threshold, seats: Size = 2) -> Rules {
  Rules { ..dhondt(3, seats), parties: [Party {}, Party {}, Party { threshold }] }
}

// Generated rules. Their numbers are small, so that ties and thresholds often matter.
pub data SmallRules {
  parties: [SmallParty; 5],
  party_count: UpTo5,
  steps: Steps,
  tie_rule: TieRule?,
}

pub data SmallParty { threshold_tenths: UpTo3, tie_rank: UpTo3 }
pub type UpTo3 = Int where 0 <= it <= 3
pub type UpTo5 = Int where 1 <= it <= 5
pub type Steps = List<UpTo5> where 1 <= it.size <= 7

pub fn SmallRules.rules(self) -> Rules {
  Rules {
    parties: @parties[..@party_count].map(party => Party {
      threshold: party.threshold_tenths * 100_000,
      tie_rank: u32(party.tie_rank / 2),
    }),
    divisors: List.filled_by(@steps.size, held => Divisor(@steps[..held + 1].sum())),
    tie_rule: @tie_rule,
  }
}

pub type SmallVotes = [[UpTo6; 5]; 2]
pub type UpTo6 = Int where 0 <= it <= 6

// Returns none if no party qualifies.
pub fn small_election(small: SmallRules, votes: SmallVotes, rate: ErrorRate) -> Election? {
  var text = "precinct," + ["A", "B", "C", "D", "E"][..small.party_count].join(",")
  for name, row in votes {
    text.add("\n{name}," + row[..small.party_count].map(count => "{count}").join(","))
  }

  Election.new(counts_file.parse(text, rate), small.rules()) catch _ { return none }
}

// Returns an election with enough precincts for a schedule to leave some undrawn, or none if no
// party qualifies.
pub fn uneven_election(small: SmallRules, seed: Int) -> Election? {
  var rng = random.new(seed)
  var text = "precinct," + ["A", "B", "C", "D", "E"][..small.party_count].join(",")
  sizes = List.filled_by(small.party_count, _ => 1 + rng.below(120))
  for name in 0..rng.between(20, 45) {
    text.add("\n{name}," + sizes.map(size => "{rng.below(size)}").join(","))
  }

  Election.new(
    counts_file.parse(text, if rng.chance(0.5) { 3 } else { 25 }),
    small.rules(),
  ) catch _ {
    return none
  }
}

data Entry { party: Size, held: Size }

fn is_ahead(rules: Rules, votes: [Votes], a: Entry, b: Entry) -> Bool {
  difference =
    i128(votes[a.party]) * rules.divisors[b.held] - i128(votes[b.party]) * rules.divisors[a.held]
  if difference != 0 { return difference > 0 }
  if rules.tie_rule == :more_votes and votes[a.party] != votes[b.party] {
    return votes[a.party] > votes[b.party]
  }

  if rules.tie_rule == :fewer_seats and a.held != b.held { return a.held < b.held }
  rules.parties[a.party].tie_rank > rules.parties[b.party].tie_rank
}

// Writes out the whole table of ratios. An entry wins if it would get a seat however the ties fell,
// and is tied if it would get one only when they fell its way.
pub fn model_outcome(rules: Rules, votes: [Votes]) -> Outcome {
  seats = rules.divisors.size
  var outcome = Outcome { is_qualified: [], won: [], is_tied: [], tied_seats: 0 }
  var entries = List<Entry>()
  for party, count in votes {
    is_in = count > 0 and count * 1_000_000 >= votes.sum() * rules.parties[party].threshold
    outcome.is_qualified.push(is_in)
    outcome.won.push(0)
    outcome.is_tied.push(false)
    if is_in {
      for held in 0..seats { entries.push(Entry { party, held }) }
    }
  }

  for entry in entries {
    if entries.count(other => not is_ahead(rules, votes, entry, other)) <= seats {
      outcome.won[entry.party] += 1
    } else if entries.count(other => is_ahead(rules, votes, other, entry)) < seats {
      outcome.is_tied[entry.party] = true
    }
  }

  if outcome.is_tied.has(true) { outcome.tied_seats = seats - outcome.won.sum() }
  outcome
}

pub fn each_lane(set: batches.LaneSet, visit: fn(Int)) {
  for lane in 0..batches.width {
    if batches.has(set, lane) { visit(lane) }
  }
}
