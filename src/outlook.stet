// What's sure about a result, given only the range that each party's total is in.
//
// Awarded one by one, most seats would go to the same parties in every trial. This finds those
// once, so that the lanes start from them and award the rest.
import ./allocation { Outcome }
import ./rules { Divisor, Rules, Threshold, Votes, qualifies }

pub data Range { low: Votes, high: Votes }

// The range of some parties' totals together.
pub data Sum { low: Int, high: Int }

pub fn Sum.of(ranges: [Range]) -> Sum {
  Sum { low: ranges.sum(range => range.low), high: ranges.sum(range => range.high) }
}

pub fn Sum.without(self, range: Range) -> Sum {
  Sum { low: @low - range.low, high: @high - range.high }
}

// Whether a party qualifies.
pub type Chance = no | maybe | yes

fn Chance.new(range: Range, others: Sum, threshold: Threshold) -> Chance {
  if qualifies(range.low, range.low + others.high, threshold) { return :yes }
  if qualifies(range.high, range.high + others.low, threshold) { :maybe } else { :no }
}

// A party wins at least `sure_seats`. If it's settled, it wins exactly those and is in no tie, and
// its chance is `yes` or `no`.
pub data Prospect { chance: Chance, sure_seats: Size, is_settled: Bool }

data Ratio { votes: Votes, divisor: Divisor }

fn Ratio.is_above(self, other: Ratio) -> Bool { @votes * other.divisor > other.votes * @divisor }

// A ratio below `floor` never wins a seat, and one above `ceiling` always does. The ceiling is kept
// at or above the floor, so that the last seat is always left for the lanes to award.
data Cutoff { floor: Ratio, ceiling: Ratio }

// Returns none if no party is sure to qualify.
fn Cutoff.new(rules: Rules, ranges: [Range], chances: [Chance]) -> Cutoff? {
  floor = try ratio_after(rules, rules.seats() - 1, party => if chances[party] is :yes {
    ranges[party].low
  } else {
    0
  })

  best_loser = ratio_after(rules, rules.seats(), party => if chances[party] is :no {
    0
  } else {
    ranges[party].high
  }) else floor

  Cutoff { floor, ceiling: if best_loser.is_above(floor) { best_loser } else { floor } }
}

pub type Outlook {
  pub readonly ranges: List<Range>,
  pub readonly prospects: List<Prospect>,
  pub readonly contenders: List<Size>,  // the parties that aren't settled
  pub readonly open_seats: Size,        // the seats that aren't sure, which is always at least one
  has_open_threshold: Bool,
  cutoff: Cutoff?,
}

pub fn Outlook.new(rules: Rules, ranges: [Range]) -> Outlook {
  require ranges.size == rules.parties.size

  all_votes = Sum.of(ranges)
  chances = List.filled_by(ranges.size, party => {
    Chance.new(ranges[party], all_votes.without(ranges[party]), rules.parties[party].threshold)
  })

  cutoff = Cutoff.new(rules, ranges, chances)
  prospects =
    List.filled_by(ranges.size, party => Prospect.new(rules, cutoff, ranges[party], chances[party]))
  var contenders = List<Size>()
  for party, prospect in prospects {
    if not prospect.is_settled { contenders.push(party) }
  }

  Outlook {
    open_seats: rules.seats() - prospects.sum(prospect => prospect.sure_seats),
    ranges,
    prospects,
    has_open_threshold: contenders.any(
      party => chances[party] is :maybe and rules.parties[party].threshold > 0
    ),
    contenders,
    cutoff,
  }
}

pub fn Outlook.covers(self, total_of: fn(Int) -> Int) -> Bool {
  every party in 0..@ranges.size { @ranges[party].low <= total_of(party) <= @ranges[party].high }
}

// Says whether the lanes need a party's exact total, to award its seats or to test a threshold.
pub fn Outlook.needs_total(self, party: Size) -> Bool {
  @has_open_threshold or not @prospects[party].is_settled
}

// Says whether a party would still be settled with a wider range.
pub fn Outlook.would_settle(self, rules: Rules, party: Size, range: Range, others: Sum) -> Bool {
  chance = Chance.new(range, others, rules.parties[party].threshold)
  @prospects[party].is_settled and Prospect.new(rules, @cutoff, range, chance) == @prospects[party]
}

fn Prospect.new(rules: Rules, cutoff: Cutoff?, range: Range, chance: Chance) -> Prospect {
  if chance is not :yes {
    return Prospect { chance, sure_seats: 0, is_settled: chance is :no }
  }

  Cutoff { floor, ceiling } = cutoff else panic("this party is sure to qualify")
  sure_seats =
    rules.divisors.partition_point(divisor => Ratio { votes: range.low, divisor }.is_above(ceiling))
  next_bid = Ratio { votes: range.high, divisor: rules.divisors[sure_seats] }
  Prospect { chance, sure_seats, is_settled: floor.is_above(next_bid) }
}

data Bidder { ratio: Ratio, held: Size }

fn is_before(a: Bidder, b: Bidder) -> Bool { a.ratio.is_above(b.ratio) }

// Returns the best ratio that's left after some seats are awarded, among the parties with any
// votes.
fn ratio_after(rules: Rules, seats: Int, votes_of: fn(Size) -> Votes) -> Ratio? {
  var bidders = Heap<Bidder>()
  for party in 0..rules.parties.size {
    ratio = Ratio { votes: votes_of(party), divisor: rules.divisors[0] }
    if ratio.votes > 0 { bidders.push(Bidder { ratio, held: 0 }, is_before) }
  }

  for _ in 0..seats {
    winner = try bidders.pop(is_before)
    if rules.divisors.get(winner.held + 1) is some(divisor) {
      bidders.push(
        Bidder { ratio: Ratio { ..winner.ratio, divisor }, held: winner.held + 1 },
        is_before,
      )
    }
  }

  (try bidders.peek()).ratio
}

// Returns an outcome that's right for the settled parties, for the contenders to be written into.
pub fn Outlook.settled_outcome(self) -> Outcome {
  Outcome {
    is_qualified: @prospects.map(prospect => prospect.chance is :yes),
    won: @prospects.map(prospect => prospect.sure_seats),
    is_tied: List.filled(@prospects.size, false),
    tied_seats: 0,
  }
}
