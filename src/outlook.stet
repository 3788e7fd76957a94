// What's sure about a result, given only the range that each party's total is in.
//
// Awarded one by one, most seats would go to the same parties in every trial. This finds those
// once, so that the lanes start from them and award the rest.
part proofs/outlook

import ./allocation { Outcome, is_allocation, takes_part }
import ./ratios { all_above, bid_ratio, bids_above }
import ./rules { Divisor, Rules, Threshold, qualifies }
import ./units { Votes }

pub data Range { low: Votes, high: Votes }

// The range of some parties' totals together.
pub data Sum { low: Int, high: Int }

pub fn Sum.of(ranges: [Range]) -> Sum {
  Sum { low: ranges.sum(range => range.low), high: ranges.sum(range => range.high) }
}

pub fn Sum.without(self, range: Range) -> Sum {
  Sum { low: @low - range.low, high: @high - range.high }
}

// Whether a party qualifies.
pub type Chance = no | maybe | yes

fn Chance.new(range: Range, others: Sum, threshold: Threshold) -> Chance {
  if qualifies(range.low, range.low + others.high, threshold) { return :yes }
  if qualifies(range.high, range.high + others.low, threshold) { :maybe } else { :no }
}

// A party wins at least `sure_seats`. If it's settled, it wins exactly those and is in no tie, and
// its chance is `yes` or `no`.
pub data Prospect { chance: Chance, sure_seats: Size, is_settled: Bool }

data Ratio { votes: Votes, divisor: Divisor }

fn Ratio.is_above(self, other: Ratio) -> Bool {
  claim result == (@value() > other.value())

  proof ratios.cross_multiplies(@votes, @divisor, other.votes, other.divisor)
  @votes * other.divisor > other.votes * @divisor
}

// A ratio below `floor` never wins a seat, and one above `ceiling` always does. The ceiling is kept
// at or above the floor, so that the last seat is always left for the lanes to award.
data Cutoff { floor: Ratio, ceiling: Ratio }

// Returns none if no party is sure to qualify.
fn Cutoff.new(rules: Rules, ranges: [Range], chances: [Chance]) -> Cutoff? {
  proved require chances.size == ranges.size
  claim if result is some(cutoff) {
    cutoff.is_for(rules, least_votes(ranges, chances), most_votes(ranges, chances))
  } else {
    every votes in least_votes(ranges, chances) { votes == 0 }
  }

  least: List<Votes> =
    List.filled_by(ranges.size, party => if chances[party] is :yes { ranges[party].low } else { 0 })
  most: List<Votes> =
    List.filled_by(ranges.size, party => if chances[party] is :no { 0 } else { ranges[party].high })
  prove least == least_votes(ranges, chances) and most == most_votes(ranges, chances)
  prove every party in 0..least.size {
    least[party] == 0 or all_above(rules, least, 0) >= rules.divisors.size
  } by {
    every_bid_counts(rules, least, party)
  }

  floor = try ratio_after(rules, rules.seats() - 1, least)
  best_loser = ratio_after(rules, rules.seats(), most) else floor
  proof fewer_above_higher_line(
    rules,
    most,
    max(floor.value(), best_loser.value()),
    best_loser.value(),
  )
  proof fewer_above_higher_line(rules, most, floor.value(), 0)
  Cutoff { floor, ceiling: if best_loser.is_above(floor) { best_loser } else { floor } }
}

pub type Outlook {
  pub readonly ranges: List<Range>,
  pub readonly prospects: List<Prospect>,
  pub readonly contenders: List<Size>,  // the parties that aren't settled
  pub readonly open_seats: Size,        // the seats that aren't sure, which is always at least one
  has_open_threshold: Bool,
  cutoff: Cutoff?,
}

pub fn Outlook.new(rules: Rules, ranges: [Range]) -> Outlook {
  require ranges.size == rules.parties.size
  claim result.ranges == ranges and result.is_for(rules)

  all_votes = Sum.of(ranges)
  chances = List.filled_by(ranges.size, party => {
    Chance.new(ranges[party], all_votes.without(ranges[party]), rules.parties[party].threshold)
  })

  cutoff = Cutoff.new(rules, ranges, chances)
  prospects =
    List.filled_by(ranges.size, party => Prospect.new(rules, cutoff, ranges[party], chances[party]))
  var contenders = List<Size>()
  for party, prospect in prospects {
    invariant lists_unsettled(contenders, prospects, party)

    if not prospect.is_settled { contenders.push(party) }
  }

  prove prospects.map(prospect => prospect.chance) == chances
  proof leaves_a_seat(rules, ranges, prospects, cutoff)
  Outlook {
    open_seats: rules.seats() - prospects.sum(prospect => prospect.sure_seats),
    ranges,
    prospects,
    has_open_threshold: contenders.any(
      party => chances[party] is :maybe and rules.parties[party].threshold > 0
    ),
    contenders,
    cutoff,
  }
}

pub spec fn Outlook.covers(self, votes: [Votes]) -> Bool {
  votes.size == @ranges.size
    and every party in 0..votes.size { @ranges[party].low <= votes[party] <= @ranges[party].high }
}

// No seat is wrongly called sure. What an outlook says of a party is true of the plain allocation,
// for any totals in its ranges.
pub proof fn prospects_hold(
  outlook: Outlook,
  rules: Rules,
  votes: [Votes],
  outcome: Outcome,
  party: Size,
) {
  require outlook.is_for(rules), outlook.covers(votes), is_allocation(rules, votes, outcome)
  require party < votes.size

  spec prospect = outlook.prospects[party]
  claim outcome.won[party] >= prospect.sure_seats
  claim prospect.chance is :maybe or outcome.is_qualified[party] == (prospect.chance is :yes)
  claim if prospect.is_settled {
    outcome.won[party] == prospect.sure_seats and not outcome.is_tied[party]
  }

  is_bounded(outlook, rules, votes)
  allocation.allocation_is_ranked(rules, votes, outcome)
  if outlook.cutoff is not none {
    wins_above_ceiling(rules, votes, outcome, outlook.ceiling(), party)
    loses_below_floor(rules, votes, outcome, outlook.floor(), party)
  }
}

// Says whether the lanes need a party's exact total, to award its seats or to test a threshold.
pub fn Outlook.needs_total(self, party: Size) -> Bool {
  @has_open_threshold or not @prospects[party].is_settled
}

// Says whether a party would still be settled with a wider range.
pub fn Outlook.would_settle(self, rules: Rules, party: Size, range: Range, others: Sum) -> Bool {
  chance = Chance.new(range, others, rules.parties[party].threshold)
  @prospects[party].is_settled and Prospect.new(rules, @cutoff, range, chance) == @prospects[party]
}

fn Prospect.new(rules: Rules, cutoff: Cutoff?, range: Range, chance: Chance) -> Prospect {
  claim result.chance == chance and result.is_for(rules, cutoff, range)

  if chance is not :yes {
    return Prospect { chance, sure_seats: 0, is_settled: chance is :no }
  }

  Cutoff { floor, ceiling } = cutoff else panic("this party is sure to qualify")
  sure_seats =
    rules.divisors.partition_point(divisor => Ratio { votes: range.low, divisor }.is_above(ceiling))
  next_bid = Ratio { votes: range.high, divisor: rules.divisors[sure_seats] }
  proof {
    ratios.is_above_line(rules, range.low, sure_seats, ceiling.value())

    ratios.is_above_line(rules, range.high, sure_seats, floor.value() - 1)
  }

  Prospect { chance, sure_seats, is_settled: floor.is_above(next_bid) }
}

data Bidder { ratio: Ratio, held: Size, party: ProofOnly<Size> }

fn is_before(a: Bidder, b: Bidder) -> Bool { a.ratio.is_above(b.ratio) }

// Returns the best ratio that's left after some seats are awarded, among the parties with any
// votes.
fn ratio_after(rules: Rules, seats: Size, votes: [Votes]) -> Ratio? {
  claim if result is some(best) {
    best.value() > 0
      and all_above(rules, votes, best.value()) <= seats < all_above(rules, votes, best.value() - 1)
  } else {
    all_above(rules, votes, 0) <= seats
  }

  var bidders = Heap<Bidder>()
  spec var won = votes.map(_ => Size(0))
  for party, count in votes {
    invariant is_heap(bidders.items(), is_before)
    invariant has_next_bids(rules, votes, won, bidders.items(), party)

    first = Bidder {
      ratio: Ratio { votes: count, divisor: rules.divisors[0] },
      held: 0,
      party: proof_only(party),
    }

    if count > 0 { bidders.push(first, is_before) }
  }

  for awarded in 0..seats {
    invariant is_heap(bidders.items(), is_before)
    invariant won.sum() == awarded and won_in_order(rules, votes, won, bidders.items())

    spec before = bidders.items()
    proof finds_best_bid(rules, votes, won, before)
    winner = try bidders.pop(is_before)
    spec rest = bidders.items()
    if rules.divisors.get(winner.held + 1) is some(divisor) {
      next = Bidder { ..winner, ratio: Ratio { ..winner.ratio, divisor }, held: winner.held + 1 }
      bidders.push(next, is_before)
      proof awards_best_bid(rules, votes, won, before, winner, rest, [next], bidders.items())
    } else {
      proof awards_best_bid(rules, votes, won, before, winner, rest, [], rest)
    }

    spec won = won.with_item_at(winner.party, winner.held + 1)
  }

  proof finds_best_bid(rules, votes, won, bidders.items())
  (try bidders.peek()).ratio
}

// Returns an outcome that's right for the settled parties, for the contenders to be written into.
pub fn Outlook.settled_outcome(self) -> Outcome {
  Outcome {
    is_qualified: @prospects.map(prospect => prospect.chance is :yes),
    won: @prospects.map(prospect => prospect.sure_seats),
    is_tied: List.filled(@prospects.size, false),
    tied_seats: 0,
  }
}
