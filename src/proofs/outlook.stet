// Why what an outlook calls sure is sure.
//
// At least as many bids as there are seats reach the floor, and at most that many are above the
// ceiling. That's true of the ends of the ranges, and so of any totals between them.
part of outlook

spec fn Ratio.value(self) -> Int { ratios.ratio(@votes, @divisor) }

// The votes that each party is sure to bid with, and the most that it may.
spec fn least_votes(ranges: [Range], chances: [Chance]) -> [Votes] {
  require chances.size == ranges.size

  range_list(0, ranges.size)
    .map(party => if chances[party] is :yes { ranges[party].low } else { Votes(0) })
}

spec fn most_votes(ranges: [Range], chances: [Chance]) -> [Votes] {
  require chances.size == ranges.size

  range_list(0, ranges.size)
    .map(party => if chances[party] is :no { Votes(0) } else { ranges[party].high })
}

spec fn Cutoff.is_for(self, rules: Rules, least: [Votes], most: [Votes]) -> Bool {
  0 < @floor.value() <= @ceiling.value()
    and all_above(rules, least, @floor.value()) < rules.divisors.size
    and all_above(rules, least, @floor.value() - 1) >= rules.divisors.size
    and all_above(rules, most, @ceiling.value()) <= rules.divisors.size
}

spec fn Prospect.is_for(self, rules: Rules, cutoff: Cutoff?, range: Range) -> Bool {
  if @chance is not :yes { return @sure_seats == 0 and @is_settled == (@chance is :no) }
  cutoff is some(lines)
    and @sure_seats == bids_above(rules, range.low, lines.ceiling.value())
    and (not @is_settled or bids_above(rules, range.high, lines.floor.value() - 1) <= @sure_seats)
}

spec fn Chance.is_for(self, rules: Rules, ranges: [Range], party: Int) -> Bool {
  Range { low, high } = ranges[party]
  threshold = rules.parties[party].threshold
  match self {
    :yes =>
      low > 0 and low * 1_000_000 >= (low + ranges.sum(range => range.high) - high) * threshold
    :no => high == 0 or high * 1_000_000 < (high + ranges.sum(range => range.low) - low) * threshold
    :maybe => true
  }
}

// The list has each unsettled party before `end`, once and in order.
pub spec fn lists_unsettled(contenders: [Size], prospects: [Prospect], end: Int) -> Bool {
  end <= prospects.size
    and (every party in contenders { party < end and not prospects[party].is_settled })
    and (every party in 0..end { prospects[party].is_settled or contenders.has(party) })
    and every j in 0..contenders.size {
      every i in 0..j { contenders[i] < contenders[j] }
    }
}

// The lists agree with each other, and the sure seats leave at least one open.
pub spec fn Outlook.is_whole(self, rules: Rules) -> Bool {
  @ranges.size == rules.parties.size
    and @prospects.size == rules.parties.size
    and lists_unsettled(@contenders, @prospects, @prospects.size)
    and @open_seats > 0
    and @open_seats + @prospects.sum(prospect => prospect.sure_seats) == rules.divisors.size
    and (every prospect in @prospects { not (prospect.is_settled and prospect.chance is :maybe) })
    and every party in @contenders {
      @prospects[party].chance is :yes or rules.parties[party].threshold == 0 or @has_open_threshold
    }
}

// True of the outlook that `Outlook.new` makes for these rules.
pub spec fn Outlook.is_for(self, rules: Rules) -> Bool {
  @is_whole(rules) and has_sound_prospects(rules, @ranges, @prospects, @cutoff)
}

spec fn has_sound_prospects(
  rules: Rules,
  ranges: [Range],
  prospects: [Prospect],
  cutoff: Cutoff?,
) -> Bool {
  opaque

  chances = prospects.map(prospect => prospect.chance)
  ranges.size == rules.parties.size
    and prospects.size == ranges.size
    and (every party in 0..ranges.size { prospects[party].chance.is_for(rules, ranges, party) })
    and (every party in 0..ranges.size { prospects[party].is_for(rules, cutoff, ranges[party]) })
    and if cutoff is some(lines) {
      lines.is_for(rules, least_votes(ranges, chances), most_votes(ranges, chances))
    } else {
      true
    }
}

proof fn fewer_above_higher_line(rules: Rules, votes: [Votes], higher: Int, lower: Int) {
  require lower <= higher
  claim all_above(rules, votes, higher) <= all_above(rules, votes, lower)
}

proof fn every_bid_counts(rules: Rules, votes: [Votes], party: Int) {
  require 0 <= party < votes.size, votes[party] > 0
  claim all_above(rules, votes, 0) >= rules.divisors.size
}

proof fn leaves_a_seat(rules: Rules, ranges: [Range], prospects: [Prospect], cutoff: Cutoff?) {
  require has_sound_prospects(rules, ranges, prospects, cutoff)
  claim prospects.sum(prospect => prospect.sure_seats) < rules.divisors.size

  if cutoff is some(lines) {
    spec least = least_votes(ranges, prospects.map(prospect => prospect.chance))
    ratios.compare_seats(
      rules,
      least,
      lines.ceiling.value(),
      prospects.map(prospect => prospect.sure_seats),
    )
    fewer_above_higher_line(rules, least, lines.ceiling.value(), lines.floor.value())
  }
}

// Each party's votes, or none if it's below its threshold.
pub spec fn bidding_votes(rules: Rules, votes: [Votes]) -> [Votes] {
  opaque

  require rules.parties.size == votes.size
  claim result.size == votes.size
  claim every party in 0..votes.size {
    result[party] == if takes_part(rules, votes, party) { votes[party] } else { 0 }
  }

  range_list(0, votes.size)
    .map(party => if takes_part(rules, votes, party) { votes[party] } else { Votes(0) })
}

// With no cutoff, the floor is the least that a bid can be, and no seat is sure.
pub spec fn Outlook.floor(self) -> Int {
  if @cutoff is some(lines) { lines.floor.value() } else { 1 }
}

pub spec fn Outlook.ceiling(self) -> Int {
  if @cutoff is some(lines) { lines.ceiling.value() } else { 1 << 96 }
}

proof fn chance_holds(rules: Rules, ranges: [Range], votes: [Votes], chance: Chance, party: Int) {
  require ranges.size == rules.parties.size, votes.size == ranges.size, 0 <= party < votes.size
  require every at in 0..votes.size { ranges[at].low <= votes[at] <= ranges[at].high }
  require chance.is_for(rules, ranges, party)
  claim chance is :maybe or takes_part(rules, votes, party) == (chance is :yes)

  spec exact = ranges.with_item_at(party, Range { low: votes[party], high: votes[party] })
  prove exact.sum(range => range.low) <= votes.sum() <= exact.sum(range => range.high)
}

// What an outlook says of one trial's bids.
pub spec fn Outlook.bounds(self, rules: Rules, bidding: [Votes]) -> Bool {
  0 < @floor() <= @ceiling()
    and bidding.size == @prospects.size
    and all_above(rules, bidding, @ceiling()) <= rules.divisors.size
    and (all_above(rules, bidding, @floor() - 1) >= rules.divisors.size
      or every votes in bidding { votes == 0 })
    and every party in 0..bidding.size {
      @prospects[party].bounds(rules, bidding[party], @floor(), @ceiling())
    }
}

pub spec fn Prospect.bounds(self, rules: Rules, votes: Votes, floor: Int, ceiling: Int) -> Bool {
  (@chance is :maybe or (votes > 0) == (@chance is :yes))
    and @sure_seats <= bids_above(rules, votes, ceiling)
    and (not @is_settled or bids_above(rules, votes, floor - 1) <= @sure_seats)
}

pub proof fn is_bounded(outlook: Outlook, rules: Rules, votes: [Votes]) {
  require outlook.is_for(rules), outlook.covers(votes)
  claim outlook.bounds(rules, bidding_votes(rules, votes))

  spec ranges = outlook.ranges
  spec prospects = outlook.prospects
  spec bidding = bidding_votes(rules, votes)
  spec floor = outlook.floor()
  spec ceiling = outlook.ceiling()
  prove every party in 0..votes.size {
    prospects[party].bounds(rules, bidding[party], floor, ceiling)
  } by {
    chance_holds(rules, ranges, votes, prospects[party].chance, party)
    ratios.more_are_above(rules, ranges[party].low, votes[party], ceiling, ceiling)
    ratios.more_are_above(rules, bidding[party], ranges[party].high, floor - 1, floor - 1)
  }

  if outlook.cutoff is none {
    prove every count in bidding { bids_above(rules, count, ceiling) == 0 }

    if bidding.find_where(count => count > 0) is some(party) {
      every_bid_counts(rules, bidding, party)
    }
  } else {
    spec chances = prospects.map(prospect => prospect.chance)
    ratios.more_votes_more_above(rules, least_votes(ranges, chances), bidding, floor - 1)
    ratios.more_votes_more_above(rules, bidding, most_votes(ranges, chances), ceiling)
  }
}

// The seats that each party has won or is tied for.
spec fn won_or_tied(outcome: Outcome) -> [Size] {
  require outcome.is_tied.size == outcome.won.size
  require every won in outcome.won { won < 1 << 56 }
  claim result.size == outcome.won.size
  claim every party in 0..result.size {
    result[party] == outcome.won[party] + Int(outcome.is_tied[party])
  }

  range_list(0, outcome.won.size)
    .map(party => Size(outcome.won[party] + Int(outcome.is_tied[party])))
}

proof fn wins_above_ceiling(rules: Rules, votes: [Votes], outcome: Outcome, line: Int, party: Int) {
  require allocation.is_ranked(rules, votes, outcome), 0 <= party < votes.size, line >= 0

  spec bidding = bidding_votes(rules, votes)

  require all_above(rules, bidding, line) <= rules.divisors.size

  claim outcome.won[party] >= bids_above(rules, bidding[party], line)

  if outcome.won[party] < bids_above(rules, bidding[party], line) {
    allocation.holds_at_most_all(rules, votes, outcome)
    ratios.more_are_above(rules, bidding[party], bidding[party], line, line)
    ratios.is_above_line(rules, votes[party], outcome.won[party], line)
    spec reached = won_or_tied(outcome)
    prove every b in 0..votes.size { reached[b] <= bids_above(rules, bidding[b], line) } by {
      if reached[b] > 0 { prove bid_ratio(rules, votes[b], reached[b] - 1) > line }
    }

    ratios.compare_seats_at(rules, bidding, line, reached, party)
  }
}

proof fn loses_below_floor(rules: Rules, votes: [Votes], outcome: Outcome, floor: Int, party: Int) {
  require allocation.is_ranked(rules, votes, outcome), 0 <= party < votes.size, floor > 0

  spec bidding = bidding_votes(rules, votes)

  require bidding[party] == 0 or all_above(rules, bidding, floor - 1) >= rules.divisors.size

  spec reached = outcome.won[party] + Int(outcome.is_tied[party])
  claim reached <= bids_above(rules, bidding[party], floor - 1)

  if reached > bids_above(rules, bidding[party], floor - 1) {
    allocation.holds_at_most_all(rules, votes, outcome)
    ratios.is_above_line(rules, votes[party], reached - 1, floor - 1)
    prove every b in 0..votes.size {
      outcome.won[b] >= bids_above(rules, bidding[b], floor - 1)
    } by {
      if outcome.is_qualified[b] and outcome.won[b] < rules.divisors.size {
        prove bid_ratio(rules, votes[b], outcome.won[b]) < floor
        ratios.is_above_line(rules, votes[b], outcome.won[b], floor - 1)
      }
    }

    ratios.compare_seats_at(rules, bidding, floor - 1, outcome.won, party)
  }
}

// The rest is about the heap in `ratio_after`.

spec fn Bidder.is_next_bid(self, rules: Rules, votes: [Votes], won: [Size]) -> Bool {
  won.size == votes.size
    and @party < votes.size
    and @held == won[@party]
    and @held < rules.divisors.size
    and @ratio.votes == votes[@party]
    and @ratio.votes > 0
    and @ratio.divisor == rules.divisors[@held]
}

spec fn bids_of(bidders: [Bidder], party: Int) -> Int {
  bidders.count(bidder => bidder.party == party)
}

// The heap has the next bid of each party before `end` that has one.
spec fn has_next_bids(
  rules: Rules,
  votes: [Votes],
  won: [Size],
  bidders: [Bidder],
  end: Int,
) -> Bool {
  opaque

  won.size == votes.size
    and (every bidder in bidders { bidder.is_next_bid(rules, votes, won) })
    and every party in 0..votes.size {
      bids_of(bidders, party)
        == Int(party < end and votes[party] > 0 and won[party] < rules.divisors.size)
    }
}

// No bid in the heap is above one that has won.
spec fn won_in_order(rules: Rules, votes: [Votes], won: [Size], bidders: [Bidder]) -> Bool {
  opaque

  won.size == votes.size
    and (every party in 0..votes.size { won[party] <= bids_above(rules, votes[party], 0) })
    and every bidder in bidders {
      every party in 0..votes.size {
        won[party] <= bids_above(rules, votes[party], bidder.ratio.value() - 1)
      }
    }
}

proof fn finds_best_bid(rules: Rules, votes: [Votes], won: [Size], bidders: [Bidder]) {
  require has_next_bids(rules, votes, won, bidders, votes.size),
    won_in_order(rules, votes, won, bidders)
  require is_heap(bidders, is_before)
  claim if bidders.first() is some(best) {
    best.ratio.value() > 0
      and all_above(rules, votes, best.ratio.value())
        <= won.sum()
        < all_above(rules, votes, best.ratio.value() - 1)
  } else {
    all_above(rules, votes, 0) <= won.sum()
  }

  spec line = if bidders.first() is some(best) { best.ratio.value() } else { 0 }

  prove every party in 0..votes.size { won[party] >= bids_above(rules, votes[party], line) } by {
    if won[party] < rules.divisors.size {
      ratios.is_above_line(rules, votes[party], won[party], line)
      if votes[party] > 0 {
        prove any bidder in bidders { bidder.party == party }
      }
    }
  }

  if bidders.first() is some(best) {
    ratios.is_above_line(rules, best.ratio.votes, best.held, line - 1)
  }
}

proof fn awards_best_bid(
  rules: Rules,
  votes: [Votes],
  won: [Size],
  before: [Bidder],
  winner: Bidder,
  rest: [Bidder],
  next: [Bidder],
  after: [Bidder],
) {
  require has_next_bids(rules, votes, won, before, votes.size),
    won_in_order(rules, votes, won, before)
  require is_heap(before, is_before), before.first() == winner
  require is_permutation(rest + [winner], before), is_permutation(after, rest + next)
  require next.size == Int(winner.held + 1 < rules.divisors.size)
  require every bidder in next {
    bidder.party == winner.party
      and bidder.held == winner.held + 1
      and bidder.ratio == Ratio { votes: winner.ratio.votes, divisor: rules.divisors[bidder.held] }
  }

  claim winner.is_next_bid(rules, votes, won)

  spec now = won.with_item_at(winner.party, winner.held + 1)
  claim has_next_bids(rules, votes, now, after, votes.size)
    and won_in_order(rules, votes, now, after)

  spec best = winner.ratio.value()
  prove every party in 0..votes.size {
    bids_of(rest, party) + Int(party == winner.party) == bids_of(before, party)
  }

  prove bids_of(rest, winner.party) == 0
  prove every at in 0..before.size { before[at].ratio.value() <= best }

  prove every bidder in rest {
    bidder.is_next_bid(rules, votes, now) and bidder.ratio.value() <= best
  }

  if next.size > 0 {
    ratios.ratios_fall(rules, winner.ratio.votes, winner.held, winner.held + 1)
  }

  prove every bidder in after {
    bidder.is_next_bid(rules, votes, now) and bidder.ratio.value() <= best
  }

  ratios.is_above_line(rules, winner.ratio.votes, winner.held, best - 1)
  prove every bidder in after {
    every party in 0..votes.size {
      now[party] <= bids_above(rules, votes[party], bidder.ratio.value() - 1)
    }
  } by {
    ratios.more_are_above(rules, votes[party], votes[party], best - 1, bidder.ratio.value() - 1)
  }
}
