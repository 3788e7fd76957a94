// From the seats that a lane awards one by one, to the plain allocation's outcome.
//
// A lane goes from `is_open` to `is_awarded`, by way of `is_level_at` if the tie rules are needed.
// Its seats are then those of the bids above one rank, and so are the settled parties'.
part of lanes

spec fn lane_bids(bidders: [Bidder], lane: Int) -> [LaneBid] {
  require 0 <= lane < width

  in_lane(bidders, lane / row_width, lane % row_width)
}

spec fn LastSeat.ratio(self, lane: Int) -> Int {
  require 0 <= lane < width

  ratio(batches.at(@votes, lane), batches.at(@divisor, lane))
}

spec fn keeps_votes(before: [Bidder], after: [Bidder]) -> Bool {
  after.size == before.size and every index in 0..after.size {
    after[index].votes == before[index].votes and after[index].qualified == before[index].qualified
  }
}

// How many seats the contenders share.
spec fn contested_seats(outlook: Outlook) -> Int {
  outlook.open_seats
    + outlook.contenders.sum(party => outlook.prospects.get(party)?.sure_seats else 0)
}

spec fn bids_over(rules: Rules, bids: [LaneBid], line: Int) -> Int {
  bids.sum(bid => bids_above(rules, bid.votes, line))
}

spec fn has_no_votes(bids: [LaneBid]) -> Bool {
  every bid in bids { bid.votes == 0 and not bid.is_tied }
}

// What an outlook says of a lane's bids before any seat is awarded.
spec fn is_open(rules: Rules, outlook: Outlook, bids: [LaneBid]) -> Bool {
  opaque

  0 < outlook.floor() <= outlook.ceiling()
    and bids.size == outlook.contenders.size
    and seats_won(bids) + outlook.open_seats == contested_seats(outlook)
    and (every bid in bids {
      not bid.is_tied and bid.won <= bids_above(rules, bid.votes, outlook.ceiling())
    })
    and bids_over(rules, bids, outlook.ceiling()) <= contested_seats(outlook)
    and (bids_over(rules, bids, outlook.floor() - 1) >= contested_seats(outlook)
      or has_no_votes(bids))
}

// The seats went to all the bids above the line, and to some that are on it.
spec fn is_level_at(rules: Rules, outlook: Outlook, bids: [LaneBid], line: Int) -> Bool {
  opaque

  0 < outlook.floor() <= line <= outlook.ceiling()
    and bids.size == outlook.contenders.size
    and seats_won(bids) == contested_seats(outlook)
    and every bid in bids {
      not bid.is_tied
        and bids_above(rules, bid.votes, line) <= bid.won <= bids_above(rules, bid.votes, line - 1)
    }
}

// The bids above this rank win. If it's a tie, those that have this rank are in it.
spec data Cut { rank: Int, is_tie: Bool }

// A rank above that of every bid with this ratio, and below that of any with a higher one.
spec fn rank_above(line: Int) -> Int { line * (1 << 66) + (1 << 65) }

spec fn LaneBid.is_cut(self, rules: Rules, party: Int, cut: Cut) -> Bool {
  if @votes == 0 { return @won == 0 and not @is_tied }
  has_next = @won < rules.divisors.size
  (@won == 0 or rank(rules, party, @votes, @won - 1) > cut.rank)
    and (not has_next or rank(rules, party, @votes, @won) <= cut.rank)
    and @is_tied == (cut.is_tie and has_next and rank(rules, party, @votes, @won) == cut.rank)
}

spec fn is_cut(rules: Rules, outlook: Outlook, bids: [LaneBid], cut: Cut) -> Bool {
  opaque

  left = contested_seats(outlook) - seats_won(bids)
  rank_above(outlook.floor() - 1) <= cut.rank <= rank_above(outlook.ceiling())
    and bids.size == outlook.contenders.size
    and (every index in 0..bids.size { bids[index].is_cut(rules, outlook.contenders[index], cut) })
    and if cut.is_tie { 0 < left < bids.count(bid => bid.is_tied) } else { left == 0 }
}

spec fn is_awarded(rules: Rules, outlook: Outlook, bids: [LaneBid]) -> Bool {
  opaque

  has_no_votes(bids) or any cut: Cut { is_cut(rules, outlook, bids, cut) }
}

spec fn is_decided(
  rules: Rules,
  outlook: Outlook,
  bids: [LaneBid],
  line: Int,
  is_level: Bool,
) -> Bool {
  if is_level { is_level_at(rules, outlook, bids, line) } else { is_awarded(rules, outlook, bids) }
}

proof fn cut_awards(rules: Rules, outlook: Outlook, bids: [LaneBid], cut: Cut) {
  require is_cut(rules, outlook, bids, cut)
  claim is_awarded(rules, outlook, bids)
}

// A party that holds just the seats that it bid for above a line is cut at that line.
proof fn is_cut_at_line(rules: Rules, party: Int, bid: LaneBid, line: Int) {
  require line >= 0, bid.won == bids_above(rules, bid.votes, line)
  claim if bid.votes == 0 { bid.won == 0 }
  claim bid.won == 0 or bid_ratio(rules, bid.votes, bid.won - 1) > line
  claim bid.won == rules.divisors.size or bid_ratio(rules, bid.votes, bid.won) <= line
  claim bid.is_tied or bid.is_cut(rules, party, Cut { rank: rank_above(line), is_tie: false })
}

proof fn compare_won(rules: Rules, bids: [LaneBid], line: Int) {
  claim if every bid in bids { bid.won <= bids_above(rules, bid.votes, line) } {
    seats_won(bids) + Int(any bid in bids { bid.won < bids_above(rules, bid.votes, line) })
      <= bids_over(rules, bids, line)
  }

  claim if every bid in bids { bid.won >= bids_above(rules, bid.votes, line) } {
    seats_won(bids) - Int(any bid in bids { bid.won > bids_above(rules, bid.votes, line) })
      >= bids_over(rules, bids, line)
  }

  if bids.find_where(bid => bid.won != bids_above(rules, bid.votes, line)) is some(at) {
    spec rest = bids.without(at)
    compare_won(rules, rest, line)
  }
}

proof fn filling_decides(
  rules: Rules,
  outlook: Outlook,
  start: [LaneBid],
  now: [LaneBid],
  last: Int,
  is_level: Bool,
) {
  require is_open(rules, outlook, start),
    is_filled(rules, start, now, outlook.open_seats, last, is_level)
  claim is_decided(rules, outlook, now, last, is_level)

  spec floor = outlook.floor()
  spec ceiling = outlook.ceiling()
  if has_no_votes(start) {
    prove every bid in now { last <= 0 or bids_above(rules, bid.votes, last - 1) == 0 }

    return
  }

  prove bids_over(rules, now, floor - 1) == bids_over(rules, start, floor - 1)
  prove bids_over(rules, now, ceiling) == bids_over(rules, start, ceiling)

  // Enough bids reach the floor that no seat goes to one below it.
  prove last >= floor by {
    if last < floor { compare_won(rules, now, floor - 1) }
  }

  // No seat is held by a bid that's at or below this line.
  spec line = min(last - 1, ceiling)
  prove every index in 0..now.size { now[index].won <= bids_above(rules, now[index].votes, line) }

  compare_won(rules, now, line)
  if not is_level {
    spec cut = Cut { rank: rank_above(line), is_tie: false }
    prove every index in 0..now.size {
      now[index].is_cut(rules, outlook.contenders[index], cut)
    } by {
      is_cut_at_line(rules, outlook.contenders[index], now[index], line)
    }
  }
}

// The tie rules.

spec fn keeps_other_lanes(before: [Bidder], after: [Bidder], lane: Int) -> Bool {
  keeps_votes(before, after) and every index in 0..after.size {
    every other in 0..width {
      other == lane
        or (batches.at(after[index].won, other) == batches.at(before[index].won, other)
          and has_bit(after[index].tied, other) == has_bit(before[index].tied, other))
    }
  }
}

// Keys are in the opposite order to their priorities.
spec fn key_priority(key: (Int, Int)) -> Int { -(key.0 * (1 << 32) + key.1) }

spec fn is_key(key: (Int, Int), priority: Int) -> Bool {
  -(1 << 32) < key.0 < 1 << 32 and -(1 << 32) < key.1 <= 0 and key_priority(key) == priority
}

spec fn LaneBid.is_on(self, rules: Rules, line: Int) -> Bool {
  bids_above(rules, @votes, line - 1) > bids_above(rules, @votes, line)
}

// `level` lists each contender before `end` that has a bid on the line, once and with its key.
spec fn lists_level(
  rules: Rules,
  outlook: Outlook,
  bids: [LaneBid],
  line: Int,
  level: [Level],
  end: Int,
) -> Bool {
  bids.size == outlook.contenders.size
    and (every entry in level {
      entry.1 < bids.size
        and is_key(entry.0, priority(rules, outlook.contenders[entry.1], bids[entry.1].votes))
    })
    and every index in 0..bids.size {
      level.count(entry => entry.1 == index) == Int(index < end and bids[index].is_on(rules, line))
    }
}

spec fn takes_back(
  rules: Rules,
  outlook: Outlook,
  start: [LaneBid],
  now: [LaneBid],
  line: Int,
  level: [Level],
  seats: Int,
  end: Int,
) -> Bool {
  now.size == start.size
    and seats_won(now) + seats == seats_won(start)
    and lists_level(rules, outlook, start, line, level, end)
    and every index in 0..now.size {
      now[index].votes == start[index].votes
        and now[index].is_tied == start[index].is_tied
        and now[index].won
          == if index < end {
            bids_above(rules, start[index].votes, line)
          } else {
            start[index].won
          }
    }
}

// A party has at most one bid on a line.
proof fn has_one_on_line(rules: Rules, votes: Int, line: Int) {
  require votes >= 0, line > 0

  spec above = bids_above(rules, votes, line)
  claim bids_above(rules, votes, line - 1)
    == above + Int(above < rules.divisors.size and bid_ratio(rules, votes, above) == line)
  claim above == 0 or bid_ratio(rules, votes, above - 1) > line
  claim above + 1 >= rules.divisors.size or bid_ratio(rules, votes, above + 1) < line

  ratios.more_are_above(rules, votes, votes, line, line - 1)
  if above > 0 { ratios.is_above_line(rules, votes, above - 1, line) }
  if above < rules.divisors.size {
    ratios.is_above_line(rules, votes, above, line)
    ratios.is_above_line(rules, votes, above, line - 1)
  }

  if above + 1 < rules.divisors.size {
    ratios.ratios_rise(rules, 0, votes, above + 1)
    if votes > 0 { ratios.ratios_fall(rules, votes, above, above + 1) }
    ratios.is_above_line(rules, votes, above + 1, line - 1)
  }
}

proof fn takes_back_one(
  rules: Rules,
  outlook: Outlook,
  start: [LaneBid],
  before: [LaneBid],
  line: Int,
  listed: [Level],
  level: [Level],
  seats: Int,
  index: Int,
  has_won: Bool,
) {
  require is_level_at(rules, outlook, start, line), 0 <= index < before.size
  require takes_back(rules, outlook, start, before, line, listed, seats, index)

  spec bid = before[index]

  require has_won == (bid.won > 0 and bid_ratio(rules, bid.votes, bid.won - 1) == line)
  require if has_won
      or (bid.won != rules.divisors.size and bid_ratio(rules, bid.votes, bid.won) == line) {
    level.last() is some(entry)
      and level == listed + [entry]
      and entry.1 == index
      and is_key(entry.0, priority(rules, outlook.contenders[index], bid.votes))
  } else {
    level == listed
  }

  spec after = before.with_item_at(index, LaneBid { ..bid, won: bid.won - Int(has_won) })
  claim takes_back(rules, outlook, start, after, line, level, seats + Int(has_won), index + 1)

  has_one_on_line(rules, bid.votes, line)
}

spec fn gives_back(
  before: [LaneBid],
  after: [LaneBid],
  level: [Level],
  first_loser: (Int, Int),
  is_tie: Bool,
) -> Bool {
  after.size == before.size and every index in 0..after.size {
    after[index].votes == before[index].votes
      and after[index].won
        == before[index].won + level.count(entry => entry.1 == index and entry.0 < first_loser)
      and after[index].is_tied
        == (before[index].is_tied
          or (is_tie and level.count(entry => entry.1 == index and entry.0 == first_loser) > 0))
  }
}

// Counting the entries is adding up each contender's.
proof fn counts_by_contender(level: [Level], counts: [Int]) {
  require every entry in level { entry.1 < counts.size }
  require every index in 0..counts.size { counts[index] == level.count(entry => entry.1 == index) }
  claim counts.sum() == level.size
  decreases level.size

  if level.last() is some(last) {
    spec rest = level[..level.size - 1]
    counts_by_contender(rest, counts.with_item_at(last.1, counts[last.1] - 1))
  }
}

proof fn counts_given_back(
  taken: [LaneBid],
  now: [LaneBid],
  level: [Level],
  key: (Int, Int),
  is_tie: Bool,
) {
  require gives_back(taken, now, level, key, is_tie), every entry in level { entry.1 < now.size }
  require every bid in taken { not bid.is_tied }
  require every index in 0..now.size {
    level.count(entry => entry.1 == index and entry.0 == key) <= 1
  }

  claim seats_won(now) == seats_won(taken) + level.count(entry => entry.0 < key)
  claim if is_tie {
    now.count(bid => bid.is_tied) == level.count(entry => entry.0 == key)
  }

  spec gains = range_list(0, now.size).map(index => now[index].won - taken[index].won)
  counts_by_contender(level.filter(entry => entry.0 < key), gains)
  prove gains.sum() == seats_won(now) - seats_won(taken)
  if is_tie {
    counts_by_contender(level.filter(entry => entry.0 == key), now.map(bid => Int(bid.is_tied)))
  }
}

// In a sorted list, the keys below one item's come before it, and those above it come after.
proof fn counts_around(level: [Level], seats: Int) {
  require 0 < seats < level.size
  require every j in 0..level.size {
    every i in 0..j { level[i].0 <= level[j].0 }
  }

  spec key = level[seats].0
  spec below = level.count(entry => entry.0 < key)
  claim if level[seats - 1].0 == key {
    below < seats < below + level.count(entry => entry.0 == key)
  } else {
    below == seats
  }
}

proof fn tie_rules_award(
  rules: Rules,
  outlook: Outlook,
  start: [LaneBid],
  taken: [LaneBid],
  now: [LaneBid],
  line: Int,
  unsorted: [Level],
  level: [Level],
  seats: Int,
) {
  require is_level_at(rules, outlook, start, line), 0 < seats < level.size
  require takes_back(rules, outlook, start, taken, line, unsorted, seats, start.size)
  require is_permutation(level, unsorted)
  require every j in 0..level.size {
    every i in 0..j { level[i].0 <= level[j].0 }
  }

  spec key = level[seats].0
  spec is_tie = level[seats - 1].0 == key

  require gives_back(taken, now, level, key, is_tie)

  claim is_awarded(rules, outlook, now)

  unfold is_level_at(rules, outlook, start, line)
  spec cut = Cut { rank: line * (1 << 66) + key_priority(key), is_tie }
  prove lists_level(rules, outlook, start, line, level, start.size)
  prove is_key(key, key_priority(key))
  prove every index in 0..now.size {
    now[index].is_cut(rules, outlook.contenders[index], cut)
      and level.count(entry => entry.1 == index and entry.0 == key) <= 1
  } by {
    spec own = priority(rules, outlook.contenders[index], start[index].votes)
    spec is_on = start[index].is_on(rules, line)
    spec entries = level.count(entry => entry.1 == index)
    prove level.count(entry => entry.1 == index and entry.0 < key)
      == if own > key_priority(key) { entries } else { 0 }
    prove level.count(entry => entry.1 == index and entry.0 == key)
      == if own == key_priority(key) { entries } else { 0 }
    prove now[index].won == taken[index].won + Int(is_on and own > key_priority(key))
    prove now[index].is_tied == (is_tie and is_on and own == key_priority(key))
    has_one_on_line(rules, start[index].votes, line)
    is_cut_at_line(rules, outlook.contenders[index], taken[index], line)
  }

  counts_around(level, seats)
  counts_given_back(taken, now, level, key, is_tie)
  unfold is_cut(rules, outlook, now, cut)
  cut_awards(rules, outlook, now, cut)
}

// The start and the end, where the contenders are tied to the parties.

spec fn adds_up(all_votes: VotesBatch, totals: [Batch]) -> Bool {
  every row in 0..rows {
    every k in 0..row_width { all_votes[row][k] == totals.sum(total => total[row][k]) }
  }
}

spec fn Bidder.is_opened(
  self,
  rules: Rules,
  outlook: Outlook,
  totals: [Batch],
  party: Int,
) -> Bool {
  require 0 <= party < totals.size, party < outlook.prospects.size, party < rules.parties.size

  prospect = outlook.prospects[party]
  @tied == 0 and prospect.sure_seats < rules.divisors.size and every row in 0..rows {
    every k in 0..row_width {
      @won[row][k] == prospect.sure_seats
        and @divisor[row][k] == rules.divisors[prospect.sure_seats]
        and has_bit(@qualified, row * row_width + k)
          == (prospect.chance is :yes or @votes[row][k] > 0)
        and @votes[row][k]
          == if prospect.chance is :yes
              or totals[party][row][k] * 1_000_000
                >= totals.sum(total => total[row][k]) * rules.parties[party].threshold {
                  totals[party][row][k]
                } else {
                  0
                }
    }
  }
}

spec fn standing_bids(outlook: Outlook, standings: [Standing], bidding: [Votes]) -> [LaneBid] {
  require standings.size == outlook.contenders.size

  range_list(0, standings.size).map(index => LaneBid {
    votes: bidding.get(outlook.contenders[index]) else 0,
    won: standings[index].won,
    is_tied: standings[index].is_tied,
  })
}

// These are the contenders' standings in a trial that has these votes.
pub spec fn stands_for(
  rules: Rules,
  outlook: Outlook,
  standings: [Standing],
  votes: [Votes],
) -> Bool {
  opaque

  if not outlook.is_for(rules)
      or not outlook.covers(votes)
      or standings.size != outlook.contenders.size {
    return false
  }

  bids = standing_bids(outlook, standings, bidding_votes(rules, votes))
  is_awarded(rules, outlook, bids) and every index in 0..bids.size {
    standings[index].is_qualified == (bids[index].votes > 0)
      and (bids[index].votes > 0 or bids[index].won == 0)
  }
}

// A sum over all the parties is one over the contenders, if it has nothing for the others.
proof fn sums_contenders(contenders: [Size], values: [Int]) {
  require every j in 0..contenders.size {
    contenders[j] < values.size and every i in 0..j { contenders[i] < contenders[j] }
  }

  require every party in 0..values.size { values[party] == 0 or contenders.has(party) }
  claim values.sum() == contenders.sum(party => values[party])
  decreases contenders.size

  if contenders.last() is some(last) {
    spec rest = contenders[..contenders.size - 1]
    spec cleared = values.with_item_at(last, 0)
    sums_contenders(rest, cleared)
  }
}

// The settled parties hold their sure seats, so any others are the contenders'.
proof fn counts_contested(rules: Rules, outlook: Outlook, seats: [Int]) {
  require outlook.is_whole(rules), seats.size == outlook.prospects.size
  require every party in 0..seats.size {
    if outlook.prospects[party].is_settled { seats[party] == outlook.prospects[party].sure_seats }
  }

  claim seats.sum() - rules.divisors.size
    == outlook.contenders.sum(party => seats[party]) - contested_seats(outlook)

  spec extra =
    range_list(0, seats.size).map(party => seats[party] - outlook.prospects[party].sure_seats)
  sums_contenders(outlook.contenders, extra)
  prove extra.sum() == seats.sum() - outlook.prospects.sum(prospect => prospect.sure_seats)
}

proof fn counts_bids_over(
  rules: Rules,
  outlook: Outlook,
  bidding: [Votes],
  bids: [LaneBid],
  line: Int,
) {
  require outlook.is_whole(rules),
    outlook.bounds(rules, bidding),
    outlook.floor() - 1 <= line <= outlook.ceiling()
  require bids.size == outlook.contenders.size
  require every index in 0..bids.size { bids[index].votes == bidding[outlook.contenders[index]] }
  claim ratios.all_above(rules, bidding, line) - rules.divisors.size
    == bids_over(rules, bids, line) - contested_seats(outlook)

  spec above = bidding.map(votes => bids_above(rules, votes, line))

  counts_contested(rules, outlook, above)
}

proof fn lane_opens(
  rules: Rules,
  outlook: Outlook,
  totals: [Batch],
  opened: [Bidder],
  lane: Int,
  votes: [Votes],
) {
  require 0 <= lane < width, outlook.is_for(rules), has_trial(outlook, totals, lane, votes)
  require opened.size == outlook.contenders.size
  require every index in 0..opened.size {
    opened[index].is_opened(rules, outlook, totals, outlook.contenders[index])
  }

  spec bids = lane_bids(opened, lane)
  spec bidding = bidding_votes(rules, votes)
  claim is_open(rules, outlook, bids)
  claim every index in 0..bids.size {
    bids[index].votes == bidding[outlook.contenders[index]]
      and has_bit(opened[index].qualified, lane) == (bids[index].votes > 0)
  }

  spec row = lane / row_width
  spec k = lane % row_width
  is_bounded(outlook, rules, votes)
  prove if every party in 0..votes.size { outlook.needs_total(party) } {
    totals.sum(total => total[row][k]) == votes.sum()
  }

  prove every index in 0..bids.size {
    bids[index].votes == bidding[outlook.contenders[index]]
      and has_bit(opened[index].qualified, row * row_width + k) == (bids[index].votes > 0)
      and bids[index].won == outlook.prospects[outlook.contenders[index]].sure_seats
      and not bids[index].is_tied
  }

  counts_bids_over(rules, outlook, bidding, bids, outlook.floor() - 1)
}

proof fn lane_stands(
  rules: Rules,
  outlook: Outlook,
  totals: [Batch],
  opened: [Bidder],
  now: [Bidder],
  lane: Int,
  votes: [Votes],
) {
  require 0 <= lane < width, outlook.is_for(rules), has_trial(outlook, totals, lane, votes)
  require opened.size == outlook.contenders.size, keeps_votes(opened, now)
  require every index in 0..opened.size {
    opened[index].is_opened(rules, outlook, totals, outlook.contenders[index])
  }

  require now.size == 0
    or not is_open(rules, outlook, lane_bids(opened, lane))
    or is_awarded(rules, outlook, lane_bids(now, lane))

  spec standings = now.map(bidder => bidder.standing(lane))
  claim stands_for(rules, outlook, standings, votes)

  lane_opens(rules, outlook, totals, opened, lane, votes)
  spec bids = standing_bids(outlook, standings, bidding_votes(rules, votes))
  spec awarded = lane_bids(now, lane)
  if not has_no_votes(awarded) {
    prove every cut: Cut {
      if is_cut(rules, outlook, awarded, cut) {
        every bid in awarded { bid.votes > 0 or bid.won == 0 }
      }
    }

    prove bids == awarded
  }
}

// The outcome has the first `end` contenders' standings, and the settled parties' seats.
spec fn has_standings(outlook: Outlook, standings: [Standing], outcome: Outcome, end: Int) -> Bool {
  outcome.won.size == outlook.prospects.size
    and outcome.is_qualified.size == outcome.won.size
    and outcome.is_tied.size == outcome.won.size
    and end <= standings.size
    and end <= outlook.contenders.size
    and (every party, prospect in outlook.prospects {
      if prospect.is_settled {
        outcome.won[party] == prospect.sure_seats
          and outcome.is_qualified[party] == (prospect.chance is :yes)
          and not outcome.is_tied[party]
      }
    })
    and every index in 0..end {
      outcome.won.get(outlook.contenders[index]) == Int(standings[index].won)
        and outcome.is_qualified.get(outlook.contenders[index]) == standings[index].is_qualified
        and outcome.is_tied.get(outlook.contenders[index]) == standings[index].is_tied
    }
}

spec fn tied_seats_left(rules: Rules, won: [Size], is_tied: [Bool]) -> Size {
  if is_tied.has(true) { max(rules.divisors.size - won.sum(), 0) } else { 0 }
}

spec fn standing_of(outlook: Outlook, standings: [Standing], party: Int) -> Standing? {
  standings.get(try outlook.contenders.find(party))
}

// The outcome that some standings mean, whatever trial they came from.
pub spec fn meant_outcome(rules: Rules, outlook: Outlook, standings: [Standing]) -> Outcome {
  opaque

  claim if outlook.is_whole(rules) and standings.size >= outlook.contenders.size {
    has_standings(outlook, standings, result, outlook.contenders.size)
  }

  claim result.tied_seats == tied_seats_left(rules, result.won, result.is_tied)

  parties = range_list(0, outlook.prospects.size)
  won = parties.map(party => if standing_of(outlook, standings, party) is some(standing) {
    Size(standing.won)
  } else {
    outlook.prospects[party].sure_seats
  })

  is_tied = parties.map(party => standing_of(outlook, standings, party)?.is_tied else false)
  is_qualified = parties.map(
    party => standing_of(outlook, standings, party)?.is_qualified
      else (outlook.prospects[party].chance is :yes)
  )
  Outcome { is_qualified, won, is_tied, tied_seats: tied_seats_left(rules, won, is_tied) }
}

proof fn means_one_outcome(
  rules: Rules,
  outlook: Outlook,
  standings: [Standing],
  outcome: Outcome,
) {
  require outlook.is_whole(rules),
    has_standings(outlook, standings, outcome, outlook.contenders.size)
  require outcome.tied_seats == tied_seats_left(rules, outcome.won, outcome.is_tied)
  claim outcome == meant_outcome(rules, outlook, standings)

  spec meant = meant_outcome(rules, outlook, standings)
  prove every party in 0..outcome.won.size {
    outcome.won[party] == meant.won[party]
      and outcome.is_tied[party] == meant.is_tied[party]
      and outcome.is_qualified[party] == meant.is_qualified[party]
  }
}

pub proof fn standings_mean_allocation(
  rules: Rules,
  outlook: Outlook,
  standings: [Standing],
  votes: [Votes],
) {
  require stands_for(rules, outlook, standings, votes)
  claim is_allocation(rules, votes, meant_outcome(rules, outlook, standings))

  standings_allocate(rules, outlook, standings, votes, meant_outcome(rules, outlook, standings))
}

spec fn party_bid(bidding: [Votes], outcome: Outcome, party: Int) -> LaneBid {
  LaneBid {
    votes: bidding.get(party) else 0,
    won: outcome.won.get(party) else 0,
    is_tied: outcome.is_tied.get(party) else false,
  }
}

// An outcome that fills the seats with the bids above one rank is the allocation.
proof fn cut_allocates(rules: Rules, votes: [Votes], outcome: Outcome, cut: Cut) {
  require allocation.fills_seats(rules, votes, outcome)
  require every party in 0..votes.size {
    party_bid(bidding_votes(rules, votes), outcome, party).is_cut(rules, party, cut)
  }

  require if outcome.tied_seats > 0 {
    outcome.is_tied.count(tied => tied) > outcome.tied_seats
  } else {
    not outcome.is_tied.has(true)
  }

  claim is_allocation(rules, votes, outcome)

  allocation.ranked_is_allocation(rules, votes, outcome)
}

// The outcome is the one that `outcome_of` makes, and has the right parties taking part.
spec fn is_merged(
  rules: Rules,
  outlook: Outlook,
  standings: [Standing],
  votes: [Votes],
  outcome: Outcome,
) -> Bool {
  outlook.is_whole(rules)
    and votes.size == rules.parties.size
    and outlook.bounds(rules, bidding_votes(rules, votes))
    and standings.size == outlook.contenders.size
    and has_standings(outlook, standings, outcome, standings.size)
    and outcome.tied_seats == tied_seats_left(rules, outcome.won, outcome.is_tied)
    and every party in 0..votes.size {
      outcome.is_qualified[party] == takes_part(rules, votes, party)
    }
}

proof fn merges_cut(
  rules: Rules,
  outlook: Outlook,
  standings: [Standing],
  votes: [Votes],
  outcome: Outcome,
  cut: Cut,
) {
  require is_merged(rules, outlook, standings, votes, outcome)

  spec bidding = bidding_votes(rules, votes)
  spec bids = standing_bids(outlook, standings, bidding)

  require is_cut(rules, outlook, bids, cut)

  claim is_allocation(rules, votes, outcome)

  prove every party in 0..votes.size {
    party_bid(bidding, outcome, party).is_cut(rules, party, cut)
  } by {
    spec bid = party_bid(bidding, outcome, party)
    if outlook.contenders.find(party) is some(index) {
      prove bid == bids[index]
    } else {
      ratios.more_are_above(rules, bid.votes, bid.votes, outlook.ceiling(), outlook.floor() - 1)
    }
  }

  spec won = outcome.won.map(seats => Int(seats))
  counts_contested(rules, outlook, won)
  prove outlook.contenders.sum(party => won[party]) == seats_won(bids)
  spec ties = outcome.is_tied.map(tied => Int(tied))
  sums_contenders(outlook.contenders, ties)
  prove outlook.contenders.sum(party => ties[party]) == bids.count(bid => bid.is_tied)
  prove every party in 0..votes.size {
    if not outcome.is_qualified[party] { outcome.won[party] == 0 and not outcome.is_tied[party] }
  }

  cut_allocates(rules, votes, outcome, cut)
}

// If no contender qualifies, then no party does.
proof fn merges_nothing(
  rules: Rules,
  outlook: Outlook,
  standings: [Standing],
  votes: [Votes],
  outcome: Outcome,
) {
  require is_merged(rules, outlook, standings, votes, outcome)

  spec bidding = bidding_votes(rules, votes)
  spec bids = standing_bids(outlook, standings, bidding)

  require has_no_votes(bids),
    every standing in standings { standing.won == 0 and not standing.is_tied }

  claim is_allocation(rules, votes, outcome)

  counts_bids_over(rules, outlook, bidding, bids, outlook.floor() - 1)
  ratios.more_are_above(rules, 0, 0, outlook.floor() - 1, 0)
  ratios.more_are_above(rules, 0, 0, outlook.ceiling(), 0)
  prove bids_over(rules, bids, outlook.floor() - 1) == 0 and contested_seats(outlook) > 0
  prove every party in 0..votes.size {
    not outcome.is_qualified[party] and outcome.won[party] == 0 and not outcome.is_tied[party]
  }

  allocation.ranked_is_allocation(rules, votes, outcome)
}

proof fn standings_allocate(
  rules: Rules,
  outlook: Outlook,
  standings: [Standing],
  votes: [Votes],
  outcome: Outcome,
) {
  require stands_for(rules, outlook, standings, votes),
    has_standings(outlook, standings, outcome, outlook.contenders.size)
  require outcome.tied_seats == tied_seats_left(rules, outcome.won, outcome.is_tied)
  claim votes.size == rules.parties.size and is_allocation(rules, votes, outcome)

  unfold stands_for(rules, outlook, standings, votes)
  is_bounded(outlook, rules, votes)
  spec bids = standing_bids(outlook, standings, bidding_votes(rules, votes))
  prove every party in 0..votes.size {
    outcome.is_qualified[party] == takes_part(rules, votes, party)
  } by {
    if outlook.contenders.find(party) is some(index) {
      prove standings[index].is_qualified == (bids[index].votes > 0)
    }
  }

  if has_no_votes(bids) { merges_nothing(rules, outlook, standings, votes, outcome) }

  prove every cut: Cut {
    if is_cut(rules, outlook, bids, cut) { is_allocation(rules, votes, outcome) }
  } by {
    merges_cut(rules, outlook, standings, votes, outcome, cut)
  }
}
