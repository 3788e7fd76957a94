// Why a contest turns just when the wrong precincts' swings add up to enough.
//
// A party's *reach* is the sum of its limits in those precincts. Its total moves by that at most,
// and by exactly that if they lean.
part of swings

spec fn are_limits(entries: [Kind], limits: [Int]) -> Bool {
  limits.size == entries.size and every precinct, kind in entries {
    limits[precinct] == largest_error(kind.count(), kind.rate())
  }
}

spec fn limit_at(by_party: [List<Int>], party: Int, precinct: Int) -> Int {
  if by_party.get(party) is some(limits) { limits.get(precinct) else 0 } else { 0 }
}

spec fn limit_of_all(by_party: [List<Int>], precinct: Int) -> Int {
  by_party.sum(limits => limits.get(precinct) else 0)
}

spec fn divisor_of(election: Election, seat: Seat) -> Int {
  election.rules.divisors.get(seat.held) else 0
}

spec fn votes_for(election: Election, party: Int) -> Int { election.totals.get(party) else 0 }

spec fn share_of(election: Election, party: Int) -> Int {
  election.rules.parties.get(party)?.threshold else 0
}

spec fn Limits.swing_in(self, contest: Contest, precinct: Int) -> Int {
  match contest {
    :ratio(last, next) => divisor_of(@election, next) * limit_at(@by_party, last.party, precinct)
      + divisor_of(@election, last) * limit_at(@by_party, next.party, precinct)
    :threshold(party) => {
      (own, share) = (limit_at(@by_party, party, precinct), share_of(@election, party))
      (million - share) * own + share * ((@of_all.get(precinct) else 0) - own)
    }
  }
}

// What `swings` and `swing_to_turn` return, in a form that any proof can use.
pub spec fn Limits.exact_swings(self, contest: Contest) -> [Int] {
  opaque

  claim result.size == @election.counts.names.size
  claim every precinct in 0..result.size { result[precinct] == @swing_in(contest, precinct) }

  range_list(0, @election.counts.names.size).map(precinct => @swing_in(contest, precinct))
}

pub spec fn exact_swing_to_turn(election: Election, contest: Contest) -> Int {
  opaque

  (totals, outcome) = (election.totals, election.outcome)
  match contest {
    :ratio(last, next) => {
      lead = votes_for(election, last.party) * divisor_of(election, next)
        - votes_for(election, next.party) * divisor_of(election, last)
      were_tied = is_marked(outcome.is_tied, last.party) and is_marked(outcome.is_tied, next.party)
      lead + Int(were_tied or is_favored(election, last, next))
    }
    :threshold(party) => {
      (votes, share) = (votes_for(election, party), share_of(election, party))
      spare = votes * million - totals.sum() * share
      if is_marked(outcome.is_qualified, party) {
        min(spare + 1, votes * (million - share))
      } else {
        -spare
      }
    }
  }
}

// The tie rules put the seat ahead of the other, if their ratios are equal and not 0.
spec fn is_favored(election: Election, seat: Seat, other: Seat) -> Bool {
  rules = election.rules
  (ours, theirs) = (divisor_of(election, seat), divisor_of(election, other))
  if rules.tie_rule == :more_votes and ours != theirs { return ours > theirs }
  if rules.tie_rule == :fewer_seats and seat.held != other.held { return seat.held < other.held }
  (rules.parties.get(seat.party)?.tie_rank else 0)
    > (rules.parties.get(other.party)?.tie_rank else 0)
}

spec fn way_of(election: Election, contest: Contest, party: Int) -> Int {
  match contest {
    :ratio(last, next) => Int(party == next.party) - Int(party == last.party)
    :threshold(own) => if (party == own) == is_marked(election.outcome.is_qualified, own) {
      -1
    } else {
      1
    }
  }
}

spec fn leans_by(entries: [Kind], limits: [Int], way: Int, marks: [Bool], votes: [Votes]) -> Bool {
  votes.size == entries.size and limits.size == entries.size and every precinct, kind in entries {
    votes[precinct]
      == kind.count() + if is_marked(marks, precinct) { way * limits[precinct] } else { 0 }
  }
}

pub spec fn Limits.is_leaning(self, contest: Contest, marks: [Bool], votes: [List<Votes>]) -> Bool {
  votes.size == @by_party.size and every party, column in @election.counts.columns {
    leans_by(
      column.entries(),
      @by_party[party],
      way_of(@election, contest, party),
      marks,
      votes[party],
    )
  }
}

// Such counts always exist.
pub spec fn Limits.exact_leaning(self, contest: Contest, marks: [Bool]) -> [List<Votes>] {
  opaque

  claim @is_leaning(contest, marks, result)

  range_list(0, @by_party.size).map(party => {
    leaning_column(
      @election.counts.columns[party].entries(),
      @by_party[party],
      way_of(@election, contest, party),
      marks,
    )
  })
}

spec fn leaning_column(entries: [Kind], limits: [Int], way: Int, marks: [Bool]) -> List<Votes> {
  opaque

  require are_limits(entries, limits), -1 <= way <= 1
  claim leans_by(entries, limits, way, marks, result)

  range_list(0, entries.size).map(precinct => {
    Votes(
      entries[precinct].count()
        + if is_marked(marks, precinct) { way * limits[precinct] } else { 0 }
    )
  })
}

proof fn total_fits(counts: Counts, votes: [List<Votes>], party: Int) {
  require is_within_limits(counts, votes), 0 <= party < votes.size
  claim 0 <= votes[party].sum() <= 2 * max_reported_votes

  spec entries = counts.columns[party].entries()
  prove votes[party].sum() <= 2 * entries.sum(kind => kind.count())
}

spec fn Limits.reaches(self, marks: [Bool]) -> [Int] {
  opaque

  claim result.size == @by_party.size
  claim every party in 0..result.size { result[party] == sum_in(@by_party[party], marks) }

  @by_party.map(limits => sum_in(limits, marks))
}

spec fn swing_of(election: Election, contest: Contest, reaches: [Int]) -> Int {
  match contest {
    :ratio(last, next) => divisor_of(election, next) * reaches[last.party]
      + divisor_of(election, last) * reaches[next.party]
    :threshold(party) => (million - share_of(election, party)) * reaches[party]
      + share_of(election, party) * (reaches.sum() - reaches[party])
  }
}

proof fn limits_add_up(by_party: [List<Int>], of_all: [Int], marks: [Bool]) {
  require every limits in by_party { limits.size == of_all.size }
  require every precinct, sum in of_all { sum == limit_of_all(by_party, precinct) }
  claim sum_in(of_all, marks) == by_party.sum(limits => sum_in(limits, marks))
  decreases by_party.size

  if by_party.last() is some(last) {
    spec earlier = by_party[..by_party.size - 1]
    spec rest = range_list(0, of_all.size).map(precinct => limit_of_all(earlier, precinct))
    limits_add_up(earlier, rest, marks)
    ranking.sums_combine(of_all, 1, rest, 1, last, marks)
  }
}

proof fn swings_add_up(limits: Limits, contest: Contest, marks: [Bool]) {
  spec election = limits.election

  require is_contest(election, contest)

  claim sum_in(limits.exact_swings(contest), marks)
    == swing_of(election, contest, limits.reaches(marks))

  spec swings = limits.exact_swings(contest)
  match contest {
    :ratio(last, next) => ranking.sums_combine(
      swings,
      divisor_of(election, next),
      limits.by_party[last.party],
      divisor_of(election, last),
      limits.by_party[next.party],
      marks,
    )
    :threshold(party) => {
      spec share = share_of(election, party)
      ranking.sums_combine(
        swings,
        million - 2 * share,
        limits.by_party[party],
        share,
        limits.of_all,
        marks,
      )
      limits_add_up(limits.by_party, limits.of_all, marks)
    }
  }
}

// What the reported result says about a contest's seats.
pub proof fn seats_exist(election: Election, last: Seat, next: Seat) {
  spec (rules, totals, outcome) = (election.rules, election.totals, election.outcome)

  require is_contest(election, :ratio(last, next))

  claim rules.parties.size == totals.size and totals[last.party] > 0
  claim last.held < rules.divisors.size and next.held < rules.divisors.size
  claim if outcome.is_tied[last.party] and outcome.is_tied[next.party] {
    not is_ahead(rules, totals, last.party, last.held, next.party, next.held)
      and not is_ahead(rules, totals, next.party, next.held, last.party, last.held)
  }
}

spec fn stays_in_reach(reported: [Votes], reaches: [Int], totals: [Votes]) -> Bool {
  reaches.size == reported.size and totals.size == reported.size and every party in 0..totals.size {
    reported[party] - reaches[party] <= totals[party] <= reported[party] + reaches[party]
  }
}

spec fn moves_by_reach(
  election: Election,
  contest: Contest,
  reaches: [Int],
  totals: [Votes],
) -> Bool {
  reaches.size == election.totals.size
    and totals.size == reaches.size
    and every party in 0..totals.size {
      reaches[party] >= 0
        and totals[party]
          == election.totals[party] + way_of(election, contest, party) * reaches[party]
    }
}

proof fn level_goes_by_rules(election: Election, totals: [Votes], a: Seat, b: Seat) {
  spec rules = election.rules

  require rules.parties.size == totals.size, a.party < totals.size, b.party < totals.size
  require a.held < rules.divisors.size, b.held < rules.divisors.size
  require totals[a.party] > 0 or totals[b.party] > 0

  spec lead = totals[a.party] * divisor_of(election, b) - totals[b.party] * divisor_of(election, a)
  claim is_ahead(rules, totals, a.party, a.held, b.party, b.held)
    == (lead > 0 or (lead == 0 and is_favored(election, a, b)))
}

proof fn seats_turn(election: Election, last: Seat, next: Seat, reaches: [Int], totals: [Votes]) {
  spec contest = Contest.ratio(last, next)

  require is_contest(election, contest), stays_in_reach(election.totals, reaches, totals)

  spec is_enough = swing_of(election, contest, reaches) >= exact_swing_to_turn(election, contest)
  claim if turns(election, contest, totals) { is_enough }
  claim if is_enough and moves_by_reach(election, contest, reaches, totals) {
    turns(election, contest, totals)
  }

  seats_exist(election, last, next)
  level_goes_by_rules(election, election.totals, last, next)

  spec (per_fall, per_rise) = (divisor_of(election, next), divisor_of(election, last))
  prove per_fall * (election.totals[last.party] - totals[last.party])
    <= per_fall * reaches[last.party]
  prove per_rise * (totals[next.party] - election.totals[next.party])
    <= per_rise * reaches[next.party]
}

// The other parties' totals, all together.
spec fn others(amounts: [Int], party: Int) -> Int { amounts.sum() - amounts[party] }

proof fn others_stay_in_reach(reported: [Votes], reaches: [Int], totals: [Votes], party: Int) {
  require stays_in_reach(reported, reaches, totals), 0 <= party < totals.size
  claim totals.sum() - totals[party] <= reported.sum() - reported[party] + others(reaches, party)
  claim totals.sum() - totals[party] >= reported.sum() - reported[party] - others(reaches, party)
}

proof fn others_move(reported: [Votes], reaches: [Int], totals: [Votes], party: Int, way: Int) {
  require reaches.size == reported.size, totals.size == reported.size, 0 <= party < totals.size
  require way == 1 or way == -1
  require every other in 0..totals.size {
    if other != party { totals[other] == reported[other] + way * reaches[other] }
  }

  claim totals.sum() - totals[party]
    == reported.sum() - reported[party] + way * others(reaches, party)
}

proof fn threshold_turns(election: Election, party: Size, reaches: [Int], totals: [Votes]) {
  spec contest = Contest.threshold(party)

  require is_contest(election, contest), stays_in_reach(election.totals, reaches, totals)
  require every other in 0..totals.size { reaches[other] <= election.totals[other] }

  spec is_enough = swing_of(election, contest, reaches) >= exact_swing_to_turn(election, contest)
  claim if turns(election, contest, totals) { is_enough }
  claim if is_enough and moves_by_reach(election, contest, reaches, totals) {
    turns(election, contest, totals)
  }

  spec reported = election.totals
  spec was_in = election.outcome.is_qualified[party]
  allocation.allocation_is_ranked(election.rules, reported, election.outcome)
  others_stay_in_reach(reported, reaches, totals, party)
  if moves_by_reach(election, contest, reaches, totals) {
    others_move(reported, reaches, totals, party, if was_in { 1 } else { -1 })
  }

  crosses(
    share_of(election, party),
    reported[party],
    reported.sum() - reported[party],
    reaches[party],
    others(reaches, party),
    totals[party],
    totals.sum() - totals[party],
  )
}

// The same in plain numbers: the party's votes and the rest, their reaches, and what they become.
proof fn crosses(
  share: Int,
  own: Int,
  rest: Int,
  own_reach: Int,
  rest_reach: Int,
  new_own: Int,
  new_rest: Int,
) {
  require 0 <= share < million, own > 0, own_reach <= own, rest_reach <= rest
  require (new_own - own).abs() <= own_reach, (new_rest - rest).abs() <= rest_reach

  spec swing = (million - share) * own_reach + share * rest_reach
  spec spare = own * million - (own + rest) * share
  spec is_in = new_own > 0 and new_own * million >= (new_own + new_rest) * share
  spec is_enough = swing
    >= if spare >= 0 { min(spare + 1, own * (million - share)) } else { -spare }
  spec way = if spare >= 0 { -1 } else { 1 }
  claim if is_in != (spare >= 0) { is_enough }
  claim if is_enough and new_own == own + way * own_reach and new_rest == rest - way * rest_reach {
    is_in != (spare >= 0)
  }
}

proof fn column_stays_in_reach(entries: [Kind], limits: [Int], marks: [Bool], votes: [Votes]) {
  require are_limits(entries, limits), votes.size == entries.size
  require every precinct, kind in entries {
    (votes[precinct] - kind.count()).abs()
      <= if is_marked(marks, precinct) { limits[precinct] } else { 0 }
  }

  spec total = entries.sum(kind => kind.count())
  claim total - sum_in(limits, marks) <= votes.sum() <= total + sum_in(limits, marks)
  claim sum_in(limits, marks) <= total

  decreases entries.size

  ranking.sums_by_last(limits, marks)
  if entries.size > 0 {
    spec last = entries.size - 1
    column_stays_in_reach(entries[..last], limits[..last], marks, votes[..last])
  }
}

proof fn column_leans(entries: [Kind], limits: [Int], way: Int, marks: [Bool], votes: [Votes]) {
  require leans_by(entries, limits, way, marks, votes)
  claim votes.sum() == entries.sum(kind => kind.count()) + way * sum_in(limits, marks)
  decreases entries.size

  ranking.sums_by_last(limits, marks)
  if entries.size > 0 {
    spec last = entries.size - 1
    column_leans(entries[..last], limits[..last], way, marks, votes[..last])
  }
}

proof fn totals_stay_in_reach(limits: Limits, votes: [List<Votes>], marks: [Bool]) {
  spec (counts, reported) = (limits.election.counts, limits.election.totals)

  require is_within_limits(counts, votes)
  require every precinct in 0..counts.names.size {
    if is_wrong(counts, votes, precinct) { is_marked(marks, precinct) }
  }

  spec reaches = limits.reaches(marks)
  claim stays_in_reach(reported, reaches, totals_of(counts, votes))
  claim every party in 0..reported.size { reaches[party] <= reported[party] }

  prove every party in 0..reported.size {
    (totals_of(counts, votes)[party] - reported[party]).abs() <= reaches[party] <= reported[party]
  } by {
    column_stays_in_reach(
      counts.columns[party].entries(),
      limits.by_party[party],
      marks,
      votes[party],
    )
  }
}

// No errors turn a contest unless their precincts' swings add up to enough.
pub proof fn turning_takes_swing(limits: Limits, contest: Contest, votes: [List<Votes>]) {
  spec (election, counts) = (limits.election, limits.election.counts)

  require is_contest(election, contest), is_within_limits(counts, votes)
  require turns(election, contest, totals_of(counts, votes))

  spec marks = wrong_precincts(counts, votes)
  claim sum_in(limits.exact_swings(contest), marks) >= exact_swing_to_turn(election, contest)

  totals_stay_in_reach(limits, votes, marks)
  swings_add_up(limits, contest, marks)
  match contest {
    :ratio(last, next) =>
      seats_turn(election, last, next, limits.reaches(marks), totals_of(counts, votes))
    :threshold(party) =>
      threshold_turns(election, party, limits.reaches(marks), totals_of(counts, votes))
  }
}

// If they do add up to enough, leaning turns it.
pub proof fn leaning_turns(limits: Limits, contest: Contest, marks: [Bool], votes: [List<Votes>]) {
  spec (election, counts) = (limits.election, limits.election.counts)

  require is_contest(election, contest), limits.is_leaning(contest, marks, votes)
  require marks.size == counts.names.size
  require sum_in(limits.exact_swings(contest), marks) >= exact_swing_to_turn(election, contest)

  claim is_within_limits(counts, votes) and turns(election, contest, totals_of(counts, votes))
  claim wrong_precincts(counts, votes).count(wrong => wrong) <= marks.count(mark => mark)
  claim every precinct, wrong in wrong_precincts(counts, votes) { not wrong or marks[precinct] }

  prove is_within_limits(counts, votes)
  prove every precinct in 0..marks.size {
    if wrong_precincts(counts, votes)[precinct] { marks[precinct] }
  }

  spec (totals, reaches) = (totals_of(counts, votes), limits.reaches(marks))
  totals_stay_in_reach(limits, votes, marks)
  prove every party in 0..totals.size {
    totals[party] == election.totals[party] + way_of(election, contest, party) * reaches[party]
  } by {
    spec way = way_of(election, contest, party)
    column_leans(counts.columns[party].entries(), limits.by_party[party], way, marks, votes[party])
  }

  prove moves_by_reach(election, contest, reaches, totals)
  swings_add_up(limits, contest, marks)
  match contest {
    :ratio(last, next) => seats_turn(election, last, next, reaches, totals)
    :threshold(party) => threshold_turns(election, party, reaches, totals)
  }
}

pub proof fn no_swing_is_negative(limits: Limits, contest: Contest) {
  require is_contest(limits.election, contest)
  claim every swing in limits.exact_swings(contest) { swing >= 0 }

  prove every precinct in 0..limits.of_all.size { limits.swing_in(contest, precinct) >= 0 } by {
    prove every column in limits.by_party { (column.get(precinct) else 0) >= 0 }
  }
}

pub proof fn no_votes_stay_none(limits: Limits, votes: [List<Votes>], party: Int) {
  spec counts = limits.election.counts

  require is_within_limits(counts, votes), 0 <= party < votes.size

  claim if limits.election.totals[party] == 0 { totals_of(counts, votes)[party] == 0 }
}
