// Why the seats stay as they are while no call turns.
part of plan

spec fn marks_listings(listings: [Listing], is_listed: [Bool]) -> Bool {
  every precinct in 0..is_listed.size {
    if is_listed[precinct] {
      any listing in listings { listing.precinct == precinct }
    }
  }
}

spec fn marks_of(size: Int, listings: [Listing]) -> [Bool] {
  claim marks_listings(listings, result)

  ranking.marks_for(size, listings.map(listing => Int(listing.precinct)))
}

spec fn last_held(outcome: Outcome, party: Int) -> Int {
  outcome.won[party] + Int(outcome.is_tied[party]) - 1
}

// The party with a last seat still takes part, and that seat still stands against the rival's next.
spec fn stands_against(election: Election, totals: [Votes], party: Int, rival: Int) -> Bool {
  (rules, outcome) = (election.rules, election.outcome)
  (last, next) = (last_held(outcome, party), outcome.won[rival])
  last < rules.divisors.size
    and next < rules.divisors.size
    and if outcome.is_tied[party] and outcome.is_tied[rival] {
      rank(rules, party, totals[party], last) >= rank(rules, rival, totals[rival], next)
    } else {
      rank(rules, party, totals[party], last) > rank(rules, rival, totals[rival], next)
    }
}

spec fn seats_stand(election: Election, totals: [Votes]) -> Bool {
  every party in 0..totals.size {
    if has_last_seat(election.outcome, party) {
      takes_part(election.rules, totals, party) and every rival in 0..totals.size {
        if rival != party and takes_part(election.rules, totals, rival) {
          stands_against(election, totals, party, rival)
        }
      }
    }
  }
}

// Then the reported seats and ties are an allocation of the new totals, and there's only one.
proof fn standing_seats_stay(election: Election, totals: [Votes], outcome: Outcome) {
  spec (rules, reported) = (election.rules, election.outcome)

  require totals.size == election.totals.size, is_allocation(rules, totals, outcome)
  require allocation.is_ranked(rules, election.totals, reported), seats_stand(election, totals)

  claim has_same_seats(reported, outcome)

  spec same = Outcome { ..reported, is_qualified: outcome.is_qualified }
  prove allocation.fills_seats(rules, totals, same)
  prove every a in 0..totals.size {
    every b in 0..totals.size {
      if same.won[a] > 0 and same.is_qualified[b] and same.won[b] < rules.divisors.size {
        allocation.last_rank(rules, totals, same, a) > allocation.next_rank(rules, totals, same, b)
      }
    }
  } by {
    if same.won[a] < rules.divisors.size {
      ratios.ratios_fall(rules, totals[a], same.won[a] - 1, same.won[a])
    }

    if a != b { prove stands_against(election, totals, a, b) }
  }

  prove every a in 0..totals.size {
    every b in 0..totals.size {
      if same.is_tied[a] and same.is_qualified[b] {
        allocation.next_rank(rules, totals, same, a) >= allocation.next_rank(rules, totals, same, b)
          and same.is_tied[b]
            == (allocation.next_rank(rules, totals, same, a)
              == allocation.next_rank(rules, totals, same, b))
      }
    }
  } by {
    if a != b { prove stands_against(election, totals, a, b) }
    if a != b and same.is_tied[b] { prove stands_against(election, totals, b, a) }
  }

  allocation.ranked_is_allocation(rules, totals, same)
  allocation.has_one_allocation(rules, totals, same, outcome)
}

spec fn no_call_turns(limits: Limits, totals: [Votes]) -> Bool {
  every contest: Contest {
    if is_call(limits, contest) and has_divisors(limits.election, contest) {
      not turns(limits.election, contest, totals)
    }
  }
}

// Every contest's seats do, as `seats_exist` shows.
spec fn has_divisors(election: Election, contest: Contest) -> Bool {
  if contest is :ratio(last, next) {
    max(last.held, next.held) < election.rules.divisors.size
  } else {
    true
  }
}

proof fn unturned_seat_stands(election: Election, totals: [Votes], last: Seat, next: Seat) {
  require totals.size == election.totals.size, is_contest(election, :ratio(last, next))
  require last.held < election.rules.divisors.size, next.held < election.rules.divisors.size
  require election.rules.parties.size == totals.size, totals[last.party] > 0, totals[next.party] > 0
  require not turns(election, :ratio(last, next), totals)
  claim stands_against(election, totals, last.party, next.party)

  allocation.ranks_order_bids(election.rules, totals, last.party, last.held, next.party, next.held)
  allocation.ranks_order_bids(election.rules, totals, next.party, next.held, last.party, last.held)
}

proof fn stands_against_rival(limits: Limits, votes: [List<Votes>], party: Size, rival: Size) {
  spec (election, outcome) = (limits.election, limits.election.outcome)

  require is_within_limits(election.counts, votes), party < votes.size, rival < votes.size
  require allocation.is_ranked(election.rules, election.totals, outcome)

  spec totals = totals_of(election.counts, votes)

  require no_call_turns(limits, totals), party != rival, has_last_seat(outcome, party)
  require totals[party] > 0, takes_part(election.rules, totals, rival)

  claim stands_against(election, totals, party, rival)

  swings.no_votes_stay_none(limits, votes, rival)
  spec last = Seat { party, held: last_held(outcome, party) }
  spec next = Seat { party: rival, held: outcome.won[rival] }
  spec contest = Contest.ratio(last, next)
  if not outcome.is_qualified[rival] {
    // The rival has crossed its threshold, so that wasn't a call, and it can't catch any seat.
    prove turns(election, :threshold(rival), totals)
    prove not is_call(limits, :threshold(rival))
    calls.safe_holds(limits, contest, election.counts.names.size, [])
    calls.stays_unturned(limits, contest, election.counts.names.size, [], votes)
  }

  swings.seats_exist(election, last, next)
  unturned_seat_stands(election, totals, last, next)
}

proof fn unturned_seats_stand(limits: Limits, votes: [List<Votes>]) {
  spec election = limits.election

  require is_within_limits(election.counts, votes)
  require allocation.is_ranked(election.rules, election.totals, election.outcome)

  spec totals = totals_of(election.counts, votes)

  require no_call_turns(limits, totals)

  claim seats_stand(election, totals)

  prove every party in 0..totals.size {
    if has_last_seat(election.outcome, party) { takes_part(election.rules, totals, party) }
  } by {
    prove is_call(limits, :threshold(party))
  }

  prove every party in 0..totals.size {
    every rival in 0..totals.size {
      if has_last_seat(election.outcome, party)
          and rival != party
          and takes_part(election.rules, totals, rival) {
        stands_against(election, totals, party, rival)
      }
    }
  } by {
    stands_against_rival(limits, votes, party, rival)
  }
}

proof fn keeps_seats(limits: Limits, plan: Plan, is_listed: [Bool]) {
  spec (election, most_wrong) = (limits.election, plan.most_wrong)

  require plan.advice is :list(listings) and marks_listings(listings, is_listed)
  require every call in plan.calls { holds(limits, call.contest, most_wrong, is_listed) }
  require every contest: Contest {
    if is_call(limits, contest) and not holds(limits, contest, most_wrong, []) {
      any call in plan.calls { call.contest == contest }
    }
  }

  claim every votes: [List<Votes>] {
    if plan.allows(election, votes) { has_reported_seats(election, votes) }
  } by {
    spec totals = totals_of(election.counts, votes)
    spec is_wrong_at = wrong_precincts(election.counts, votes)
    allocation.allocation_is_ranked(election.rules, election.totals, election.outcome)
    prove ranking.is_choice(is_wrong_at, election.counts.names.size, most_wrong, is_listed)
    prove every contest: Contest {
      if is_call(limits, contest) { not turns(election, contest, totals) }
    } by {
      calls.stays_unturned(limits, contest, most_wrong, is_listed, votes)
    }

    unturned_seats_stand(limits, votes)
    prove every outcome: Outcome {
      if is_allocation(election.rules, totals, outcome) {
        has_same_seats(election.outcome, outcome)
      }
    } by {
      standing_seats_stay(election, totals, outcome)
    }
  }
}

// With no calls, the same empty list would do against errors in all precincts.
proof fn needs_no_recount(limits: Limits) {
  spec election = limits.election

  require every contest: Contest {
    if is_call(limits, contest) { calls.is_safe(limits, contest) }
  }

  claim every votes: [List<Votes>] {
    if is_within_limits(election.counts, votes) { has_reported_seats(election, votes) }
  }

  spec all = election.counts.names.size
  prove every contest: Contest {
    if is_call(limits, contest) { holds(limits, contest, all, []) }
  } by {
    calls.safe_holds(limits, contest, all, [])
  }

  spec plan = Plan { most_wrong: all, is_sealed: [], calls: [], advice: :list([]) }
  keeps_seats(limits, plan, [])
}

spec fn are_blocked(
  election: Election,
  shown: [Call],
  most_wrong: Int,
  is_sealed: [Bool],
  blocked: [Size],
) -> Bool {
  every at in blocked {
    is_sealed.has(true)
      and at < shown.size
      and sealed_can_turn(election, shown[at].contest, most_wrong, is_sealed)
  }
}

// If sealed precincts' swings are enough, then leaning them by their full limits turns the contest.
proof fn sealed_errors_turn(limits: Limits, contest: Contest, most_wrong: Int, is_sealed: [Bool]) {
  spec (amounts, needed) =
    (limits.exact_swings(contest), swings.exact_swing_to_turn(limits.election, contest))

  require is_contest(limits.election, contest), is_sealed.size == amounts.size, needed > 0
  require not holds(limits, contest, most_wrong, all_but(is_sealed))

  claim is_sealed.has(true) and sealed_can_turn(limits.election, contest, most_wrong, is_sealed)

  prove every marks: [Bool] {
    if ranking.is_choice(marks, amounts.size, most_wrong, all_but(is_sealed))
        and ranking.sum_in(amounts, marks) >= needed {
      is_sealed.has(true) and sealed_can_turn(limits.election, contest, most_wrong, is_sealed)
    }
  } by {
    prove marks.has(true)
    swings.leaning_turns(limits, contest, marks, limits.exact_leaning(contest, marks))
  }
}

// A list that has no sealed precinct can only guard a contest that sealed ones can't turn.
proof fn sealed_errors_fall_short(
  limits: Limits,
  contest: Contest,
  most_wrong: Int,
  is_listed: [Bool],
  is_sealed: [Bool],
) {
  spec (election, counts) = (limits.election, limits.election.counts)

  require is_contest(election, contest), holds(limits, contest, most_wrong, is_listed)
  require every precinct, listed in is_listed { not (listed and is_marked(is_sealed, precinct)) }

  claim not sealed_can_turn(election, contest, most_wrong, is_sealed)

  prove every votes: [List<Votes>] {
    if is_within_limits(counts, votes)
        and ranking.is_choice(
          wrong_precincts(counts, votes),
          counts.names.size,
          most_wrong,
          is_listed,
        ) {
      not turns(election, contest, totals_of(counts, votes))
    }
  } by {
    calls.stays_unturned(limits, contest, most_wrong, is_listed, votes)
  }
}

spec fn listings_of(precincts: [Int], call: Int) -> [Listing] {
  precincts.map(precinct => Listing {
    precinct: Size.of(precinct) else 0,
    call: Size.of(call) else 0,
  })
}

// The list that these calls make, so that two plans can be compared a call at a time.
pub spec fn list_for(
  limits: Limits,
  shown: [Call],
  most_wrong: Int,
  is_sealed: [Bool],
) -> [Listing]? {
  decreases shown.size

  call = shown.last() else return some([])
  earlier = try list_for(limits, shown[..shown.size - 1], most_wrong, is_sealed)
  is_listed = marks_of(limits.election.counts.names.size, earlier)
  needed = swings.exact_swing_to_turn(limits.election, call.contest)
  more = try ranking.additions(
    limits.exact_swings(call.contest),
    needed,
    most_wrong,
    is_listed,
    is_sealed,
  )
  earlier + listings_of(more, shown.size - 1)
}

pub spec fn Advice.has_list(self, expected: [Listing]?) -> Bool {
  if self is :list(listings) { expected == some(listings) } else { expected is none }
}

proof fn list_stays(
  limits: Limits,
  shown: [Call],
  most_wrong: Int,
  is_sealed: [Bool],
  wider: [Bool],
) {
  require has_marks_of(wider, is_sealed)

  spec before = list_for(limits, shown, most_wrong, is_sealed)
  spec is_untouched = before is some(listings)
    and every listing in listings { not is_marked(wider, listing.precinct) }
  claim if is_untouched { list_for(limits, shown, most_wrong, wider) == before }

  decreases shown.size

  if is_untouched and shown.last() is some(call) {
    spec others = shown[..shown.size - 1]
    list_stays(limits, others, most_wrong, is_sealed, wider)
    if list_for(limits, others, most_wrong, is_sealed) is some(earlier) {
      spec is_listed = marks_of(limits.election.counts.names.size, earlier)
      spec needed = swings.exact_swing_to_turn(limits.election, call.contest)
      ranking.additions_stay(
        limits.exact_swings(call.contest),
        needed,
        most_wrong,
        is_listed,
        is_sealed,
        wider,
      )
    }
  }
}
