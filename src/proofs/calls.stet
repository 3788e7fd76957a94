// Restates the calls' figures, from swings to the counts that errors could give.
part of calls

// The swings of no `most_wrong` unlisted precincts add up to enough to turn the contest.
pub spec fn holds(limits: Limits, contest: Contest, most_wrong: Int, is_listed: [Bool]) -> Bool {
  needed = exact_swing_to_turn(limits.election, contest)
  falls_short(limits.exact_swings(contest), needed, most_wrong, is_listed)
}

// Nor do those of all the precincts.
pub spec fn is_safe(limits: Limits, contest: Contest) -> Bool {
  limits.exact_swings(contest).sum() < exact_swing_to_turn(limits.election, contest)
}

pub spec fn has_figure(limits: Limits, call: Call) -> Bool {
  holds(limits, call.contest, call.figure - 1, [])
    and not holds(limits, call.contest, call.figure, [])
}

spec fn are_enough(limits: Limits, contest: Contest, precincts: [Int]) -> Bool {
  swings = limits.exact_swings(contest)
  sum_in(swings, marks_for(swings.size, precincts)) >= exact_swing_to_turn(limits.election, contest)
}

proof fn finds_figure(limits: Limits, contest: Contest, precincts: [Int]) {
  require are_enough(limits, contest, precincts)
  claim not holds(limits, contest, precincts.size, [])

  spec swings = limits.exact_swings(contest)
  ranking.marks_are_few(swings.size, precincts)
}

// Fewer errors, or a longer list, can't turn what more couldn't.
pub proof fn still_holds(
  limits: Limits,
  contest: Contest,
  more: Int,
  shorter: [Bool],
  fewer: Int,
  longer: [Bool],
) {
  require holds(limits, contest, more, shorter), fewer <= more
  require every precinct, is_listed in shorter {
    if is_listed { ranking.is_marked(longer, precinct) }
  }

  claim holds(limits, contest, fewer, longer)
}

pub proof fn stays_unturned(
  limits: Limits,
  contest: Contest,
  most_wrong: Int,
  is_listed: [Bool],
  votes: [List<Votes>],
) {
  spec counts = limits.election.counts

  require is_contest(limits.election, contest), holds(limits, contest, most_wrong, is_listed)
  require is_within_limits(counts, votes)
  require ranking.is_choice(
    wrong_precincts(counts, votes),
    counts.names.size,
    most_wrong,
    is_listed,
  )

  claim not turns(limits.election, contest, totals_of(counts, votes))

  if turns(limits.election, contest, totals_of(counts, votes)) {
    swings.turning_takes_swing(limits, contest, votes)
  }
}

proof fn figure_is_least(limits: Limits, call: Call) {
  spec counts = limits.election.counts

  require is_contest(limits.election, call.contest), has_figure(limits, call)

  claim takes_its_figure(limits.election, call)

  prove every votes: [List<Votes>] {
    if is_within_limits(counts, votes)
        and wrong_precincts(counts, votes).count(wrong => wrong) < call.figure {
      not turns(limits.election, call.contest, totals_of(counts, votes))
    }
  } by {
    stays_unturned(limits, call.contest, call.figure - 1, [], votes)
  }
}

proof fn example_turns(limits: Limits, call: Call, precincts: [Int], votes: [List<Votes>]) {
  spec counts = limits.election.counts
  spec marks = marks_for(counts.names.size, precincts)

  require is_contest(limits.election, call.contest), has_figure(limits, call)
  require are_enough(limits, call.contest, precincts),
    holds(limits, call.contest, precincts.size - 1, [])
  require limits.is_leaning(call.contest, marks, votes)

  claim is_within_limits(counts, votes)
    and turns(limits.election, call.contest, totals_of(counts, votes))
    and wrong_precincts(counts, votes).count(wrong => wrong) == call.figure

  if precincts.size > call.figure {
    still_holds(limits, call.contest, precincts.size - 1, [], call.figure, [])
  }

  ranking.marks_are_few(counts.names.size, precincts)
  swings.leaning_turns(limits, call.contest, marks, votes)
  figure_is_least(limits, call)
}

pub spec fn has_last_seat(outcome: Outcome, party: Int) -> Bool {
  (outcome.won.get(party) else 0) > 0 or ranking.is_marked(outcome.is_tied, party)
}

pub spec fn may_catch(limits: Limits, last: Seat, party: Size) -> Bool {
  contest = Contest.ratio(last, Seat { party, held: 0 })
  is_contest(limits.election, contest) and not is_safe(limits, contest)
}

pub spec fn may_catch_up(limits: Limits, party: Size) -> Bool {
  opaque

  any last: Seat { may_catch(limits, last, party) }
}

// The contest is one of a plan's calls, unless nothing can turn it.
pub spec fn is_call(limits: Limits, contest: Contest) -> Bool {
  outcome = limits.election.outcome
  is_contest(limits.election, contest) and match contest {
    :ratio(_, next) => ranking.is_marked(outcome.is_qualified, next.party)
    :threshold(party) => has_last_seat(outcome, party)
      or (not ranking.is_marked(outcome.is_qualified, party) and may_catch_up(limits, party))
  }
}

spec fn first_party(contest: Contest) -> Int {
  match contest {
    :ratio(last, _) => last.party
    :threshold(party) => party
  }
}

spec fn comes_before(contest: Contest, party: Int, rival: Int) -> Bool {
  match contest {
    :ratio(last, next) => last.party < party or (last.party == party and next.party < rival)
    :threshold(own) => own <= party
  }
}

pub proof fn safe_holds(limits: Limits, contest: Contest, most_wrong: Int, is_listed: [Bool]) {
  require is_contest(limits.election, contest), is_safe(limits, contest)
  claim holds(limits, contest, most_wrong, is_listed)

  spec amounts = limits.exact_swings(contest)
  swings.no_swing_is_negative(limits, contest)
  prove every marks: [Bool] { sum_in(amounts, marks) <= amounts.sum() }
}

proof fn near_calls_lead(calls: [Call], most_wrong: Int, at: Int) {
  require every later in 0..calls.size {
    every earlier in 0..later { calls[earlier].figure <= calls[later].figure }
  }

  require 0 <= at < calls.size, calls[at].figure <= most_wrong
  claim at < calls.count(call => call.figure <= most_wrong)
}

proof fn keeps_near_calls(limits: Limits, most_wrong: Int, calls: [Call], kept: Int) {
  require every call in calls { has_figure(limits, call) }
  require every later in 0..calls.size {
    every earlier in 0..later { calls[earlier].figure <= calls[later].figure }
  }

  require calls.count(call => call.figure <= most_wrong) <= kept <= calls.size
  require every contest: Contest {
    if is_call(limits, contest) and not is_safe(limits, contest) {
      any call in calls { call.contest == contest }
    }
  }

  claim every contest: Contest {
    if is_call(limits, contest) and not holds(limits, contest, most_wrong, []) {
      any call in calls[..kept] { call.contest == contest }
    }
  } by {
    if is_safe(limits, contest) { safe_holds(limits, contest, most_wrong, []) }
    if calls.find_where(call => call.contest == contest) is some(at) {
      // A call whose figure is past `most_wrong` would hold, so this one's isn't.
      if calls[at].figure > most_wrong {
        still_holds(limits, contest, calls[at].figure - 1, [], most_wrong, [])
      }

      near_calls_lead(calls, most_wrong, at)
    }
  }
}
