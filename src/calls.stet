// The calls of a recount plan. While none of them turns, every seat and tie stays as it is.
part proofs/calls

import parallel
import ./allocation { Outcome, Seat }
import ./contests { Contest }
import ./election { Election }
import ./ranking { falls_short, fewest_to_turn, marks_for, sum_in }
import ./swings {
  Limits, exact_swing_to_turn, is_contest, is_within_limits, swing_to_turn, totals_of, turns,
  wrong_precincts,
}
import ./units { Votes }

// `figure` is the fewest precincts whose errors can turn the contest.
pub data Call { contest: Contest, figure: Size }

// No errors within the limits turn the call in fewer precincts than its figure.
pub spec fn takes_its_figure(election: Election, call: Call) -> Bool {
  opaque

  counts = election.counts
  is_contest(election, call.contest) and every votes: [List<Votes>] {
    if is_within_limits(counts, votes) and turns(election, call.contest, totals_of(counts, votes)) {
      wrong_precincts(counts, votes).count(wrong => wrong) >= call.figure
    }
  }
}

// Returns the calls that errors in `most_wrong` precincts can turn, or else the closest one alone.
pub fn shown(limits: Limits, most_wrong: Int) -> List<Call> {
  claim every call in result {
    takes_its_figure(limits.election, call) and has_figure(limits, call)
  }

  // A call is only left out if that many precincts can't turn it.
  claim every contest: Contest {
    if is_call(limits, contest) and not holds(limits, contest, most_wrong, []) {
      any call in result { call.contest == contest }
    }
  }

  // There are only none if nothing can turn any.
  claim every contest: Contest {
    if result.is_empty() and is_call(limits, contest) { is_safe(limits, contest) }
  }

  var calls =
    parallel.map(contests_of(limits), contest => call_of(limits, contest)).filter_map(call => call)

  prove every call in calls { takes_its_figure(limits.election, call) } by {
    figure_is_least(limits, call)
  }

  calls.sort_by_int(call => call.figure)
  spec all = calls
  calls.truncate(max(calls.count(call => call.figure <= most_wrong), 1))
  proof keeps_near_calls(limits, most_wrong, all, calls.size)
  calls
}

// Returns none if nothing can turn the contest.
fn call_of(limits: Limits, contest: Contest) -> Call? {
  claim match result {
    some(call) => call.contest == contest and has_figure(limits, call)
    none => is_safe(limits, contest)
  }

  precincts = try fewest_to_turn(limits.swings(contest), swing_to_turn(limits.election, contest))
  proof finds_figure(limits, contest, precincts)
  Call { contest, figure: precincts.size }
}

// Returns counts that turn the call, as `votes[party][precinct]`.
pub fn example(limits: Limits, call: Call) -> List<List<Votes>> {
  proved require is_contest(limits.election, call.contest), has_figure(limits, call)

  // It turns the call, with errors within the limits in as many precincts as the figure.
  spec counts = limits.election.counts
  claim is_within_limits(counts, result)
    and turns(limits.election, call.contest, totals_of(counts, result))
    and wrong_precincts(counts, result).count(wrong => wrong) == call.figure

  needed = swing_to_turn(limits.election, call.contest)
  precincts = fewest_to_turn(limits.swings(call.contest), needed) else panic("a call can turn")
  votes = limits.leaning(call.contest, precincts)
  proof example_turns(limits, call, precincts, votes)
  votes
}

// Lists them by the first party, with its threshold first, and then by the second party.
fn contests_of(limits: Limits) -> List<Contest> {
  claim every contest: Contest { result.has(contest) == is_call(limits, contest) }

  outcome = limits.election.outcome
  var contests = List<Contest>()
  proof allocation.allocation_is_ranked(limits.election.rules, limits.election.totals, outcome)
  for party in 0..outcome.won.size {
    invariant every contest: Contest {
      contests.has(contest) == (is_call(limits, contest) and first_party(contest) < party)
    }

    if last_seat(outcome, party) is some(last) {
      contests.push(:threshold(party))
      for rival, held in outcome.won {
        invariant every contest: Contest {
          contests.has(contest)
            == (is_call(limits, contest) and comes_before(contest, party, rival))
        }

        if rival != party and outcome.is_qualified[rival] {
          contests.push(:ratio(last, Seat { party: rival, held }))
        }
      }
    } else if not outcome.is_qualified[party] and could_take_a_seat(limits, party) {
      contests.push(:threshold(party))
    }
  }

  contests
}

// A seat in a tie is both its party's last and its next.
fn last_seat(outcome: Outcome, party: Size) -> Seat? {
  seats = outcome.won[party] + Int(outcome.is_tied[party])
  if seats > 0 { Seat { party, held: seats - 1 } } else { none }
}

// Says whether an unqualified party's first seat could catch any last seat, with errors in all
// precincts. A party with no votes can't gain any.
fn could_take_a_seat(limits: Limits, party: Size) -> Bool {
  proved require limits.election.outcome.won.get(party) == 0,
    limits.election.outcome.is_tied.get(party) == false
  claim result == may_catch_up(limits, party)

  election = limits.election
  if election.totals[party] == 0 { return false }
  for holder in 0..election.totals.size {
    invariant every last: Seat {
      if last.party < holder { not may_catch(limits, last, party) }
    }

    last = last_seat(election.outcome, holder) else continue
    contest = Contest.ratio(last, Seat { party, held: 0 })
    if limits.swings(contest).sum() >= swing_to_turn(election, contest) { return true }
  }

  false
}
