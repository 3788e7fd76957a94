// The plan that `--plan` asks for: which precincts to recount, against errors that lean one way.
part proofs/plan

import ./allocation { Outcome, Seat, is_allocation, takes_part }
import ./calls { Call, has_last_seat, holds, is_call, takes_its_figure }
import ./changes { has_same_seats }
import ./contests { Contest }
import ./election { Election }
import ./ranking { all_but, has_marks_of, is_marked, more_to_list, with_marks }
import ./ratios { rank }
import ./swings {
  Limits, is_contest, is_within_limits, is_wrong, swing_to_turn, totals_of, turns, wrong_precincts,
}
import ./units { Votes }

// A precinct, and the position of the call that put it on the list.
pub data Listing { precinct: Size, call: Size }

pub type Advice =
  | list(List<Listing>)
  | no_list(blocked: List<Size>)  // the positions of the calls that sealed precincts alone can turn

// Its list guards against errors in any `most_wrong` precincts, sealed or not.
pub data Plan { most_wrong: Int, is_sealed: List<Bool>, calls: List<Call>, advice: Advice }

// These counts could be the true ones, after the recount has confirmed the listed precincts.
pub spec fn Plan.allows(self, election: Election, votes: [List<Votes>]) -> Bool {
  is_within_limits(election.counts, votes)
    and wrong_precincts(election.counts, votes).count(wrong => wrong) <= @most_wrong
    and @advice is :list(listings)
    and every listing in listings { not is_wrong(election.counts, votes, listing.precinct) }
}

// Allocating these counts gives each party the seats that were reported, and leaves the same tie.
pub spec fn has_reported_seats(election: Election, votes: [List<Votes>]) -> Bool {
  opaque

  is_within_limits(election.counts, votes) and every outcome: Outcome {
    if is_allocation(election.rules, totals_of(election.counts, votes), outcome) {
      has_same_seats(election.outcome, outcome)
    }
  }
}

// Some errors within the limits turn the contest, and are in at most `most_wrong` precincts, all
// sealed.
pub spec fn sealed_can_turn(
  election: Election,
  contest: Contest,
  most_wrong: Int,
  is_sealed: [Bool],
) -> Bool {
  opaque

  counts = election.counts
  any votes: [List<Votes>] {
    is_within_limits(counts, votes)
      and turns(election, contest, totals_of(counts, votes))
      and wrong_precincts(counts, votes).count(wrong => wrong) <= most_wrong
      and every precinct, wrong in wrong_precincts(counts, votes) {
        not wrong or is_marked(is_sealed, precinct)
      }
  }
}

pub fn Plan.new(limits: Limits, most_wrong: Int, is_sealed: [Bool]) -> Plan {
  require most_wrong > 0, is_sealed.size == limits.election.counts.names.size
  spec election = limits.election
  claim result.most_wrong == most_wrong
  claim every call in result.calls { takes_its_figure(election, call) }

  // No errors that the recount could miss change a seat, or make or break a tie.
  claim every votes: [List<Votes>] {
    if result.allows(election, votes) { has_reported_seats(election, votes) }
  }

  // If there are no calls, nor do errors in any number of precincts.
  claim every votes: [List<Votes>] {
    if result.calls.is_empty() and is_within_limits(election.counts, votes) {
      has_reported_seats(election, votes)
    }
  }

  // A sealed precinct is never listed, and there's a list unless sealed ones alone can turn a call.
  claim match result.advice {
    :list(listings) => every listing in listings { not is_marked(is_sealed, listing.precinct) }
    :no_list(blocked) => is_sealed.has(true) and not blocked.is_empty() and every at in blocked {
      at < result.calls.size
        and sealed_can_turn(election, result.calls[at].contest, most_wrong, is_sealed)
    }
  }

  // If they can, there's no list, and each such call is named.
  claim every at, call in result.calls {
    if sealed_can_turn(election, call.contest, most_wrong, is_sealed) {
      result.advice is :no_list(blocked) and blocked.has(at)
    }
  }

  claim result.advice.has_list(
    list_for(limits, calls.shown(limits, most_wrong), most_wrong, is_sealed)
  )

  shown = calls.shown(limits, most_wrong)
  advice = advise(limits, shown, most_wrong, is_sealed)
  plan = Plan { most_wrong, is_sealed, calls: shown, advice }
  proof if plan.advice is :list(listings) {
    keeps_seats(limits, plan, marks_of(is_sealed.size, listings))
  }

  proof if plan.calls.is_empty() { needs_no_recount(limits) }
  plan
}

// Sealing more precincts leaves the list as it was, so long as none of them was on it.
pub proof fn sealing_unlisted_keeps_list(
  limits: Limits,
  most_wrong: Int,
  is_sealed: [Bool],
  wider: [Bool],
) {
  require most_wrong > 0, is_sealed.size == limits.election.counts.names.size
  require wider.size == is_sealed.size, has_marks_of(wider, is_sealed)
  claim if Plan.new(limits, most_wrong, is_sealed) returns before
      and Plan.new(limits, most_wrong, wider) returns after {
    if before.advice is :list(listings)
        and every listing in listings { not is_marked(wider, listing.precinct) } {
      after.advice == before.advice
    }
  }

  list_stays(limits, calls.shown(limits, most_wrong), most_wrong, is_sealed, wider)
}

fn advise(limits: Limits, shown: [Call], most_wrong: Int, is_sealed: [Bool]) -> Advice {
  proved require is_sealed.size == limits.election.counts.names.size
  proved require every call in shown { is_contest(limits.election, call.contest) }
  claim if result is :list(listings) {
    every call in shown {
      holds(limits, call.contest, most_wrong, marks_of(is_sealed.size, listings))
    } and every listing in listings { not is_marked(is_sealed, listing.precinct) }
  }

  claim if result is :no_list(blocked) {
    not blocked.is_empty() and are_blocked(limits.election, shown, most_wrong, is_sealed, blocked)
  }

  claim every at, call in shown {
    if sealed_can_turn(limits.election, call.contest, most_wrong, is_sealed) {
      result is :no_list(blocked) and blocked.has(at)
    }
  }

  claim result.has_list(list_for(limits, shown, most_wrong, is_sealed))

  var listings = List<Listing>(), is_listed = List.filled(is_sealed.size, false)
  var blocked = List<Size>()
  for at, call in shown {
    invariant is_listed == marks_of(is_sealed.size, listings)
    invariant every listing in listings { not is_marked(is_sealed, listing.precinct) }
    invariant list_for(limits, shown[..at], most_wrong, is_sealed)
      == if blocked.is_empty() { some(listings) } else { none }
    invariant are_blocked(limits.election, shown, most_wrong, is_sealed, blocked)
    invariant every done in 0..at {
      if blocked.is_empty() { holds(limits, shown[done].contest, most_wrong, is_listed) }
    }

    invariant every done in 0..at {
      if sealed_can_turn(limits.election, shown[done].contest, most_wrong, is_sealed) {
        blocked.has(done)
      }
    }

    needed = swing_to_turn(limits.election, call.contest)
    more = more_to_list(
      limits.swings(call.contest),
      needed,
      most_wrong,
      is_listed,
      is_sealed,
    ) else {
      proof sealed_errors_turn(limits, call.contest, most_wrong, is_sealed)
      blocked.push(at)
      continue
    }

    spec (before, earlier) = (is_listed, listings)
    for added, precinct in more {
      invariant is_listed == with_marks(before, more[..added])
      invariant listings == earlier + listings_of(more[..added], at)
      invariant is_listed == marks_of(is_sealed.size, listings)
      invariant every listing in listings { not is_marked(is_sealed, listing.precinct) }

      listings.push(Listing { precinct, call: at })
      is_listed[precinct] = true
    }

    proof sealed_errors_fall_short(limits, call.contest, most_wrong, is_listed, is_sealed)
    prove every done in 0..at {
      if blocked.is_empty() { holds(limits, shown[done].contest, most_wrong, is_listed) }
    } by {
      calls.still_holds(limits, shown[done].contest, most_wrong, before, most_wrong, is_listed)
    }
  }

  if blocked.is_empty() { :list(listings) } else { :no_list(blocked) }
}
