// One list of precincts to recount, against errors that lean one way.
part proofs/recount

import ./allocation { Outcome, is_allocation, takes_part }
import ./calls { Call, has_last_seat, holds, is_call, takes_its_figure }
import ./changes { Contest, Seat, has_same_seats }
import ./ranking { more_to_list, with_marks }
import ./ratios { rank }
import ./rules { Votes }
import ./stress { Election }
import ./swings {
  Limits, is_contest, is_within_limits, is_wrong, swing_to_turn, totals_of, turns, wrong_precincts,
}

// A precinct, and the position of the call that put it on the list.
pub data Listing { precinct: Size, call: Size }

pub type Advice =
  | list(List<Listing>)
  | no_list(blocked: List<Size>)  // the positions of the calls that sealed precincts alone can turn

// Its list guards against errors in any `most_wrong` precincts, sealed or not.
pub data Recount { most_wrong: Int, is_sealed: List<Bool>, calls: List<Call>, advice: Advice }

// These counts could be the true ones, after the recount has confirmed the listed precincts.
pub spec fn Recount.allows(self, election: Election, votes: [List<Votes>]) -> Bool {
  is_within_limits(election.counts, votes)
    and wrong_precincts(election.counts, votes).count(wrong => wrong) <= @most_wrong
    and @advice is :list(listings)
    and every listing in listings { not is_wrong(election.counts, votes, listing.precinct) }
}

// Allocating these counts gives each party the seats that were reported, and leaves the same tie.
pub spec fn has_reported_seats(election: Election, votes: [List<Votes>]) -> Bool {
  opaque

  is_within_limits(election.counts, votes) and every outcome: Outcome {
    if is_allocation(election.rules, totals_of(election.counts, votes), outcome) {
      has_same_seats(election.outcome, outcome)
    }
  }
}

pub fn Recount.new(limits: Limits, most_wrong: Int, is_sealed: [Bool]) -> Recount {
  require most_wrong > 0, is_sealed.size == limits.election.counts.names.size
  spec election = limits.election
  claim result.most_wrong == most_wrong
  claim every call in result.calls { takes_its_figure(election, call) }

  // No errors that the recount could miss change a seat, or make or break a tie.
  claim every votes: [List<Votes>] {
    if result.allows(election, votes) { has_reported_seats(election, votes) }
  }

  // If there are no calls, nor do errors in any number of precincts.
  claim every votes: [List<Votes>] {
    if result.calls.is_empty() and is_within_limits(election.counts, votes) {
      has_reported_seats(election, votes)
    }
  }

  shown = calls.shown(limits, most_wrong)
  advice = advise(limits, shown, most_wrong, is_sealed)
  Recount { most_wrong, is_sealed, calls: shown, advice }
}

fn advise(limits: Limits, shown: [Call], most_wrong: Int, is_sealed: [Bool]) -> Advice {
  var listings = List<Listing>(), is_listed = List.filled(is_sealed.size, false)
  var blocked = List<Size>()
  for at, call in shown {
    needed = swing_to_turn(limits.election, call.contest)
    more = more_to_list(
      limits.swings(call.contest),
      needed,
      most_wrong,
      is_listed,
      is_sealed,
    ) else {
      blocked.push(at)
      continue
    }

    for precinct in more {
      listings.push(Listing { precinct, call: at })
      is_listed[precinct] = true
    }
  }

  if blocked.is_empty() { :list(listings) } else { :no_list(blocked) }
}
