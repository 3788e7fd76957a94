// The calls of a recount plan. While none of them turns, every seat and tie stays as it is.
import parallel
import ./allocation { Outcome }
import ./changes { Contest, Seat }
import ./ranking { fewest_to_turn }
import ./rules { Votes }
import ./swings { Limits, swing_to_turn }

// `figure` is the fewest precincts whose errors can turn the contest.
pub data Call { contest: Contest, figure: Size }

// Returns the calls that errors in `most_wrong` precincts can turn, or else the closest one alone.
pub fn shown(limits: Limits, most_wrong: Int) -> List<Call> {
  var calls =
    parallel.map(contests_of(limits), contest => call_of(limits, contest)).filter_map(call => call)
  calls.sort_by_int(call => call.figure)
  calls.truncate(max(calls.count(call => call.figure <= most_wrong), 1))
  calls
}

// Returns none if nothing can turn the contest.
fn call_of(limits: Limits, contest: Contest) -> Call? {
  precincts = try fewest_to_turn(limits.swings(contest), swing_to_turn(limits.election, contest))
  Call { contest, figure: precincts.size }
}

// Returns counts that turn the call, as `votes[party][precinct]`.
pub fn example(limits: Limits, call: Call) -> List<List<Votes>> {
  needed = swing_to_turn(limits.election, call.contest)
  precincts = fewest_to_turn(limits.swings(call.contest), needed) else panic("a call can turn")
  limits.leaning(call.contest, precincts)
}

// Lists them by the first party, with its threshold first, and then by the second party.
fn contests_of(limits: Limits) -> List<Contest> {
  outcome = limits.election.outcome
  var contests = List<Contest>()
  for party in 0..outcome.won.size {
    if last_seat(outcome, party) is some(last) {
      contests.push(:threshold(party))
      for rival, held in outcome.won {
        if rival != party and outcome.is_qualified[rival] {
          contests.push(:ratio(last, Seat { party: rival, held }))
        }
      }
    } else if not outcome.is_qualified[party] and could_take_a_seat(limits, party) {
      contests.push(:threshold(party))
    }
  }

  contests
}

// A seat in a tie is both its party's last and its next.
fn last_seat(outcome: Outcome, party: Size) -> Seat? {
  seats = outcome.won[party] + Int(outcome.is_tied[party])
  if seats > 0 { Seat { party, held: seats - 1 } } else { none }
}

// Says whether an unqualified party's first seat could catch any last seat, with errors in all
// precincts. A party with no votes can't gain any.
fn could_take_a_seat(limits: Limits, party: Size) -> Bool {
  election = limits.election
  if election.totals[party] == 0 { return false }
  for holder in 0..election.totals.size {
    last = last_seat(election.outcome, holder) else continue
    contest = Contest.ratio(last, Seat { party, held: 0 })
    if limits.swings(contest).sum() >= swing_to_turn(election, contest) { return true }
  }

  false
}
