// One list of precincts to recount, against errors that lean one way.
import ./calls { Call }
import ./ranking { more_to_list }
import ./swings { Limits, swing_to_turn }

// A precinct, and the position of the call that put it on the list.
pub data Listing { precinct: Size, call: Size }

// It guards against errors in any `most_wrong` precincts.
pub data Recount { most_wrong: Int, calls: List<Call>, listings: List<Listing> }

pub fn Recount.new(limits: Limits, most_wrong: Int) -> Recount {
  require most_wrong > 0

  shown = calls.shown(limits, most_wrong)
  var listings = List<Listing>(), is_listed = List.filled(limits.election.counts.names.size, false)
  for at, call in shown {
    needed = swing_to_turn(limits.election, call.contest)
    for precinct in more_to_list(limits.swings(call.contest), needed, most_wrong, is_listed) {
      listings.push(Listing { precinct, call: at })
      is_listed[precinct] = true
    }
  }

  Recount { most_wrong, calls: shown, listings }
}
