// Chooses precincts by their swings in one contest. `swings` has an item for each precinct, and the
// contest turns once they add up to `needed`.

// Orders the precincts by swing, largest first. Those with equal swings stay in order.
fn ranked(swings: [Int], take precincts: List<Int>) -> List<Int> {
  precincts.sort_by_int(precinct => -swings[precinct])
  precincts
}

// Returns the fewest precincts that turn the contest, in order of rank, or none if all can't.
pub fn fewest_to_turn(swings: [Int], needed: Int) -> List<Int>? {
  if swings.sum() < needed { return none }
  var precincts = ranked(swings, List.filled_by(swings.size, precinct => precinct))
  var taken = 0, reach = 0
  while reach < needed {
    reach += swings[precincts[taken]]
    taken += 1
  }

  precincts.truncate(taken)
  precincts
}

// Returns the highest-ranked precincts that have to be listed as well, so that no `most_wrong` of
// those left can turn the contest.
pub fn more_to_list(swings: [Int], needed: Int, most_wrong: Int, is_listed: [Bool]) -> List<Int> {
  require needed > 0, most_wrong > 0, is_listed.size == swings.size

  unlisted =
    List.filled_by(swings.size, precinct => precinct).filter(precinct => not is_listed[precinct])
  var precincts = ranked(swings, unlisted)

  // The worst that's left is the next `most_wrong` precincts, from `taken` up to `end`.
  var taken = 0, end = min(most_wrong, precincts.size)
  var reach = precincts[..end].sum(precinct => swings[precinct])
  while reach >= needed {
    reach -= swings[precincts[taken]]
    taken += 1
    if end < precincts.size {
      reach += swings[precincts[end]]
      end += 1
    }
  }

  precincts.truncate(taken)
  precincts
}
