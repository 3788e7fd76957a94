// Chooses precincts by their swings in one contest. `swings` has an item for each precinct, and the
// contest turns once they add up to `needed`.

// Orders the precincts by swing, largest first. Those with equal swings stay in order.
fn ranked(swings: [Int], take precincts: List<Int>) -> List<Int> {
  precincts.sort_by_int(precinct => -swings[precinct])
  precincts
}

// Returns the fewest precincts that turn the contest, in order of rank, or none if all can't.
pub fn fewest_to_turn(swings: [Int], needed: Int) -> List<Int>? {
  if swings.sum() < needed { return none }
  var precincts = ranked(swings, List.filled_by(swings.size, precinct => precinct))
  var taken = 0, reach = 0
  while reach < needed {
    reach += swings[precincts[taken]]
    taken += 1
  }

  precincts.truncate(taken)
  precincts
}
