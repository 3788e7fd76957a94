// Chooses precincts by their swings in one contest. `swings` has an item for each precinct, and the
// contest turns once they add up to `needed`.
part proofs/ranking

pub type Swing = Int where it >= 0

// Claims write a set of precincts as a mark for each. Any past the end are unmarked.
pub spec fn is_marked(marks: [Bool], precinct: Int) -> Bool { marks.get(precinct) else false }

pub spec fn marks_for(size: Int, precincts: [Int]) -> [Bool] {
  opaque

  claim result.size == max(size, 0)
  claim every precinct in 0..size { result[precinct] == precincts.has(precinct) }

  range_list(0, size).map(precinct => precincts.has(precinct))
}

// The sum of the marked precincts' amounts.
pub spec fn sum_in(amounts: [Int], marks: [Bool]) -> Int {
  opaque

  range_list(0, amounts.size).sum(precinct => amount_if(amounts, marks, precinct))
}

// No `most_wrong` precincts, apart from the listed ones, can turn the contest.
pub spec fn falls_short(swings: [Int], needed: Int, most_wrong: Int, is_listed: [Bool]) -> Bool {
  opaque

  every is_wrong: [Bool] {
    if is_choice(is_wrong, swings.size, most_wrong, is_listed) { sum_in(swings, is_wrong) < needed }
  }
}

pub spec fn is_choice(is_wrong: [Bool], size: Int, most_wrong: Int, is_listed: [Bool]) -> Bool {
  is_wrong.size == size
    and is_wrong.count(wrong => wrong) <= most_wrong
    and every precinct in 0..size { not (is_wrong[precinct] and is_marked(is_listed, precinct)) }
}

// Orders the precincts by swing, largest first. Those with equal swings stay in order.
fn ranked(swings: [Swing], take precincts: List<Int>) -> List<Int> {
  proved require every precinct in precincts { 0 <= precinct < swings.size }
  claim is_permutation(result, old precincts) and is_ranked(swings, result)
  claim if (old precincts).sorted((a, b) => a < b) { is_in_rank_order(swings, result) }

  precincts.sort_by_int(precinct => -swings[precinct])
  precincts
}

// Returns the fewest precincts that turn the contest, in order of rank, or none if all can't.
pub fn fewest_to_turn(swings: [Swing], needed: Int) -> List<Int>? {
  claim (result is none) == (swings.sum() < needed)
  claim if result is some(chosen) {
    sum_in(swings, marks_for(swings.size, chosen)) >= needed
      and falls_short(swings, needed, chosen.size - 1, [])
  }

  if swings.sum() < needed { return none }
  var precincts = ranked(swings, List.filled_by(swings.size, precinct => precinct))
  var taken = 0, reach = 0
  while reach < needed {
    // Each precinct is only taken because those before it fell short.
    invariant 0 <= taken <= precincts.size and reach == sum_of(swings, precincts[..taken])
    invariant taken == 0 or sum_of(swings, precincts[..taken - 1]) < needed

    reach += swings[precincts[taken]]
    taken += 1
  }

  proof are_fewest(swings, needed, precincts, taken)
  precincts.truncate(taken)
  precincts
}

// Returns the highest-ranked unsealed precincts that have to be listed as well, so that no
// `most_wrong` of those left can turn the contest, or none if that many sealed ones can.
pub fn more_to_list(
  swings: [Swing],
  needed: Int,
  most_wrong: Int,
  is_listed: [Bool],
  is_sealed: [Bool],
) -> List<Int>? {
  require needed > 0, most_wrong > 0, is_listed.size == swings.size, is_sealed.size == swings.size
  claim if result is some(more) {
    falls_short(swings, needed, most_wrong, with_marks(is_listed, more))
      and every precinct in more { not is_marked(is_sealed, precinct) }
  }

  claim if result is none {
    not falls_short(swings, needed, most_wrong, all_but(is_sealed))
  }

  claim result == additions(swings, needed, most_wrong, is_listed, is_sealed)

  unlisted =
    List.filled_by(swings.size, precinct => precinct).filter(precinct => not is_listed[precinct])
  prove unlisted == unlisted_in(is_listed)
  prove unlisted.sorted((a, b) => a < b)
  precincts = ranked(swings, unlisted)
  spec walk = Walk { swings, needed, most_wrong, precincts }
  proof has_one_rank_order(swings, precincts, unlisted_in(is_listed))
  prove walk == walk_of(swings, needed, most_wrong, is_listed)

  // The worst that's left is the sealed precincts before `next`, and all from there up to `end`.
  var more = List<Int>(), next = 0, end = min(most_wrong, precincts.size)
  var reach = precincts[..end].sum(precinct => swings[precinct])
  while reach >= needed {
    invariant 0 <= next <= end and end == min(more.size + most_wrong, precincts.size)
    invariant more == unmarked_in(is_sealed, precincts[..next])
    invariant more.size + marked_in(is_sealed, precincts[..next]).size == next
    invariant more == walk.picks(is_sealed, next) and reach == walk.reach_after(more)
    invariant reach
      == sum_of(swings, marked_in(is_sealed, precincts[..next]))
        + sum_of(swings, precincts[next..end])

    if next == end {
      proof sealed_are_enough(swings, needed, most_wrong, is_listed, is_sealed, precincts, next)
      proof walk_ends(walk, is_sealed, next, precincts.size)
      return none
    }

    precinct = precincts[next]
    next += 1
    if is_sealed[precinct] { continue }
    more.push(precinct)
    reach -= swings[precinct]
    if end < precincts.size {
      reach += swings[precincts[end]]
      end += 1
    }
  }

  proof splits_by_seal(swings, is_sealed, precincts, next)
  spec rest = marked_in(is_sealed, precincts[..next]) + precincts[next..]
  prove rest[..min(most_wrong, rest.size)]
    == marked_in(is_sealed, precincts[..next]) + precincts[next..end]
  proof rest_falls_short(swings, needed, most_wrong, is_listed, more, rest)
  proof walk_ends(walk, is_sealed, next, precincts.size)
  more
}

pub spec fn all_but(marks: [Bool]) -> [Bool] { marks.map(mark => not mark) }

pub spec fn with_marks(marks: [Bool], precincts: [Int]) -> [Bool] {
  opaque

  claim result.size == marks.size
  claim every precinct in 0..marks.size {
    result[precinct] == (marks[precinct] or precincts.has(precinct))
  }

  range_list(0, marks.size).map(precinct => is_marked(marks, precinct) or precincts.has(precinct))
}
