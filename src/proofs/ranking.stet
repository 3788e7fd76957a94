// Why no choice of precincts swings more than as many of the highest-ranked ones.
part of ranking

spec fn amount_at(amounts: [Int], precinct: Int) -> Int { amounts.get(precinct) else 0 }

spec fn amount_if(amounts: [Int], marks: [Bool], precinct: Int) -> Int {
  if is_marked(marks, precinct) { amount_at(amounts, precinct) } else { 0 }
}

spec fn sum_of(swings: [Int], precincts: [Int]) -> Int {
  precincts.sum(precinct => amount_at(swings, precinct))
}

spec fn marked_sum(swings: [Swing], marks: [Bool], precincts: [Int]) -> Int {
  precincts.sum(precinct => amount_if(swings, marks, precinct))
}

spec fn marked_count(marks: [Bool], precincts: [Int]) -> Int {
  precincts.count(precinct => is_marked(marks, precinct))
}

spec fn is_ranked(swings: [Swing], precincts: [Int]) -> Bool {
  every later in 0..precincts.size {
    every earlier in 0..later {
      amount_at(swings, precincts[earlier]) >= amount_at(swings, precincts[later])
    }
  }
}

spec fn outranks(swings: [Int], a: Int, b: Int) -> Bool {
  amount_at(swings, a) > amount_at(swings, b)
    or (amount_at(swings, a) == amount_at(swings, b) and a < b)
}

spec fn is_in_rank_order(swings: [Int], precincts: [Int]) -> Bool {
  every later in 0..precincts.size {
    every earlier in 0..later { not outranks(swings, precincts[later], precincts[earlier]) }
  }
}

spec fn in_rank_order(swings: [Int], precincts: [Int]) -> [Int] {
  opaque

  claim is_permutation(result, precincts) and is_in_rank_order(swings, result)
  decreases precincts.size

  last = precincts.last() else return []
  others = in_rank_order(swings, precincts[..precincts.size - 1])
  place = others.find_where(other => outranks(swings, last, other)) else others.size
  others[..place] + [last] + others[place..]
}

proof fn has_one_rank_order(swings: [Int], sorted: [Int], precincts: [Int]) {
  require is_permutation(sorted, precincts), is_in_rank_order(swings, sorted)
  claim sorted == in_rank_order(swings, precincts)

  permutation_sorted(sorted, in_rank_order(swings, precincts), (a, b) => outranks(swings, a, b))
}

spec fn unlisted_in(is_listed: [Bool]) -> [Int] {
  range_list(0, is_listed.size).filter(precinct => not is_marked(is_listed, precinct))
}

spec fn marked_in(marks: [Bool], precincts: [Int]) -> [Int] {
  precincts.filter(precinct => is_marked(marks, precinct))
}

spec fn unmarked_in(marks: [Bool], precincts: [Int]) -> [Int] {
  precincts.filter(precinct => not is_marked(marks, precinct))
}

proof fn leaders_swing_most(swings: [Swing], is_wrong: [Bool], precincts: [Int], leaders: Int) {
  require is_ranked(swings, precincts)
  require marked_count(is_wrong, precincts) <= leaders <= precincts.size
  claim marked_sum(swings, is_wrong, precincts) <= sum_of(swings, precincts[..leaders])
  decreases precincts.size

  if leaders < precincts.size {
    spec last = precincts.size - 1
    spec fewer = leaders - Int(is_marked(is_wrong, precincts[last]))
    leaders_swing_most(swings, is_wrong, precincts[..last], fewer)
  }
}

proof fn counts_marks(marks: [Bool], size: Int) {
  require 0 <= size <= marks.size
  claim marked_count(marks, range_list(0, size)) == marks[..size].count(mark => mark)
}

// Each precinct makes one mark at most.
pub proof fn marks_are_few(size: Int, precincts: [Int]) {
  require size >= 0
  claim marks_for(size, precincts).count(mark => mark) <= precincts.size
  decreases precincts.size

  if precincts.last() is some(last) {
    spec earlier = precincts[..precincts.size - 1]
    marks_are_few(size, earlier)
  }
}

proof fn are_fewest(swings: [Swing], needed: Int, precincts: [Int], taken: Int) {
  require is_permutation(precincts, range_list(0, swings.size)), is_ranked(swings, precincts)
  require 0 <= taken <= precincts.size
  require sum_of(swings, precincts[..taken]) >= needed
  require taken == 0 or sum_of(swings, precincts[..taken - 1]) < needed
  claim sum_in(swings, marks_for(swings.size, precincts[..taken])) >= needed
  claim falls_short(swings, needed, taken - 1, [])

  spec marks = marks_for(swings.size, precincts[..taken])
  prove marked_sum(swings, marks, precincts[..taken]) == sum_of(swings, precincts[..taken])
  prove marked_sum(swings, marks, precincts[taken..]) >= 0
  prove every is_wrong: [Bool] {
    if is_choice(is_wrong, swings.size, taken - 1, []) { sum_in(swings, is_wrong) < needed }
  } by {
    prove sum_in(swings, is_wrong) == marked_sum(swings, is_wrong, precincts)
    leaders_swing_most(swings, is_wrong, precincts, taken - 1)
  }
}

// Taking the unsealed precincts out of the first `next` leaves the rest in order.
proof fn splits_by_seal(swings: [Swing], is_sealed: [Bool], precincts: [Int], next: Int) {
  require 0 <= next <= precincts.size, is_ranked(swings, precincts)

  spec rest = marked_in(is_sealed, precincts[..next]) + precincts[next..]
  claim is_permutation(unmarked_in(is_sealed, precincts[..next]) + rest, precincts)
  claim is_ranked(swings, rest)

  decreases next

  if next > 0 {
    splits_by_seal(swings, is_sealed, precincts, next - 1)
    spec passed = marked_in(is_sealed, precincts[..next - 1])
    spec before = passed + precincts[next - 1..]
    if is_marked(is_sealed, precincts[next - 1]) {
      prove rest == before
    } else {
      prove rest == before.without(passed.size)
    }
  }
}

proof fn sealed_are_enough(
  swings: [Swing],
  needed: Int,
  most_wrong: Int,
  is_listed: [Bool],
  is_sealed: [Bool],
  precincts: [Int],
  next: Int,
) {
  require is_listed.size == swings.size, is_sealed.size == swings.size, 0 <= next <= precincts.size
  require is_permutation(precincts, unlisted_in(is_listed))

  spec passed = marked_in(is_sealed, precincts[..next])

  require passed.size <= most_wrong, sum_of(swings, passed) >= needed

  claim not falls_short(swings, needed, most_wrong, all_but(is_sealed))

  spec marks = marks_for(swings.size, passed)
  marks_are_few(swings.size, passed)
  prove is_choice(marks, swings.size, most_wrong, all_but(is_sealed))
  prove sum_in(swings, marks) >= marked_sum(swings, marks, unlisted_in(is_listed))
  prove marked_sum(swings, marks, unlisted_in(is_listed)) == marked_sum(swings, marks, precincts)
  prove every precinct in precincts[..next] {
    is_marked(marks, precinct) == is_marked(is_sealed, precinct)
  }

  prove marked_sum(swings, marks, precincts[..next]) == sum_of(swings, passed)
  prove marked_sum(swings, marks, precincts[next..]) >= 0
  prove sum_in(swings, marks) >= needed
}

proof fn rest_falls_short(
  swings: [Swing],
  needed: Int,
  most_wrong: Int,
  is_listed: [Bool],
  more: [Int],
  rest: [Int],
) {
  require is_listed.size == swings.size, most_wrong > 0
  require is_permutation(more + rest, unlisted_in(is_listed)), is_ranked(swings, rest)
  require sum_of(swings, rest[..min(most_wrong, rest.size)]) < needed
  claim falls_short(swings, needed, most_wrong, with_marks(is_listed, more))

  spec precincts = more + rest
  prove every is_wrong: [Bool] {
    if is_choice(is_wrong, swings.size, most_wrong, with_marks(is_listed, more)) {
      sum_in(swings, is_wrong) < needed
    }
  } by {
    counts_marks(is_wrong, swings.size)
    prove sum_in(swings, is_wrong) == marked_sum(swings, is_wrong, unlisted_in(is_listed))
    prove marked_count(is_wrong, unlisted_in(is_listed)) <= most_wrong
    prove marked_count(is_wrong, precincts) <= most_wrong
    prove marked_sum(swings, is_wrong, more) == 0
    prove sum_in(swings, is_wrong) == marked_sum(swings, is_wrong, rest)
    leaders_swing_most(swings, is_wrong, rest, min(most_wrong, rest.size))
  }
}

pub proof fn sums_by_last(amounts: [Int], marks: [Bool]) {
  spec last = amounts.size - 1
  claim sum_in(amounts, marks)
    == if last < 0 {
      0
    } else {
      sum_in(amounts[..last], marks) + if is_marked(marks, last) { amounts[last] } else { 0 }
    }
}

pub proof fn sums_combine(both: [Int], a: Int, first: [Int], b: Int, second: [Int], marks: [Bool]) {
  require first.size == both.size, second.size == both.size
  require every at in 0..both.size { both[at] == a * first[at] + b * second[at] }
  claim sum_in(both, marks) == a * sum_in(first, marks) + b * sum_in(second, marks)
  decreases both.size

  sums_by_last(both, marks)
  if both.size > 0 {
    spec last = both.size - 1
    sums_combine(both[..last], a, first[..last], b, second[..last], marks)
  }
}

// One call's way down its ranking, which is the same whatever is sealed.
spec data Walk { swings: List<Int>, needed: Int, most_wrong: Int, precincts: List<Int> }

spec fn walk_of(swings: [Int], needed: Int, most_wrong: Int, is_listed: [Bool]) -> Walk {
  Walk { swings, needed, most_wrong, precincts: in_rank_order(swings, unlisted_in(is_listed)) }
}

spec fn Walk.reach_after(self, more: [Int]) -> Int {
  end = max(min(more.size + @most_wrong, @precincts.size), 0)
  sum_of(@swings, @precincts[..end]) - sum_of(@swings, more)
}

// The precincts that it lists, out of the first `next`.
spec fn Walk.picks(self, is_sealed: [Bool], next: Int) -> [Int] {
  decreases next

  if next <= 0 or next > @precincts.size { return [] }
  (more, precinct) = (@picks(is_sealed, next - 1), @precincts[next - 1])
  if @has_ended(more, next - 1) or is_marked(is_sealed, precinct) {
    more
  } else {
    more + [precinct]
  }
}

spec fn Walk.has_ended(self, more: [Int], next: Int) -> Bool {
  @reach_after(more) < @needed or next >= min(more.size + @most_wrong, @precincts.size)
}

// What `more_to_list` returns.
pub spec fn additions(
  swings: [Int],
  needed: Int,
  most_wrong: Int,
  is_listed: [Bool],
  is_sealed: [Bool],
) -> [Int]? {
  opaque

  walk = walk_of(swings, needed, most_wrong, is_listed)
  more = walk.picks(is_sealed, walk.precincts.size)
  if walk.reach_after(more) < needed { more } else { none }
}

proof fn walk_ends(walk: Walk, is_sealed: [Bool], next: Int, later: Int) {
  require 0 <= next <= later <= walk.precincts.size,
    walk.has_ended(walk.picks(is_sealed, next), next)
  claim walk.picks(is_sealed, later) == walk.picks(is_sealed, next)
  decreases later

  if later > next { walk_ends(walk, is_sealed, next, later - 1) }
}

pub spec fn has_marks_of(wider: [Bool], marks: [Bool]) -> Bool {
  every precinct, mark in marks { not mark or is_marked(wider, precinct) }
}

proof fn picks_stay(walk: Walk, is_sealed: [Bool], wider: [Bool], next: Int) {
  require has_marks_of(wider, is_sealed), 0 <= next <= walk.precincts.size
  require every precinct in walk.picks(is_sealed, next) { not is_marked(wider, precinct) }
  claim walk.picks(wider, next) == walk.picks(is_sealed, next)
  decreases next

  if next > 0 { picks_stay(walk, is_sealed, wider, next - 1) }
}

pub proof fn additions_stay(
  swings: [Int],
  needed: Int,
  most_wrong: Int,
  is_listed: [Bool],
  is_sealed: [Bool],
  wider: [Bool],
) {
  require has_marks_of(wider, is_sealed)

  spec before = additions(swings, needed, most_wrong, is_listed, is_sealed)

  require before is some(more) and every precinct in more { not is_marked(wider, precinct) }

  claim additions(swings, needed, most_wrong, is_listed, wider) == before

  spec walk = walk_of(swings, needed, most_wrong, is_listed)
  picks_stay(walk, is_sealed, wider, walk.precincts.size)
}
