// Restates the calls' figures, from swings to the counts that errors could give.
part of calls

// The swings of no `most_wrong` unlisted precincts add up to enough to turn the contest.
pub spec fn holds(limits: Limits, contest: Contest, most_wrong: Int, is_listed: [Bool]) -> Bool {
  needed = exact_swing_to_turn(limits.election, contest)
  falls_short(limits.exact_swings(contest), needed, most_wrong, is_listed)
}

// Nor do those of all the precincts.
pub spec fn is_safe(limits: Limits, contest: Contest) -> Bool {
  limits.exact_swings(contest).sum() < exact_swing_to_turn(limits.election, contest)
}

pub spec fn has_figure(limits: Limits, call: Call) -> Bool {
  holds(limits, call.contest, call.figure - 1, [])
    and not holds(limits, call.contest, call.figure, [])
}

spec fn are_enough(limits: Limits, contest: Contest, precincts: [Int]) -> Bool {
  swings = limits.exact_swings(contest)
  sum_in(swings, marks_for(swings.size, precincts)) >= exact_swing_to_turn(limits.election, contest)
}

proof fn finds_figure(limits: Limits, contest: Contest, precincts: [Int]) {
  require are_enough(limits, contest, precincts)
  claim not holds(limits, contest, precincts.size, [])

  spec swings = limits.exact_swings(contest)
  ranking.marks_are_few(swings.size, precincts)
  prove ranking.is_choice(marks_for(swings.size, precincts), swings.size, precincts.size, [])
}

// Fewer errors, or a longer list, can't turn what more couldn't.
pub proof fn still_holds(
  limits: Limits,
  contest: Contest,
  more: Int,
  shorter: [Bool],
  fewer: Int,
  longer: [Bool],
) {
  require holds(limits, contest, more, shorter), fewer <= more
  require every precinct, is_listed in shorter {
    if is_listed { ranking.is_marked(longer, precinct) }
  }

  claim holds(limits, contest, fewer, longer)
}

pub proof fn stays_unturned(
  limits: Limits,
  contest: Contest,
  most_wrong: Int,
  is_listed: [Bool],
  votes: [List<Votes>],
) {
  spec counts = limits.election.counts

  require is_contest(limits.election, contest), holds(limits, contest, most_wrong, is_listed)
  require is_within_limits(counts, votes)
  require ranking.is_choice(
    wrong_precincts(counts, votes),
    counts.names.size,
    most_wrong,
    is_listed,
  )

  claim not turns(limits.election, contest, totals_of(counts, votes))

  if turns(limits.election, contest, totals_of(counts, votes)) {
    swings.turning_takes_swing(limits, contest, votes)
  }
}

proof fn figure_is_least(limits: Limits, call: Call) {
  spec counts = limits.election.counts

  require is_contest(limits.election, call.contest), has_figure(limits, call)

  claim takes_its_figure(limits.election, call)

  prove every votes: [List<Votes>] {
    if is_within_limits(counts, votes)
        and wrong_precincts(counts, votes).count(wrong => wrong) < call.figure {
      not turns(limits.election, call.contest, totals_of(counts, votes))
    }
  } by {
    stays_unturned(limits, call.contest, call.figure - 1, [], votes)
  }
}

proof fn example_turns(limits: Limits, call: Call, precincts: [Int], votes: [List<Votes>]) {
  spec counts = limits.election.counts
  spec marks = marks_for(counts.names.size, precincts)

  require is_contest(limits.election, call.contest), has_figure(limits, call)
  require are_enough(limits, call.contest, precincts),
    holds(limits, call.contest, precincts.size - 1, [])
  require limits.is_leaning(call.contest, marks, votes)

  claim is_within_limits(counts, votes)
    and turns(limits.election, call.contest, totals_of(counts, votes))
    and wrong_precincts(counts, votes).count(wrong => wrong) == call.figure

  if precincts.size > call.figure {
    still_holds(limits, call.contest, precincts.size - 1, [], call.figure, [])
  }

  ranking.marks_are_few(counts.names.size, precincts)
  swings.leaning_turns(limits, call.contest, marks, votes)
  figure_is_least(limits, call)
}
