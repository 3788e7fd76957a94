import ./allocation { Seat }
import ./counts_file
import ./miscounts
import ./samples { SmallRules, SmallVotes, dhondt, model_outcome, small_election, uneven_election }
import ./tally { Example, Occurrences }

// Runs one trial at a time, allocates it by the model, and counts from the full list of results.
fn plain_run(election: Election, miscounts: Miscounts, trials: Int) -> Tally {
  outcomes =
    List.filled_by(trials, at => model_outcome(election.rules, miscounts.trial(at + 1).totals))
  found = outcomes.map(outcome => election.changes_in(outcome))
  var tally = Tally {
    trials,
    changed: found.count(list => list.size > 0),
    tied: outcomes.count(outcome => outcome.is_tied.has(true)),
  }

  for change in Set.of(found.flatten()) {
    tally.by_seat[change.from] = found.count(list => list.any(other => other.from == change.from))
    at = found.find_min_by(list => (not list.has(change), list.size)) else panic("there's a trial")
    first = found.find_where(list => list.has(change)) else panic("there's a trial")
    tally.by_change[change] = Occurrences {
      trials: found.count(list => list.has(change)),
      example: Example { seats_moved: found[at].size, trial: at + 1 },
      first: (first + 1, found[first].find(change) else panic("it's there")),
    }
  }

  tally
}

// The order of the maps decides the order of the report.
fn expect_same(tally: Tally, plain: Tally) {
  expect tally == plain
  expect tally.by_seat.keys() == plain.by_seat.keys()
    and tally.by_change.keys() == plain.by_change.keys()
}

type FewTrials = Int where 1 <= it <= 150

test "the tally is that of plain trials" (
  small: SmallRules,
  votes: SmallVotes,
  trials: FewTrials,
  seed: Int,
) {
  election = small_election(small, votes, each(10, 100)) else return
  miscounts = Miscounts.new(election.counts, seed)
  expect_same(run(election, miscounts, trials), plain_run(election, miscounts, trials))
}

test "so it is when counts are left undrawn and many trials stray" (small: SmallRules, seed: Int) {
  election = uneven_election(small, seed) else return
  miscounts = Miscounts.new(election.counts, seed)
  schedules = Schedules.new(election.rules, miscounts, each(0.5, usual_deviations))
  expect_same(run_by(schedules, election, 70), plain_run(election, miscounts, 70))
}

test "changes keep their order when the first of them are in trials that strayed" {
  rows = List.filled_by(16, name => "{name},500,500,499,475\n").join("")
  election = Election.new(counts_file.parse("precinct,A,B,C,D\n{rows}", 5), dhondt(4, 1))
  miscounts = Miscounts.new(election.counts, each(1..4))
  schedules = Schedules.new(election.rules, miscounts, 0.7)
  expect schedules.fallback is not none
  expect_same(run_by(schedules, election, 200), plain_run(election, miscounts, 200))
}

test "with no errors, every trial gives the original result" (
  small: SmallRules,
  votes: SmallVotes,
  seed: Int,
) {
  election = small_election(small, votes, 0) else return
  tied = if election.outcome.tied_seats > 0 { 40 } else { 0 }
  expect run(election, Miscounts.new(election.counts, seed), 40) == Tally { trials: 40, tied }
}

test "changes come up as often as the error model says" {
  // Both reaches are almost exactly 1. Of the nine pairs of errors, Blue wins in one and ties in
  // two.
  election = Election.new(counts_file.parse("precinct,Red,Blue\nA,100,99", 1.0050), dhondt(2, 1))
  tally = run(election, Miscounts.new(election.counts, 1), 9000)
  expect 2850 < tally.changed < 3150 and 1880 < tally.tied < 2120
  expect tally.by_seat == Map.of_pairs([(Holder.party(Seat { party: 0, held: 0 }), tally.changed)])
}
