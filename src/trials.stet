// Runs the trials on all cores, and tallies what changed.
part proofs/trials

import masks
import parallel
import ./allocation { Outcome, is_allocation }
import ./batches { Batch, LaneSet, width }
import ./changes { Holder, has_same_seats, holds_only_in }
import ./draws { floats_round_to_nearest }
import ./election { Election }
import ./groups { Group }
import ./lanes { Awards, Standing, meant_outcome, stands_for }
import ./miscounts { Generator, Miscounts, trial_totals }
import ./outlook { Outlook }
import ./schedule { Schedule, Schedules }
import ./tally { Alike, Event, Tally }
import ./units { Votes }

// Trials are numbered from 1.
pub type TrialNumber = Int where 1 <= it <= 1_000_000_000

// Enough to keep any machine's cores busy.
const parallel_parts = 64

// A part takes at most one of this many shares of the batches that are left. So the parts shrink
// toward the end, and up to about this many cores finish together. It affects only speed.
const shares_of_rest = 8

// How far the first schedule expects a total to stray. About one trial in 700 goes further, for
// each party that's drawn, and is run again.
const usual_deviations = 3.2

// Trials are counted by their outcome, so that each outcome's changes are worked out once. Large
// errors can give every trial its own, so only about this many standings are kept waiting.
const most_standings_kept = 10_000

// What it means for a trial with this outcome to count toward an event.
pub spec fn shows(election: Election, event: Event, outcome: Outcome) -> Bool {
  opaque

  match event {
    :trial => true
    :tie => outcome.tied_seats > 0
    :any_change => not has_same_seats(election.outcome, outcome)
    :loss(holder) => holds_only_in(election.outcome, outcome, holder)
    :change(change) => election.changes_in(outcome).has(change)
  }
}

// The event happens when all of a trial's counts are drawn and allocated the plain way. Only one
// outcome is an allocation of them, and it's the one that `allocate` returns.
pub spec fn happens(election: Election, event: Event, seed: Int, trial: Int) -> Bool {
  opaque

  every outcome: Outcome {
    if is_allocation(election.rules, votes_in(election, seed, trial), outcome) {
      shows(election, event, outcome)
    }
  }
}

pub spec fn votes_in(election: Election, seed: Int, trial: Int) -> [Votes] {
  trial_totals(election.counts, Generator.new(seed, trial))
}

pub fn run(election: Election, miscounts: Miscounts, trials: TrialNumber) -> Tally {
  proved require identical(miscounts.counts, election.counts)

  // Every trial is counted once, for just what happens in it.
  claim if floats_round_to_nearest() {
    every event: Event {
      result.count(event)
        == range_list(1, trials + 1).count(trial => happens(election, event, miscounts.seed, trial))
    }
  }

  // No seat looks safe if any trial takes it away.
  claim if floats_round_to_nearest() {
    result.trials == trials and every holder: Holder {
      every trial in 1..=trials {
        if happens(election, :loss(holder), miscounts.seed, trial) { result.by_seat.has(holder) }
      }
    }
  }

  tally = run_by(Schedules.new(election.rules, miscounts, usual_deviations), election, trials)
  proof if floats_round_to_nearest() { misses_nothing(election, miscounts.seed, trials, tally) }
  tally
}

// With no errors, every trial gives the original result.
pub proof fn exact_counts_change_nothing(election: Election, seed: Int, trial: TrialNumber) {
  require every column in election.counts.columns {
    every kind in column.entries() { kind.rate() == 0 }
  }

  claim every event: Event {
    happens(election, event, seed, trial) == shows(election, event, election.outcome)
  }

  claim not happens(election, :any_change, seed, trial)

  miscounts.exact_counts_stay(election.counts, Generator.new(seed, trial))
  prove every event: Event {
    happens(election, event, seed, trial) == shows(election, event, election.outcome)
  } by {
    outcome_decides(election, event, seed, trial, election.outcome)
  }
}

fn run_by(schedules: Schedules, election: Election, trials: TrialNumber) -> Tally {
  spec seed = schedules.first.seed
  proved require can_use(election, schedules)
  claim if floats_round_to_nearest() {
    every event: Event {
      result.count(event) == Trials.all.times(election, event, seed, trials)
    }
  }

  var results = run_in_parts(election, schedules.first, schedules.safe(), :all, trials)
  strays = results.strays
  rerun = run_in_parts(election, schedules.safe(), schedules.safe(), :listed(strays), strays.size)
  results.tally.merge(rerun.tally)
  results.tally.put_in_order()
  results.tally
}

// Some trials' numbers, in increasing order.
type Trials = all | listed([u32])

// Returns the numbers from this position on. Lanes past the last have numbers that mean nothing.
simd fn Trials.batch_at(self, start: Int) -> Batch {
  claim @has_batch(start, result)

  match self {
    :all => batches.counting_from(u32(start + 1))
    :listed(numbers) => batches.filled_by(lane => numbers.get(start + lane) else 0)
  }
}

// `strays` are the trials that broke a schedule's tolerances, which the tally leaves out.
data Results { tally: Tally = Tally {}, strays: List<u32> = [] }

// Divides the first `count` of the trials among the cores.
fn run_in_parts(
  election: Election,
  schedule: Schedule,
  safe: Schedule,
  trials: Trials,
  count: Size,
) -> Results {
  proved require can_use_both(election, schedule, safe)
  claim result.accounts_for(election, schedule, trials, 0, count)

  bounds = part_bounds(count)
  parts = parallel.filled_by(
    bounds.size - 1,
    at => run_part(election, schedule, safe, trials, bounds[at], bounds[at + 1]),
  )

  var results = Results {}
  for at, part in parts {
    invariant results.accounts_for(election, schedule, trials, 0, bounds[at])

    results.tally.merge(part.tally)
    results.strays.extend(part.strays)
  }

  results
}

// Divides the trials into parts of whole batches, and returns where each starts and the last ends.
fn part_bounds(count: Size) -> List<Size> {
  claim result.size > 0 and result[0] == 0 and result[result.size - 1] == count
  claim every at in 1..result.size { result[at - 1] < result[at] }

  largest = max(count.ceil_div(width) / parallel_parts, groups.most_batches)
  var bounds: List<Size> = [0], done = 0
  while done < count {
    done = min(done + min((count - done).ceil_div(shares_of_rest * width), largest) * width, count)
    bounds.push(done)
  }

  bounds
}

// Runs the trials at the positions from `start` up to `end`.
fn run_part(
  election: Election,
  schedule: Schedule,
  safe: Schedule,
  trials: Trials,
  start: Size,
  end: Size,
) -> Results {
  proved require can_use_both(election, schedule, safe), start <= end
  claim result.accounts_for(election, schedule, trials, start, end)

  var results = run_schedule(election, schedule, trials, start, end)

  // A few strays wait for those of other parts, so that they don't take a batch to themselves.
  if results.strays.size >= width / 2 {
    strays = replace(edit results.strays, [])
    results.tally.merge(run_schedule(election, safe, :listed(strays), 0, strays.size).tally)
  }

  results
}

// The trials that have each list of standings, and aren't in a tally yet.
type Seen = Map<List<Standing>, Alike>

fn run_schedule(
  election: Election,
  schedule: Schedule,
  trials: Trials,
  start: Size,
  end: Size,
) -> Results {
  proved require can_run(election, schedule), start <= end
  claim result.accounts_for(election, schedule, trials, start, end)

  var group = Group.new(schedule), awards = Awards.new(election.rules, schedule.outlook)
  var numbers = List<Batch>(), standings = List<Standing>(), seen = Seen(), results = Results {}
  group_width = group.best_size() * width
  var done: Int = start
  while done < end {
    invariant identical(group.schedule, schedule)
      and awards.rules == election.rules
      and awards.outlook == schedule.outlook
    invariant start <= done <= end
    invariant results.accounts_with(seen, election, schedule, trials, start, done)

    group_start = done
    numbers.clear()
    for batch in 0..min(end - group_start, group_width).ceil_div(width) {
      invariant numbers.size == batch
      invariant every at, number in numbers { trials.has_batch(group_start + at * width, number) }

      numbers.push(trials.batch_at(group_start + batch * width))
    }

    group.draw(numbers)
    for batch, number in numbers {
      invariant awards.rules == election.rules and awards.outlook == schedule.outlook
      invariant done == min(group_start + batch * width, end)
      invariant results.accounts_with(seen, election, schedule, trials, start, done)

      count = min(end - done, width)
      in_use = batches.first_lanes(count)
      within = batches.in_both(in_use, group.within_tolerances(batch))
      strayed = batches.without(in_use, within)
      add_numbers(number, strayed, edit results.strays)
      awards.allocate(group.party_totals(batch))
      note_standings(awards, number, within, edit standings, edit seen)
      proof counts_batch(
        election, awards, schedule.seed, trials, done, count, number, within, strayed,
      )
      done += count
      if seen.size * schedule.outlook.contenders.size > most_standings_kept {
        tally_outcomes(election, schedule, edit seen, edit results.tally)
      }
    }
  }

  tally_outcomes(election, schedule, edit seen, edit results.tally)
  results
}

inline fn add_numbers(numbers: Batch, set: LaneSet, edit list: List<u32>) {
  claim list == old list + numbers_in(numbers, set, width)

  var left = set
  spec var next = 0
  while left != 0 {
    invariant 0 <= next <= width and list == old list + numbers_in(numbers, set, next)
    invariant every lane in 0..width {
      has_bit(left, lane) == (lane >= next and has_bit(set, lane))
    }

    lane = masks.first_set_bit(left)
    proof skips_lanes(numbers, set, next, lane)
    list.push(batches.at(numbers, lane))
    left = masks.clear_first_set_bit(left)
    spec next = lane + 1
  }

  proof skips_lanes(numbers, set, next, width)
}

// Counts the lanes of the set by their standings. `standings` is only a place to work in.
inline fn note_standings(
  awards: Awards,
  numbers: Batch,
  set: LaneSet,
  edit standings: List<Standing>,
  edit seen: Seen,
) {
  claim every election: Election {
    every event: Event {
      waiting(election, awards.outlook, event, seen)
        == waiting(election, awards.outlook, event, old seen)
          + lanes_showing(election, awards, event, set, width)
    }
  }

  var left = set
  while left != 0 {
    invariant every election: Election {
      every event: Event {
        waiting(election, awards.outlook, event, seen)
            + lanes_showing(election, awards, event, left, width)
          == waiting(election, awards.outlook, event, old seen)
            + lanes_showing(election, awards, event, set, width)
      }
    }

    lane = masks.first_set_bit(left)
    alike = batches.in_both(awards.lanes_like(lane), left)
    awards.read_standings(lane, edit standings)
    add_alike(
      standings,
      Alike { trials: batches.size(alike), first: batches.at(numbers, lane) },
      edit seen,
    )
    rest = batches.without(left, alike)
    proof takes_alike(awards, standings, left, alike, rest)
    left = rest
  }

  proof takes_none(awards)
}

inline fn add_alike(standings: [Standing], alike: Alike, edit seen: Seen) {
  claim every election: Election {
    every outlook: Outlook {
      every event: Event {
        waiting(election, outlook, event, seen)
          == waiting(election, outlook, event, old seen)
            + if means(election, outlook, event, standings) { alike.trials } else { 0 }
      }
    }
  }

  seen.get_or_insert(standings, Alike { ..alike, trials: 0 }).trials += alike.trials
}

// Empties `seen` into the tally.
fn tally_outcomes(election: Election, schedule: Schedule, edit seen: Seen, edit tally: Tally) {
  proved require schedule.outlook.is_for(election.rules)
  claim seen.size == 0
  claim every event: Event {
    tally.count(event)
      == (old tally).count(event) + waiting(election, schedule.outlook, event, old seen)
  }

  for standings, alike in seen {
    invariant every event: Event {
      tally.count(event) + waiting_in(election, schedule.outlook, event, _rest.entry_list())
        == (old tally).count(event) + waiting(election, schedule.outlook, event, seen)
    }

    outcome = lanes.outcome_of(election.rules, schedule.outlook, standings)
    found = election.changes_in(outcome)
    prove every event: Event {
      event.is_in(outcome, found) == shows(election, event, outcome)
    }

    tally.add(alike, outcome, found)
  }

  seen.clear()
}
