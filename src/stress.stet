// Runs the trials on all cores, and tallies what changed.
import parallel
import ./allocation { Outcome, allocate }
import ./changes { Change, Holder }
import ./counts { Counts, Invalid }
import ./batches { width }
import ./lanes
import ./plan { Plan }
import ./miscounts { Miscounts }
import ./rules { Rules, Votes }

// Trials are numbered from 1.
pub type TrialNumber = Int where 1 <= it <= 1_000_000_000

// Enough to keep any machine's cores busy.
const parallel_parts = 256

// How many batches take turns on each block of counts, at most.
const batches_per_group = 32

// The election as it was reported. Its seats are all filled.
pub type Election {
  pub readonly counts: Counts,
  pub readonly rules: Rules,
  pub readonly totals: List<Votes>,
  pub readonly outcome: Outcome,
}

pub fn Election.new(take counts: Counts, take rules: Rules) -> Election {
  totals = counts.totals()
  outcome = allocate(rules, totals)
  if not outcome.is_qualified.has(true) {
    fail Invalid { message: "no party qualifies for a seat, so there's no result to test" }
  }

  Election { counts, rules, totals, outcome }
}

pub fn Election.changes_in(self, trial: Outcome) -> List<Change> {
  changes.between(@rules, @totals, @outcome, trial)
}

// The best example moves the fewest seats, and is the earliest of those.
pub data Example { seats_moved: Size, trial: Int }
Example is Ordered

pub data Occurrences { trials: Int, example: Example }

// Every number here is a count of trials.
pub data Tally {
  trials: Int = 0,
  changed: Int = 0,
  tied: Int = 0,
  by_seat: Map<Holder, Int> = Map(),
  by_change: Map<Change, Occurrences> = Map(),
}

pub fn run(election: Election, miscounts: Miscounts, trials: TrialNumber) -> Tally {
  plan = Plan.new(miscounts)
  bounds = part_bounds(trials.ceil_div(width))
  parallel.fold(
    bounds.size - 1,
    bounds.size - 1,
    Tally {},
    (edit tally, part) => {
      for group in bounds[part]..bounds[part + 1] by batches_per_group {
        numbers = List.filled_by(min(batches_per_group, bounds[part + 1] - group), batch => {
          batches.filled_by(lane => u32(1 + (group + batch) * width + lane))
        })

        for batch, totals in plan.draw_totals(numbers) {
          for row in 0..batches.rows {
            // allow(slow-guard): it's one pass over the totals, and each seat takes another.
            outcomes = lanes.allocate(election.rules, totals.map(total => total[row]))
            for lane, outcome in outcomes {
              trial = Int(numbers[batch][row][lane])
              if trial <= trials { tally.add(election, trial, outcome) }
            }
          }
        }
      }
    },
    (edit tally, take later) => tally.merge(later),
  )
}

// Divides the batches into parts, and returns where each starts and the last ends. The parts shrink
// toward the end, so that the cores finish together.
fn part_bounds(batch_count: Int) -> List<Int> {
  largest = max(batch_count / parallel_parts, batches_per_group)
  var bounds: List<Int> = [0], done = 0
  while done < batch_count {
    done += min((batch_count - done).ceil_div(8), largest)
    bounds.push(done)
  }

  bounds
}

fn Tally.add(edit self, election: Election, trial: Int, outcome: Outcome) {
  @trials += 1
  if outcome.tied_seats > 0 { @tied += 1 }
  if outcome == election.outcome { return }

  // A party can cross its threshold without moving any seat.
  var found = election.changes_in(outcome)
  if found.is_empty() { return }
  @changed += 1
  example = Example { seats_moved: found.size, trial }

  // A tie for several seats is listed once for each, but a trial only counts once.
  found.dedup()
  for at, change in found {
    if at == 0 or change.from != found[at - 1].from { @by_seat.increment(change.from) }
    @add_change(change, Occurrences { trials: 1, example })
  }
}

fn Tally.merge(edit self, other: Tally) {
  @trials += other.trials
  @changed += other.changed
  @tied += other.tied
  for seat, trials in other.by_seat { @by_seat.get_or_insert(seat, 0) += trials }
  for change, occurrences in other.by_change { @add_change(change, occurrences) }
}

fn Tally.add_change(edit self, change: Change, more: Occurrences) {
  edit seen = @by_change.get_or_insert(change, Occurrences { ..more, trials: 0 })
  seen.trials += more.trials
  if more.example < seen.example { seen.example = more.example }
}
