// Runs the trials on all cores, and tallies what changed.
import masks
import parallel
import ./allocation { Outcome, allocate }
import ./changes { Change }
import ./counts { Counts, Invalid }
import ./batches { Batch, width }
import ./groups { Group }
import ./lanes { Awards, Standing }
import ./miscounts { Miscounts }
import ./plan { Plan }
import ./rules { Rules, Votes }
import ./tally { Alike, Tally }

// Trials are numbered from 1.
pub type TrialNumber = Int where 1 <= it <= 1_000_000_000

// Enough to keep any machine's cores busy.
const parallel_parts = 256

// How far the first plan expects a total to stray. About one trial in 16,000 goes further, for each
// party that's drawn, and is run again.
const usual_deviations = 4.0

// Trials are counted by their outcome, so that each outcome's changes are worked out once. Large
// errors can give every trial its own, so only this many are kept waiting.
const most_outcomes_kept = 1000

// The election as it was reported. Its seats are all filled.
pub type Election {
  pub readonly counts: Counts,
  pub readonly rules: Rules,
  pub readonly totals: List<Votes>,
  pub readonly outcome: Outcome,
}

pub fn Election.new(take counts: Counts, take rules: Rules) -> Election {
  totals = counts.totals()
  outcome = allocate(rules, totals)
  if not outcome.is_qualified.has(true) {
    fail Invalid { message: "no party qualifies for a seat, so there's no result to test" }
  }

  Election { counts, rules, totals, outcome }
}

pub fn Election.changes_in(self, trial: Outcome) -> List<Change> {
  changes.between(@rules, @totals, @outcome, trial)
}

pub fn run(election: Election, miscounts: Miscounts, trials: TrialNumber) -> Tally {
  run_by(Plan.quickest(election.rules, miscounts, usual_deviations), election, miscounts, trials)
}

fn run_by(plan: Plan, election: Election, miscounts: Miscounts, trials: TrialNumber) -> Tally {
  var results = run_in_parts(election, plan, :first(trials))
  if not results.strays.is_empty() {
    safe_plan = Plan.without_limits(election.rules, miscounts)
    results.tally.merge(run_in_parts(election, safe_plan, :listed(results.strays)).tally)
  }

  results.tally.put_in_order()
  results.tally
}

// Some trials' numbers, in increasing order.
type Trials = first(Int) | listed([u32])

fn Trials.count(self) -> Int {
  match self {
    :first(count) => count
    :listed(numbers) => numbers.size
  }
}

// Returns the numbers from this position on. Lanes past the last have numbers that mean nothing.
simd fn Trials.batch_at(self, start: Int) -> Batch {
  match self {
    :first(_) => batches.counting_from(u32(start + 1))
    :listed(numbers) => batches.filled_by(lane => numbers.get(start + lane) else 0)
  }
}

// `strays` are the trials that broke a plan's limits, which the tally leaves out.
data Results { tally: Tally = Tally {}, strays: List<u32> = [] }

fn run_in_parts(election: Election, plan: Plan, trials: Trials) -> Results {
  bounds = part_bounds(trials.count().ceil_div(width))
  parallel.fold(
    bounds.size - 1,
    bounds.size - 1,
    Results {},
    (edit results, part) => {
      end = min(bounds[part + 1] * width, trials.count())
      run_part(election, plan, trials, bounds[part] * width, end, edit results)
    },
    (edit results, take later) => {
      results.tally.merge(later.tally)
      results.strays.extend(later.strays)
    },
  )
}

// Runs the trials at the positions from `start` up to `end`.
fn run_part(
  election: Election,
  plan: Plan,
  trials: Trials,
  start: Int,
  end: Int,
  edit results: Results,
) {
  var group = Group.new(plan), awards = Awards.new(election.rules, plan.outlook)
  var numbers = List<Batch>(), seen = Map<List<Standing>, Alike>(), standings = List<Standing>()
  group_width = group.best_size() * width
  for group_start in start..end by group_width {
    numbers.clear()
    for at in group_start..min(group_start + group_width, end) by width {
      numbers.push(trials.batch_at(at))
    }

    group.draw(numbers)
    for batch, number in numbers {
      in_use = batches.every_lane >> max(group_start + (batch + 1) * width - end, 0)
      var left = in_use & group.within_limits(batch)
      batches.each_lane(in_use ^ left, lane => results.strays.push(batches.at(number, lane)))
      awards.allocate(group.party_totals(batch))
      while left != 0 {
        lane = masks.first_set_bit(left)
        alike = awards.lanes_like(lane) & left
        awards.read_standings(lane, edit standings)
        edit so_far =
          seen.get_or_insert(standings, Alike { trials: 0, first: batches.at(number, lane) })
        so_far.trials += alike.count_ones()
        left ^= alike
      }

      if seen.size > most_outcomes_kept {
        tally_outcomes(election, plan, edit seen, edit results.tally)
      }
    }
  }

  tally_outcomes(election, plan, edit seen, edit results.tally)
}

// Empties `seen` into the tally.
fn tally_outcomes(
  election: Election,
  plan: Plan,
  edit seen: Map<List<Standing>, Alike>,
  edit tally: Tally,
) {
  for standings, alike in seen {
    outcome = lanes.outcome_of(election.rules, plan.outlook, standings)
    tally.add(alike, outcome, election.changes_in(outcome))
  }

  seen.clear()
}

// Divides the batches into parts, and returns where each starts and the last ends. The parts shrink
// toward the end, so that the cores finish together.
fn part_bounds(batch_count: Int) -> List<Int> {
  largest = max(batch_count / parallel_parts, groups.most_batches)
  var bounds: List<Int> = [0], done = 0
  while done < batch_count {
    done += min((batch_count - done).ceil_div(8), largest)
    bounds.push(done)
  }

  bounds
}
