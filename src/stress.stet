// Runs the trials on all cores, and tallies what changed.
import masks
import parallel
import ./allocation { Outcome, allocate }
import ./changes { Change }
import ./counts { Counts, Invalid }
import ./batches { Batch, width }
import ./groups { Group }
import ./lanes { Awards, Standing }
import ./miscounts { Miscounts }
import ./plan { Plan, Plans }
import ./rules { Rules, Votes }
import ./tally { Alike, Tally }

// Trials are numbered from 1.
pub type TrialNumber = Int where 1 <= it <= 1_000_000_000

// Enough to keep any machine's cores busy.
const parallel_parts = 64

// How far the first plan expects a total to stray. About one trial in 700 goes further, for each
// party that's drawn, and is run again.
const usual_deviations = 3.2

// Trials are counted by their outcome, so that each outcome's changes are worked out once. Large
// errors can give every trial its own, so only about this many standings are kept waiting.
const most_standings_kept = 10_000

// The election as it was reported. Its seats are all filled.
pub type Election {
  pub readonly counts: Counts,
  pub readonly rules: Rules,
  pub readonly totals: List<Votes>,
  pub readonly outcome: Outcome,
}

pub fn Election.new(take counts: Counts, take rules: Rules) -> Election {
  totals = counts.totals()
  outcome = allocate(rules, totals)
  if not outcome.is_qualified.has(true) {
    fail Invalid { message: "no party qualifies for a seat, so there's no result to test" }
  }

  Election { counts, rules, totals, outcome }
}

pub fn Election.changes_in(self, trial: Outcome) -> List<Change> {
  changes.between(@rules, @totals, @outcome, trial)
}

pub fn run(election: Election, miscounts: Miscounts, trials: TrialNumber) -> Tally {
  run_by(Plans.new(election.rules, miscounts, usual_deviations), election, trials)
}

fn run_by(plans: Plans, election: Election, trials: TrialNumber) -> Tally {
  proved require plans.first.outlook.is_for(election.rules)
  proved require if plans.fallback is some(fallback) { fallback.outlook.is_for(election.rules) }

  var results = in_parts(trials, (start, end, edit part) => {
    run_part(election, plans.first, :all, start, end, edit part)

    // A few strays wait for those of other parts, so that they don't take a batch to themselves.
    if part.strays.size >= width / 2 {
      strays = replace(edit part.strays, [])
      run_strays(election, plans, strays, 0, strays.size, edit part)
    }
  })

  strays = results.strays
  rerun = in_parts(
    strays.size,
    (start, end, edit part) => run_strays(election, plans, strays, start, end, edit part),
  )
  results.tally.merge(rerun.tally)
  results.tally.put_in_order()
  results.tally
}

fn run_strays(
  election: Election,
  plans: Plans,
  strays: [u32],
  start: Int,
  end: Int,
  edit results: Results,
) {
  proved require if plans.fallback is some(fallback) { fallback.outlook.is_for(election.rules) }

  fallback = plans.fallback else panic("only a plan with limits has strays")
  run_part(election, fallback, :listed(strays), start, end, edit results)
}

// Some trials' numbers, in increasing order.
type Trials = all | listed([u32])

// Returns the numbers from this position on. Lanes past the last have numbers that mean nothing.
simd fn Trials.batch_at(self, start: Int) -> Batch {
  match self {
    :all => batches.counting_from(u32(start + 1))
    :listed(numbers) => batches.filled_by(lane => numbers.get(start + lane) else 0)
  }
}

// `strays` are the trials that broke a plan's limits, which the tally leaves out.
data Results { tally: Tally = Tally {}, strays: List<u32> = [] }

// Divides `count` trials among the cores, and passes `run` the start and end of each part.
inline fn in_parts(count: Int, run: pure fn(Int, Int, edit Results)) -> Results {
  bounds = part_bounds(count.ceil_div(width))
  parallel.fold(
    bounds.size - 1,
    bounds.size,
    Results {},
    (edit results, part) => run(
      bounds[part] * width,
      min(bounds[part + 1] * width, count),
      edit results,
    ),
    (edit results, take later) => {
      results.tally.merge(later.tally)
      results.strays.extend(later.strays)
    },
  )
}

// Runs the trials at the positions from `start` up to `end`.
fn run_part(
  election: Election,
  plan: Plan,
  trials: Trials,
  start: Int,
  end: Int,
  edit results: Results,
) {
  proved require plan.outlook.is_for(election.rules)

  var group = Group.new(plan), awards = Awards.new(election.rules, plan.outlook)
  var numbers = List<Batch>(), seen = Map<List<Standing>, Alike>(), standings = List<Standing>()
  group_width = group.best_size() * width
  for group_start in start..end by group_width {
    numbers.clear()
    for at in group_start..min(group_start + group_width, end) by width {
      numbers.push(trials.batch_at(at))
    }

    group.draw(numbers)
    for batch, number in numbers {
      in_use = batches.every_lane >> max(group_start + (batch + 1) * width - end, 0)
      var left = in_use & group.within_limits(batch)
      batches.each_lane(in_use ^ left, lane => results.strays.push(batches.at(number, lane)))
      awards.allocate(group.party_totals(batch))
      while left != 0 {
        lane = masks.first_set_bit(left)
        alike = awards.lanes_like(lane) & left
        awards.read_standings(lane, edit standings)
        edit so_far =
          seen.get_or_insert(standings, Alike { trials: 0, first: batches.at(number, lane) })
        so_far.trials += alike.count_ones()
        left ^= alike
      }

      if seen.size * plan.outlook.contenders.size > most_standings_kept {
        tally_outcomes(election, plan, edit seen, edit results.tally)
      }
    }
  }

  tally_outcomes(election, plan, edit seen, edit results.tally)
}

// Empties `seen` into the tally.
fn tally_outcomes(
  election: Election,
  plan: Plan,
  edit seen: Map<List<Standing>, Alike>,
  edit tally: Tally,
) {
  proved require plan.outlook.is_for(election.rules)

  for standings, alike in seen {
    outcome = lanes.outcome_of(election.rules, plan.outlook, standings)
    tally.add(alike, outcome, election.changes_in(outcome))
  }

  seen.clear()
}

// Divides the batches into parts, and returns where each starts and the last ends. The parts shrink
// toward the end, so that the cores finish together.
fn part_bounds(batch_count: Int) -> List<Int> {
  largest = max(batch_count / parallel_parts, groups.most_batches)
  var bounds: List<Int> = [0], done = 0
  while done < batch_count {
    done += min((batch_count - done).ceil_div(8), largest)
    bounds.push(done)
  }

  bounds
}
