// Runs the trials on all cores, and tallies what changed.
import masks
import parallel
import ./allocation { Outcome, allocate }
import ./changes { Change }
import ./counts { Counts, Invalid }
import ./batches { width }
import ./lanes { Awards, Standing }
import ./miscounts { Miscounts }
import ./plan { Group, Plan }
import ./rules { Rules, Votes }
import ./tally { Alike, Tally }

// Trials are numbered from 1.
pub type TrialNumber = Int where 1 <= it <= 1_000_000_000

// Enough to keep any machine's cores busy.
const parallel_parts = 256

// How many batches take turns on each block of counts, at most.
const batches_per_group = 32

// Trials are counted by their outcome, so that each outcome's changes are worked out once. Large
// errors can give every trial its own, so only this many are kept waiting.
const most_outcomes_kept = 1000

// The election as it was reported. Its seats are all filled.
pub type Election {
  pub readonly counts: Counts,
  pub readonly rules: Rules,
  pub readonly totals: List<Votes>,
  pub readonly outcome: Outcome,
}

pub fn Election.new(take counts: Counts, take rules: Rules) -> Election {
  totals = counts.totals()
  outcome = allocate(rules, totals)
  if not outcome.is_qualified.has(true) {
    fail Invalid { message: "no party qualifies for a seat, so there's no result to test" }
  }

  Election { counts, rules, totals, outcome }
}

pub fn Election.changes_in(self, trial: Outcome) -> List<Change> {
  changes.between(@rules, @totals, @outcome, trial)
}

pub fn run(election: Election, miscounts: Miscounts, trials: TrialNumber) -> Tally {
  plan = Plan.new(election.rules, miscounts)
  bounds = part_bounds(trials.ceil_div(width))
  parallel.fold(
    bounds.size - 1,
    bounds.size - 1,
    Tally {},
    (edit tally, part) => {
      first = 1 + bounds[part] * width
      run_trials(
        election,
        plan,
        min(bounds[part + 1] * width, trials) + 1 - first,
        at => u32(first + at),
        edit tally,
      )
    },
    (edit tally, take later) => tally.merge(later),
  )
}

// Runs `count` trials, whose numbers increase. A last batch's spare lanes repeat the last trial.
inline fn run_trials(
  election: Election,
  plan: Plan,
  count: Int,
  number_at: fn(Int) -> u32,
  edit tally: Tally,
) {
  var group = Group.new(plan), awards = Awards.new(election.rules, plan.outlook)
  var seen = Map<List<Standing>, Alike>(), standings = List<Standing>()
  for start in 0..count by batches_per_group * width {
    group.clear()
    end = min(start + batches_per_group * width, count)
    for first in start..end by width {
      group.add(batches.filled_by(lane => number_at(min(first + lane, end - 1))))
    }

    group.draw()
    for first in start..end by width {
      awards.allocate(group.party_totals((first - start) / width))
      var left = batches.every_lane >> max(first + width - end, 0)
      while left != 0 {
        lane = masks.first_set_bit(left)
        alike = awards.lanes_like(lane) & left
        awards.read_standings(lane, edit standings)
        seen.get_or_insert(standings, Alike {
          trials: 0,
          first: number_at(first + lane),
        }).trials += alike.count_ones()

        left ^= alike
      }

      if seen.size > most_outcomes_kept { tally_outcomes(election, plan, edit seen, edit tally) }
    }
  }

  tally_outcomes(election, plan, edit seen, edit tally)
}

// Empties `seen` into the tally.
fn tally_outcomes(
  election: Election,
  plan: Plan,
  edit seen: Map<List<Standing>, Alike>,
  edit tally: Tally,
) {
  for standings, alike in seen {
    outcome = lanes.outcome_of(election.rules, plan.outlook, standings)
    tally.add(alike, outcome, election.changes_in(outcome))
  }

  seen.clear()
}

// Divides the batches into parts, and returns where each starts and the last ends. The parts shrink
// toward the end, so that the cores finish together.
fn part_bounds(batch_count: Int) -> List<Int> {
  largest = max(batch_count / parallel_parts, batches_per_group)
  var bounds: List<Int> = [0], done = 0
  while done < batch_count {
    done += min((batch_count - done).ceil_div(8), largest)
    bounds.push(done)
  }

  bounds
}
