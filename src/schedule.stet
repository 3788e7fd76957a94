// A schedule says which counts the trials draw.
//
// A party whose seats are safe from the worst that its counts could do needn't be drawn at all, and
// one that's nearly safe only until the counts that are left can't matter. The generators jump over
// the rest, so the counts that are drawn get the same errors as ever.
//
// Far more is safe if the drawn totals stay near the reported ones, as they almost always do. A
// schedule may count on that. It then has tolerances for each trial to be checked against, and a
// trial that breaks one has to be run again by a schedule with none. So the odds here affect only
// speed.
part proofs/schedule

import ./column { Column, Kind }
import ./counts { Counts }
import ./draws { Draws, spreads_are_symmetric }
import ./jumps { Jump }
import ./miscounts {
  Generator, Miscounts, are_spreads, error_variance, largest_error, largest_errors, partial_total,
  trial_totals,
}
import ./outlook { Outlook, Range, Sum }
import ./rules { Rules }
import ./units { Votes }

// A party is drawn in its first `precincts`. Its errors there are at most `allowance` in all, up or
// down, or else the trial is run again. The other precincts' errors are at most `rest`.
data Portion { precincts: Size, allowance: Int, rest: Int }

// A party's draws, and the jump from the end of the ones before.
pub data Stage { jump: Jump, party: Size, precincts: Size, draws: Draws }

// The drawn counts and the reported rest have to add up to a total in this range.
pub data Tolerance { party: Size, range: Range }

pub type Schedule {
  pub readonly counts: read Counts,
  pub readonly seed: Int,
  pub readonly outlook: Outlook,
  pub readonly stages: List<Stage>,
  pub readonly tolerances: List<Tolerance>,
  portions: ProofOnly<List<Portion>>,
}
  claim are_stages(@counts, @stages)
  claim every tolerance in @tolerances {
    any stage in @stages { stage.party == tolerance.party }
  }
  claim are_portions(@counts, @outlook, @portions)
  claim every party, portion in @portions {
    is_scheduled(@counts, @stages, @tolerances, party, portion)
  }

// If what a schedule draws of a trial is within its tolerances, then that trial's real totals are
// in the outlook's ranges, whatever the errors that it skips. And it draws all of each total that's
// needed.
pub proof fn covers_trial(schedule: Schedule, start: Generator) {
  require schedule.allows(start)
  claim schedule.outlook.covers(trial_totals(schedule.counts, start))
  claim every party in 0..schedule.counts.columns.size {
    if schedule.outlook.needs_total(party) {
      any stage in schedule.stages {
        stage.party == party and stage.precincts == schedule.counts.names.size
      }
    }
  }

  prove every party, range in schedule.outlook.ranges {
    range.low <= trial_totals(schedule.counts, start)[party] <= range.high
  } by {
    covers_party(schedule, start, party)
  }
}

pub spec fn Schedule.allows(self, start: Generator) -> Bool {
  every tolerance in @tolerances {
    every stage in @stages {
      if stage.party == tolerance.party {
        tolerance.range.low
          <= partial_total(@counts, start, stage.party, stage.precincts)
          <= tolerance.range.high
      }
    }
  }
}

pub spec fn Schedule.is_for(self, rules: Rules, miscounts: Miscounts) -> Bool {
  @outlook.is_for(rules) and identical(@counts, miscounts.counts) and @seed == miscounts.seed
}

// `first` is for every trial. If it has tolerances, `fallback` is for the trials that break them.
pub data Schedules { first: Schedule, fallback: Schedule? }

pub spec fn Schedules.is_for(self, rules: Rules, miscounts: Miscounts) -> Bool {
  @first.is_for(rules, miscounts)
    and if @fallback is some(fallback) {
      fallback.is_for(rules, miscounts) and fallback.tolerances.is_empty()
    } else {
      @first.tolerances.is_empty()
    }
}

// Returns the schedule that has no tolerances.
pub fn Schedules.safe(self) -> read Schedule {
  if @fallback is some(fallback) { fallback } else { @first }
}

// The tolerances allow each total this many standard deviations. They're only used if they save
// enough to pay for the trials that are run again.
pub fn Schedules.new(rules: Rules, miscounts: Miscounts, deviations: F64) -> Schedules {
  from miscounts
  require miscounts.counts.names.size > 0
  claim result.is_for(rules, miscounts)

  counts = miscounts.counts
  errors = counts.columns.map(column => errors_so_far(column))
  safe = Choice.new(rules, counts, errors, none)
  hopeful = Choice.new(rules, counts, errors, deviations)
  if hopeful.work() < 0.95 * safe.work() {
    Schedules { first: Schedule.new(miscounts, hopeful), fallback: Schedule.new(miscounts, safe) }
  } else {
    Schedules { first: Schedule.new(miscounts, safe), fallback: none }
  }
}

fn Schedule.new(miscounts: Miscounts, choice: Choice) -> Schedule {
  from miscounts
  proved require choice.is_for(miscounts.counts)
  claim result.outlook == choice.outlook
    and identical(result.counts, miscounts.counts)
    and result.seed == miscounts.seed
  claim choice.has_tolerances or result.tolerances.is_empty()

  counts = miscounts.counts
  var stages = List<Stage>(), tolerances = List<Tolerance>(), skipped = 0
  for party, portion in choice.portions {
    invariant are_stages(counts, stages) and every stage in stages { stage.party < party }
    invariant skipped == party * counts.names.size - draws_after(counts, stages, stages.size)
    invariant every tolerance in tolerances {
      choice.has_tolerances and any stage in stages { stage.party == tolerance.party }
    }

    invariant every done in 0..party {
      is_scheduled(counts, stages, tolerances, done, choice.portions[done])
    }

    column = counts.columns[party]
    if portion.precincts > 0 {
      proof spreads_are_symmetric(column.kinds, miscounts.spreads[party])
      draws = Draws.new(column, miscounts.spreads[party])
      stages.push(Stage { jump: Jump.new(skipped), party, precincts: portion.precincts, draws })
      skipped = 0
      if choice.has_tolerances {
        tolerances.push(Tolerance { party, range: around(column.total, portion.allowance) })
      }
    }

    skipped += counts.names.size - portion.precincts
  }

  Schedule {
    counts,
    seed: miscounts.seed,
    outlook: choice.outlook,
    stages,
    tolerances,
    portions: proof_only(choice.portions),
  }
}

// A portion for each party, and what's sure with those.
data Choice { portions: List<Portion>, outlook: Outlook, has_tolerances: Bool }

fn Choice.new(rules: Rules, counts: Counts, errors: [List<Errors>], deviations: F64?) -> Choice {
  proved require counts.names.size > 0, errors.size == counts.columns.size
  proved require every party, column in counts.columns {
    are_errors(column.entries(), errors[party])
  }

  claim result.outlook.is_for(rules) and result.is_for(counts)
  claim result.has_tolerances == (deviations is not none)

  totals = counts.totals()
  options = errors.map(so_far => portions_of(so_far, deviations))
  prove every party, column in counts.columns {
    every portion in options[party] { portion.is_for(column.entries(), deviations is not none) }
  }

  whole = Choice.of(rules, totals, options.map(portions => portions[portions.size - 1]), deviations)

  // Each party gets the smallest portion that leaves it settled, whatever the others' errors are.
  widest = List.filled_by(totals.size, party => options[party][0].range(totals[party]))
  all_votes = Sum.of(widest)
  smallest = List.filled_by(totals.size, party => {
    others = all_votes.without(widest[party])
    options[party].first_where(portion => {
      whole.outlook.would_settle(rules, party, portion.range(totals[party]), others)
    }) else whole.portions[party]
  })

  prove every party, column in counts.columns {
    smallest[party].is_for(column.entries(), deviations is not none)
  }

  partial = Choice.of(rules, totals, smallest, deviations)
  is_enough = every party in 0..totals.size {
    smallest[party] == whole.portions[party] or not partial.outlook.needs_total(party)
  }

  if is_enough { partial } else { whole }
}

fn Choice.of(
  rules: Rules,
  totals: [Votes],
  take portions: List<Portion>,
  deviations: F64?,
) -> Choice {
  claim result.portions == portions and result.has_tolerances == (deviations is not none)
  claim result.outlook.is_for(rules) and result.outlook.ranges.size == totals.size
  claim every party, total in totals {
    portions[party].has_range(total, result.outlook.ranges[party])
  }

  ranges = List.filled_by(totals.size, party => portions[party].range(totals[party]))
  Choice { portions, outlook: Outlook.new(rules, ranges), has_tolerances: deviations is not none }
}

// Estimates a trial's cost, in draws. Comparing two bids takes about two.
fn Choice.work(self) -> F64 {
  F64(
    @portions.sum(portion => portion.precincts) + 2 * @outlook.open_seats * @outlook.contenders.size
  )
}

fn Portion.range(self, total: Votes) -> Range { around(total, @allowance + @rest) }

fn around(total: Int, distance: Int) -> Range {
  Range { low: total - distance, high: total + distance }
}

// A column is offered in about this many equal steps.
const portion_steps = 16

// The errors in a column's first `precincts`: the most that they can add up to, and their variance.
data Errors { precincts: Size = 0, largest: Int = 0, variance: F64 = 0.0 }

// Returns the errors in longer and longer parts of a party's column, from none of it up to all.
fn errors_so_far(column: Column) -> List<Errors> {
  claim are_errors(column.entries(), result)

  size = column.size()
  by_kind = column.kinds.map(
    kind => (largest_error(kind.count(), kind.rate()), error_variance(kind.count(), kind.rate()))
  )
  stride = size.ceil_div(portion_steps)
  var so_far = Errors {}, found: List<Errors> = [Errors {}], end = stride
  column.each((precinct, kind) => {
    invariant so_far.largest == largest_errors(column.entries(), precinct)
    invariant every errors in found { errors.is_for(column.entries()) }
    invariant found.size > 0
      and if precinct < size {
        precinct < end <= size
      } else {
        found[found.size - 1].precincts == size
      }

    so_far.largest += by_kind[kind].0
    so_far.variance += by_kind[kind].1
    if precinct + 1 == end {
      found.push(Errors { ..so_far, precincts: end })
      end = min(end + stride, size)
    }
  })

  found
}

fn portions_of(so_far: [Errors], deviations: F64?) -> List<Portion> {
  claim result.size == so_far.size
  claim every at, portion in result {
    portion.is_from(so_far[at], so_far[so_far.size - 1], deviations is not none)
  }

  so_far.map(errors => {
    // The two spare votes are for errors so rare that one of them is already several deviations.
    allowance = if deviations is some(times) {
      (times * errors.variance.sqrt() + 2.0).to_int_clamped(0, errors.largest)
    } else {
      errors.largest
    }

    Portion {
      precincts: errors.precincts,
      allowance,
      rest: so_far[so_far.size - 1].largest - errors.largest,
    }
  })
}
