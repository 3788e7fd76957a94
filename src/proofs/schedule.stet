// Why a schedule's ranges hold the totals of every trial that keeps its tolerances.
part of schedule

spec fn Errors.is_for(self, entries: [Kind]) -> Bool {
  @precincts <= entries.size and @largest == largest_errors(entries, @precincts)
}

spec fn are_errors(entries: [Kind], so_far: [Errors]) -> Bool {
  so_far.last() is some(last)
    and last.precincts == entries.size
    and every errors in so_far { errors.is_for(entries) }
}

spec fn Portion.is_from(self, errors: Errors, all: Errors, has_tolerances: Bool) -> Bool {
  @precincts == errors.precincts
    and @rest == all.largest - errors.largest
    and (@allowance == errors.largest or (has_tolerances and errors.largest != 0))
}

// Nothing can exceed its `rest`, or its `allowance` unless a tolerance will check that.
spec fn Portion.is_for(self, entries: [Kind], has_tolerances: Bool) -> Bool {
  @precincts <= entries.size
    and @rest == largest_errors(entries, entries.size) - largest_errors(entries, @precincts)
    and (@allowance == largest_errors(entries, @precincts) or (has_tolerances and @precincts > 0))
}

spec fn Portion.has_range(self, total: Int, range: Range) -> Bool {
  range.low == total - @allowance - @rest and range.high == total + @allowance + @rest
}

spec fn are_portions(counts: Counts, outlook: Outlook, portions: [Portion]) -> Bool {
  counts.names.size > 0
    and portions.size == counts.columns.size
    and outlook.ranges.size == portions.size
    and outlook.prospects.size == portions.size
    and every party, portion in portions {
      portion.has_range(counts.columns[party].total, outlook.ranges[party])
        and (portion.precincts == counts.names.size or not outlook.needs_total(party))
    }
}

spec fn Choice.is_for(self, counts: Counts) -> Bool {
  are_portions(counts, @outlook, @portions) and every party, column in counts.columns {
    @portions[party].is_for(column.entries(), @has_tolerances)
  }
}

// How many draws a generator has taken at the end of the first `count` stages.
pub spec fn draws_after(counts: Counts, stages: [Stage], count: Int) -> Int {
  stage = stages.get(count - 1) else return 0
  stage.party * counts.names.size + stage.precincts
}

// The parties are in order, and each jump lands on its party's first draw.
pub spec fn are_stages(counts: Counts, stages: [Stage]) -> Bool {
  (every at, stage in stages {
    stage.party < counts.columns.size
      and 0 < stage.precincts <= counts.names.size
      and are_spreads(counts.columns[stage.party].kinds, stage.draws.spreads)
      and 0 <= stage.party * counts.names.size - draws_after(counts, stages, at) <= 1 << 56
      and stage.jump.takes(stage.party * counts.names.size - draws_after(counts, stages, at))
  })
    and every later in 0..stages.size {
      every at in 0..later { stages[at].party < stages[later].party }
    }
}

// The portion has its stage, and its tolerance if it needs one.
spec fn is_scheduled(
  counts: Counts,
  stages: [Stage],
  tolerances: [Tolerance],
  party: Int,
  portion: Portion,
) -> Bool {
  column = counts.columns.get(party) else return false
  has_tolerance = any tolerance in tolerances {
    tolerance.party == party
      and tolerance.range.low == column.total - portion.allowance
      and tolerance.range.high == column.total + portion.allowance
  }

  portion.is_for(column.entries(), has_tolerance)
    and (portion.precincts == 0 or any stage in stages {
      stage.party == party and stage.precincts == portion.precincts
    })
}

proof fn covers_party(schedule: Schedule, start: Generator, party: Int) {
  require schedule.allows(start), 0 <= party < schedule.counts.columns.size

  spec range = schedule.outlook.ranges[party]
  claim range.low <= trial_totals(schedule.counts, start)[party] <= range.high

  spec column = schedule.counts.columns[party]
  spec portion = schedule.portions[party]
  spec first = miscounts.party_start(schedule.counts, start, party)
  miscounts.errors_are_bounded(column.entries(), first, 0, portion.precincts)
  miscounts.errors_are_bounded(
    column.entries(),
    first,
    portion.precincts,
    schedule.counts.names.size,
  )
}
