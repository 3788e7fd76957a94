// Why a batch that has been through a schedule's stages has its trials' totals.
part of groups

// The batch has been drawn for the trials that have these numbers.
pub spec fn Group.has_drawn(self, batch: Int, numbers: Batch) -> Bool {
  @drawings.get(batch) is some(drawing)
    and drawing.starts_at(@schedule, numbers)
    and drawing.has_stages(@schedule, @schedule.stages.size)
}

spec fn Drawing.starts_at(self, schedule: Schedule, numbers: Batch) -> Bool {
  every row in 0..rows {
    every k in 0..row_width {
      @start.plain(row, k) == Generator.new(schedule.seed, numbers[row][k])
    }
  }
}

spec fn keeps_starts(before: [Drawing], after: [Drawing]) -> Bool {
  after.size == before.size
    and every batch in 0..after.size { after[batch].start == before[batch].start }
}

// Each lane has a party's total, with the errors of its first `precincts`.
spec fn has_total(
  schedule: Schedule,
  start: Generators,
  total: Batch,
  party: Int,
  precincts: Int,
) -> Bool {
  opaque

  0 <= party < schedule.counts.columns.size and every row in 0..rows {
    every k in 0..row_width {
      if floats_round_to_nearest() {
        wraps_to(
          total[row][k],
          partial_total(schedule.counts, start.plain(row, k), party, precincts),
        )
      }
    }
  }
}

spec fn Drawing.has_totals(self, schedule: Schedule, stages: Int) -> Bool {
  @totals.size == schedule.counts.columns.size
    and stages <= schedule.stages.size
    and every at in 0..stages {
      has_total(
        schedule,
        @start,
        @totals[schedule.stages[at].party],
        schedule.stages[at].party,
        schedule.stages[at].precincts,
      )
    }
}

spec fn Drawing.has_stages(self, schedule: Schedule, stages: Int) -> Bool {
  @has_totals(schedule, stages)
    and @generators.is_after(@start, draws_after(schedule.counts, schedule.stages, stages))
}

spec fn Drawing.is_in_stage(self, schedule: Schedule, at: Int, precincts: Int) -> Bool {
  opaque

  stage = schedule.stages.get(at) else return false
  @has_totals(schedule, at)
    and has_total(schedule, @start, @totals[stage.party], stage.party, precincts)
    and @generators.is_after(@start, stage.party * schedule.counts.names.size + precincts)
}

proof fn moves_on(
  start: Generators,
  before: Generators,
  after: Generators,
  first: Int,
  second: Int,
) {
  require before.is_after(start, first), after.is_after(before, second), first >= 0, second >= 0
  claim after.is_after(start, first + second)

  prove every row in 0..rows {
    every k in 0..row_width {
      after.plain(row, k) == start.plain(row, k).after(first + second)
    }
  } by {
    miscounts.steps_add_up(start.plain(row, k), first, second)
  }
}

proof fn begins_stage(before: Drawing, after: Drawing, schedule: Schedule, at: Int) {
  require 0 <= at < schedule.stages.size,
    before.has_stages(schedule, at),
    after.start == before.start

  spec party = schedule.stages[at].party
  spec taken = draws_after(schedule.counts, schedule.stages, at)

  require after.generators.is_after(before.generators, party * schedule.counts.names.size - taken)
  require after.totals.size == before.totals.size
  require every other in 0..after.totals.size {
    other == party or after.totals[other] == before.totals[other]
  }

  require every row in 0..rows {
    every k in 0..row_width {
      after.totals[party][row][k] == schedule.counts.columns[party].total
    }
  }

  claim after.is_in_stage(schedule, at, 0)

  spec stage = schedule.stages[at]
  spec first = draws_after(schedule.counts, schedule.stages, at)
  moves_on(
    before.start,
    before.generators,
    after.generators,
    first,
    stage.party * schedule.counts.names.size - first,
  )
}

proof fn draws_block(
  before: Drawing,
  after: Drawing,
  schedule: Schedule,
  at: Int,
  block: Int,
  count: Int,
) {
  require 0 <= at < schedule.stages.size,
    before.is_in_stage(schedule, at, block * block_size),
    after.start == before.start

  spec party = schedule.stages[at].party
  spec blocks = schedule.counts.columns[party].blocks

  require 0 <= block < blocks.size, 0 <= count <= blocks[block].codes.size
  require after.generators.is_after(before.generators, count)
  require after.totals.size == before.totals.size, party < after.totals.size
  require every other in 0..after.totals.size {
    other == party or after.totals[other] == before.totals[other]
  }

  require every row in 0..rows {
    every k in 0..row_width {
      if floats_round_to_nearest() {
        wraps_to(
          after.totals[party][row][k],
          before.totals[party][row][k] + draws.block_errors(
            schedule.stages[at].draws.spreads,
            blocks[block],
            before.generators.plain(row, k),
            count,
          ),
        )
      }
    }
  }

  claim after.is_in_stage(schedule, at, block * block_size + count)

  spec stage = schedule.stages[at]
  spec done = block * block_size
  unfold has_total(schedule, before.start, before.totals[stage.party], stage.party, done)
  moves_on(
    before.start,
    before.generators,
    after.generators,
    stage.party * schedule.counts.names.size + done,
    count,
  )
  prove every row in 0..rows {
    every k in 0..row_width {
      if floats_round_to_nearest() {
        wraps_to(
          after.totals[stage.party][row][k],
          partial_total(schedule.counts, after.start.plain(row, k), stage.party, done + count),
        )
      }
    }
  } by {
    spec start = after.start.plain(row, k)
    miscounts.steps_add_up(start, stage.party * schedule.counts.names.size, done)
    draws.are_plain_errors(
      schedule.counts.columns[stage.party],
      stage.draws.spreads,
      block,
      party_start(schedule.counts, start, stage.party),
      count,
    )
  }
}

proof fn ends_stage(drawing: Drawing, schedule: Schedule, at: Int) {
  require 0 <= at < schedule.stages.size,
    drawing.is_in_stage(schedule, at, schedule.stages[at].precincts)
  claim drawing.has_stages(schedule, at + 1)
}

spec fn keeps_tolerances(tolerances: [Tolerance], totals: [Batch], lane: Int) -> Bool {
  require 0 <= lane < width

  every tolerance in tolerances {
    tolerance.party < totals.size
      and tolerance.range.low <= batches.at(totals[tolerance.party], lane) <= tolerance.range.high
  }
}

proof fn draws_trial(drawing: Drawing, schedule: Schedule, lane: Int) {
  require floats_round_to_nearest(), 0 <= lane < width
  require drawing.has_stages(schedule, schedule.stages.size),
    keeps_tolerances(schedule.tolerances, drawing.totals, lane)
  claim has_trial(
    schedule.outlook,
    drawing.totals,
    lane,
    trial_totals(schedule.counts, drawing.start.plain(lane / row_width, lane % row_width)),
  )

  // No total is large enough to have wrapped.
  spec start = drawing.start.plain(lane / row_width, lane % row_width)
  prove every stage in schedule.stages {
    batches.at(drawing.totals[stage.party], lane)
      == partial_total(schedule.counts, start, stage.party, stage.precincts)
  } by {
    unfold has_total(
      schedule,
      drawing.start,
      drawing.totals[stage.party],
      stage.party,
      stage.precincts,
    )
    miscounts.partial_total_fits(schedule.counts, start, stage.party, stage.precincts)
  }

  covers_trial(schedule, start)
}
