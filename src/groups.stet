// Takes some batches of trials through a schedule's draws.
part proofs/groups

import ./batches { Batch, LaneSet, row_width, rows, width }
import ./column { block_size }
import ./draws { floats_round_to_nearest, wraps_to }
import ./generators { Generators }
import ./lanes { has_trial }
import ./miscounts { Generator, partial_total, party_start, trial_totals }
import ./outlook { Range }
import ./schedule { Tolerance, Schedule, covers_trial, draws_after }

// One batch on its way through the schedule. `totals` has an item for each party.
data Drawing { generators: Generators, totals: List<Batch>, start: ProofOnly<Generators> }

// The batches take turns on each block of counts, so that the processor learns its branches.
pub type Group {
  pub readonly schedule: read Schedule,
  drawings: List<Drawing> = [],
  marks: List<u16> = [],
}
  claim every drawing in @drawings { drawing.totals.size == @schedule.counts.columns.size }

pub fn Group.new(schedule: Schedule) -> Group {
  claim identical(result.schedule, schedule)

  Group { schedule }
}

pub const most_batches = 32

// A group has a total for each party in each batch. This keeps them to a megabyte, if it can.
const most_totals = 4096

// Returns how many batches to run together. A short schedule is remembered from one group to the
// next.
pub fn Group.best_size(self) -> Size {
  if @schedule.stages.sum(stage => stage.precincts) <= block_size { return 1 }
  (most_totals / @schedule.counts.columns.size).clamp(1, most_batches)
}

// Draws the trials, given the number for each lane of each batch.
pub fn Group.draw(edit self, trials: [Batch]) {
  claim identical(@schedule, old @schedule)
  claim every batch, numbers in trials { @has_drawn(batch, numbers) }

  start_drawings(@schedule, trials, edit @drawings)
  for at in 0..@schedule.stages.size { draw_stage(@schedule, at, edit @drawings, edit @marks) }
}

inline fn start_drawings(schedule: Schedule, trials: [Batch], edit drawings: List<Drawing>) {
  proved require every drawing in drawings { drawing.totals.size == schedule.counts.columns.size }
  claim drawings.size == trials.size
  claim every batch, numbers in trials {
    drawings[batch].starts_at(schedule, numbers) and drawings[batch].has_stages(schedule, 0)
  }

  drawings.truncate(trials.size)
  for batch, numbers in trials {
    invariant batch <= drawings.size <= trials.size
    invariant every drawing in drawings { drawing.totals.size == schedule.counts.columns.size }
    invariant every done in 0..batch {
      drawings[done].starts_at(schedule, trials[done]) and drawings[done].has_stages(schedule, 0)
    }

    generators = Generators.new(schedule.seed, numbers)
    if batch < drawings.size {
      drawings[batch].generators = generators
      drawings[batch].start = proof_only(generators)
    } else {
      totals = List.filled(schedule.counts.columns.size, batches.filled(0))
      drawings.push(Drawing { generators, totals, start: proof_only(generators) })
    }
  }
}

inline fn draw_stage(
  schedule: Schedule,
  at: Size,
  edit drawings: [Drawing],
  edit marks: List<u16>,
) {
  proved require at < schedule.stages.size,
    every drawing in drawings { drawing.has_stages(schedule, at) }
  claim keeps_starts(old drawings, drawings)
  claim every drawing in drawings { drawing.has_stages(schedule, at + 1) }

  stage = schedule.stages[at]
  for batch in 0..drawings.size {
    invariant every done in 0..batch { drawings[done].is_in_stage(schedule, at, 0) }

    drawings[batch].begin_stage(schedule, at)
  }

  for block in 0..stage.precincts.ceil_div(block_size) {
    invariant every drawing in drawings {
      drawing.is_in_stage(schedule, at, min(block * block_size, stage.precincts))
    }

    for batch in 0..drawings.size {
      invariant every done in 0..batch {
        drawings[done].is_in_stage(schedule, at, min((block + 1) * block_size, stage.precincts))
      }

      drawings[batch].draw_block(schedule, at, block, edit marks)
    }
  }

  prove every drawing in drawings { drawing.has_stages(schedule, at + 1) } by {
    ends_stage(drawing, schedule, at)
  }
}

inline fn Drawing.begin_stage(edit self, schedule: Schedule, at: Size) {
  proved require at < schedule.stages.size, @has_stages(schedule, at)
  claim @start == old @start and @is_in_stage(schedule, at, 0)

  stage = schedule.stages[at]
  stage.jump.apply(edit @generators)
  @totals[stage.party] = batches.filled(u32(schedule.counts.columns[stage.party].total))
  proof begins_stage(old self, self, schedule, at)
}

inline fn Drawing.draw_block(
  edit self,
  schedule: Schedule,
  at: Size,
  block: Size,
  edit marks: List<u16>,
) {
  proved require at < schedule.stages.size,
    block * block_size < schedule.stages[at].precincts,
    @is_in_stage(schedule, at, block * block_size)
  claim @start == old @start
    and @is_in_stage(schedule, at, min((block + 1) * block_size, schedule.stages[at].precincts))

  stage = schedule.stages[at]
  count = min(stage.precincts - block * block_size, block_size)
  draws.add_errors(
    stage.draws,
    schedule.counts.columns[stage.party].blocks[block],
    count,
    edit @generators,
    edit @totals[stage.party],
    edit marks,
  )
  proof draws_block(old self, self, schedule, at, block, count)
}

// Returns each party's totals in one batch. They're whole for the parties that the outlook needs.
pub fn Group.party_totals(self, batch: Size) -> [Batch] { @drawings[batch].totals }

// Returns the lanes of a batch that the schedule is right for.
pub simd fn Group.within_tolerances(self, batch: Size) -> LaneSet {
  claim if @schedule.tolerances.is_empty() { result == batches.every_lane }

  // Each of those lanes has its own trial's totals, as far as the outlook needs them.
  claim every numbers: Batch {
    every lane in 0..width {
      if floats_round_to_nearest() and @has_drawn(batch, numbers) and has_bit(result, lane) {
        has_trial(
          @schedule.outlook,
          @party_totals(batch),
          lane,
          trial_totals(@schedule.counts, Generator.new(@schedule.seed, batches.at(numbers, lane))),
        )
      }
    }
  }

  totals = @party_totals(batch)
  var within = batches.every_lane
  for at, tolerance in @schedule.tolerances {
    invariant every lane in 0..width {
      if has_bit(within, lane) { keeps_tolerances(@schedule.tolerances[..at], totals, lane) }
    }

    within = batches.in_both(within, lanes_in(tolerance.range, totals[tolerance.party]))
  }

  prove every numbers: Batch {
    every lane in 0..width {
      if floats_round_to_nearest() and @has_drawn(batch, numbers) and has_bit(within, lane) {
        has_trial(
          @schedule.outlook,
          totals,
          lane,
          trial_totals(@schedule.counts, Generator.new(@schedule.seed, batches.at(numbers, lane))),
        )
      }
    }
  } by {
    draws_trial(@drawings[batch], @schedule, lane)
  }

  within
}

inline fn lanes_in(range: Range, total: Batch) -> LaneSet {
  claim every lane in 0..width {
    has_bit(result, lane) == (range.low <= batches.at(total, lane) <= range.high)
  }

  (low, high) = ([u32(range.low); row_width], [u32(range.high); row_width])
  within = batches.lanes_where((row, k) => (total[row][k] >= low[k]) & (total[row][k] <= high[k]))

  within
}
