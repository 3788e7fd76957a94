// Takes some batches of trials through a plan's draws.
import ./batches { Batch, LaneSet, row_width }
import ./column { block_size }
import ./draws
import ./generators { Generators }
import ./plan { Plan }

// The batches take turns on each block of counts, so that the processor learns its branches.
pub type Group {
  plan: read Plan,
  generators: List<Generators> = [],
  totals: List<Batch> = [],  // each party's for the first batch, then for the second, and so on
  marks: List<u16> = [],
}

pub fn Group.new(plan: Plan) -> Group { Group { plan } }

pub const most_batches = 32

// A group has a total for each party in each batch. This keeps them to a megabyte, if it can.
const most_totals = 4096

// Returns how many batches to run together. A short plan is remembered from one group to the next.
pub fn Group.best_size(self) -> Size {
  if @plan.stages.sum(stage => stage.precincts) <= block_size { return 1 }
  (most_totals / @plan.counts.columns.size).clamp(1, most_batches)
}

// Draws the trials, given the number for each lane of each batch.
pub fn Group.draw(edit self, trials: [Batch]) {
  columns = @plan.counts.columns
  @generators.clear()
  for numbers in trials { @generators.push(Generators.new(@plan.seed, numbers)) }
  @totals.grow_to(trials.size * columns.size, batches.filled(0))
  for stage in @plan.stages {
    column = columns[stage.party]
    for batch in 0..trials.size {
      stage.jump.apply(edit @generators[batch])
      @totals[batch * columns.size + stage.party] = batches.filled(u32(column.total))
    }

    for start in 0..stage.precincts by block_size {
      for batch in 0..trials.size {
        draws.add_errors(
          stage.draws,
          column.blocks[start / block_size],
          min(stage.precincts - start, block_size),
          edit @generators[batch],
          edit @totals[batch * columns.size + stage.party],
          edit @marks,
        )
      }
    }
  }
}

// Returns each party's totals in one batch. They're whole for the parties that the outlook needs.
pub fn Group.party_totals(self, batch: Size) -> [Batch] {
  @totals.chunk(batch, @plan.counts.columns.size)
}

// Returns the lanes of a batch that the plan is right for.
pub simd fn Group.within_limits(self, batch: Size) -> LaneSet {
  totals = @party_totals(batch)
  var within = batches.every_lane
  for limit in @plan.limits {
    total = totals[limit.party]
    (low, high) = ([u32(limit.range.low); row_width], [u32(limit.range.high); row_width])
    within &= batches.lanes_where(
      (row, k) => (total[row][k] >= low[k]) & (total[row][k] <= high[k])
    )
  }

  within
}
