// Takes batches of trials through an election's counts.
import ./batches { Batch }
import ./counts { Counts }
import ./draws { Draws }
import ./generators { Generators }
import ./miscounts { Miscounts }

pub type Plan { counts: read Counts, seed: Int, draws: List<Draws> }

pub fn Plan.new(miscounts: Miscounts) -> Plan {
  Plan {
    counts: miscounts.counts,
    seed: miscounts.seed,
    draws: List.filled_by(
      miscounts.spreads.size,
      party => Draws.new(miscounts.counts.columns[party], miscounts.spreads[party]),
    ),
  }
}

// Returns each party's totals, for each batch of trial numbers.
pub fn Plan.draw_totals(self, trials: [Batch]) -> List<List<Batch>> {
  var generators = trials.map(numbers => Generators.new(@seed, numbers)), marks = List<u16>()
  var totals = trials.map(_ => @counts.columns.map(column => batches.filled(u32(column.total))))
  for party, column in @counts.columns {
    for block in column.blocks {
      for batch in 0..trials.size {
        draws.add_errors(
          @draws[party],
          block,
          block.codes.size,
          edit generators[batch],
          edit totals[batch][party],
          edit marks,
        )
      }
    }
  }

  totals
}
