// Takes batches of trials through an election's counts.
import ./batches { Batch }
import ./counts { Counts }
import ./draws { Draws }
import ./generators { Generators }
import ./miscounts { Miscounts }
import ./outlook { Outlook, Range }
import ./rules { Rules }

pub type Plan { pub readonly outlook: Outlook, counts: read Counts, seed: Int, draws: List<Draws> }

pub fn Plan.new(rules: Rules, miscounts: Miscounts) -> Plan {
  columns = miscounts.counts.columns
  ranges = List.filled_by(columns.size, party => {
    reach = miscounts.largest_total_error(party)
    Range { low: columns[party].total - reach, high: columns[party].total + reach }
  })

  Plan {
    outlook: Outlook.new(rules, ranges),
    counts: miscounts.counts,
    seed: miscounts.seed,
    draws: List.filled_by(
      columns.size,
      party => Draws.new(columns[party], miscounts.spreads[party]),
    ),
  }
}

// Batches that take turns on each block of counts.
pub type Group {
  plan: read Plan,
  generators: List<Generators> = [],
  totals: List<Batch> = [],  // each party's for the first batch, then for the second, and so on
  marks: List<u16> = [],
}

pub fn Group.new(plan: Plan) -> Group { Group { plan } }

pub fn Group.clear(edit self) {
  @generators.clear()
  @totals.clear()
}

// Adds a batch, given the number of each lane's trial.
pub fn Group.add(edit self, trials: Batch) {
  @generators.push(Generators.new(@plan.seed, trials))
  for column in @plan.counts.columns { @totals.push(batches.filled(u32(column.total))) }
}

pub fn Group.draw(edit self) {
  columns = @plan.counts.columns
  for party, column in columns {
    for block in column.blocks {
      for batch in 0..@generators.size {
        draws.add_errors(
          @plan.draws[party],
          block,
          block.codes.size,
          edit @generators[batch],
          edit @totals[batch * columns.size + party],
          edit @marks,
        )
      }
    }
  }
}

// Returns each party's totals in one batch.
pub fn Group.party_totals(self, batch: Size) -> [Batch] {
  @totals.chunk(batch, @plan.counts.columns.size)
}
