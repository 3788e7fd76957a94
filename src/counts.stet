// Stores the reported counts: a column for each party, and a name for each precinct.
import ./column { Column, Kind }
import ./names { Names }
import ./slips
import ./units { Count, ErrorRate, Votes, max_reported_votes }

// All the votes together are at most `max_reported_votes`.
pub type Counts {
  pub readonly parties: List<Text>,
  pub readonly columns: List<Column>,
  pub readonly names: Names,
  total: Int = 0,
}
  claim every column in @columns { column.entries().size == @names.size }
  claim @total == @columns.sum(column => column.total) and @total <= max_reported_votes

pub fn Counts.new(take parties: List<Text>) -> Counts {
  proved require every party in parties { not slips.is_total(party) and not slips.is_rate(party) }
  claim result.parties == parties and result.columns.size == parties.size and result.names.size == 0

  Counts { columns: parties.map(_ => Column.new()), names: Names.new(), parties }
}

// Returns false, and adds nothing, if there would be too many votes in all.
pub fn Counts.add(edit self, name: Str, votes: [Count], rate: ErrorRate) -> Bool {
  require votes.size == @columns.size
  proved require not slips.is_total(name), not slips.is_header(name)
  claim result == (old @total + votes.sum() <= max_reported_votes)
  claim @parties == old @parties and @columns.size == old @columns.size

  // Each party's column gets its count, and keeps those that it had.
  claim every party in 0..votes.size {
    @columns[party].entries()
      == (old @columns)[party].entries() + if result { [Kind.new(votes[party], rate)] } else { [] }
  }

  total = @total + votes.sum()
  if total > max_reported_votes { return false }
  for party, count in votes {
    invariant @columns.size == votes.size
    invariant @columns.sum(column => column.total) == @total + votes[..party].sum()
    invariant every done in 0..party {
      @columns[done].entries() == (old @columns)[done].entries() + [Kind.new(votes[done], rate)]
    }

    invariant every later in party..votes.size {
      @columns[later].entries() == (old @columns)[later].entries()
    }

    @columns[party].push(Kind.new(count, rate))
  }

  @names.push(name)
  @total = total
  true
}

pub fn Counts.totals(self) -> List<Votes> {
  claim result.size == @columns.size
  claim every party, column in @columns {
    result[party] == column.entries().sum(kind => kind.count())
  }

  @columns.map(column => Votes(column.total))
}
