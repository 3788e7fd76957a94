// The election as it was reported, which the trials and the plans both start from.
import ./allocation { Outcome, allocate, is_allocation, takes_part }
import ./changes { Change }
import ./counts { Counts }
import ./invalid { Invalid }
import ./rules { Rules }
import ./units { Votes }

// Its seats are all filled.
pub type Election {
  pub readonly counts: Counts,
  pub readonly rules: Rules,
  pub readonly totals: List<Votes>,
  pub readonly outcome: Outcome,
}
  claim @totals.size == @counts.columns.size
  claim every party, column in @counts.columns { @totals[party] == column.total }
  claim is_allocation(@rules, @totals, @outcome) and @outcome.is_qualified.has(true)

pub fn Election.new(take counts: Counts, take rules: Rules) -> Election {
  require rules.parties.size == counts.columns.size

  // It's the election that was read, which is only refused if no party takes part.
  claim if succeeds { identical(result.counts, counts) and result.rules == rules }
  claim succeeds == any party in 0..rules.parties.size { takes_part(rules, counts.totals(), party) }

  totals = counts.totals()
  outcome = allocate(rules, totals)
  if not outcome.is_qualified.has(true) {
    fail Invalid { message: "no party qualifies for a seat, so there's no result to test" }
  }

  Election { counts, rules, totals, outcome }
}

pub fn Election.changes_in(self, trial: Outcome) -> List<Change> {
  changes.between(@rules, @totals, @outcome, trial)
}
