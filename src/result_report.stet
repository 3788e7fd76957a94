// Writes the reported result, which begins both the trials' report and a plan's.
import unicode
import ./changes { tied_bids }
import ./election { Election }
import ./wording { counted, its_threshold, party_name, share, tied_parties }

pub fn write(election: Election) -> Text {
  total = election.totals.sum()
  outcome = election.outcome
  var rows: List<List<Text>> = [["Party", "Votes", "Share", "Seats"]]
  for party, votes in election.totals {
    var row: List<Text> = [
      party_name(election, party),
      votes.with_commas(),
      share(votes, total),
      outcome.won[party].with_commas(),
    ]
    if outcome.is_tied[party] { row.push("tied for one more") }
    if votes > 0 and not outcome.is_qualified[party] {
      row.push("below {its_threshold(election, party)}")
    }

    rows.push(row)
  }

  seats = counted(election.rules.seats(), "seat")
  precincts = counted(election.counts.names.size, "precinct")
  var text = "REPORTED RESULT\n{seats}, {counted(total, "vote")}, {precincts}\n\n"
  text.add(unicode.format_table(rows, [:left, :right, :right, :right]))
  if outcome.tied_seats > 0 {
    tie = tied_parties(election, tied_bids(outcome))
    text.add(
      "\nUnsettled tie: the rules can't decide between {tie} for {counted(outcome.tied_seats, "seat")}.\n"
    )
  }

  text
}
