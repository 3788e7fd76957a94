// Writes the report on a plan: its calls, and the precincts to recount.
import printf
import unicode
import ./contests { Contest }
import ./election { Election }
import ./plan { Listing, Plan }
import ./result_report
import ./wording { contest_name, counted, share }

pub fn write(election: Election, plan: Plan) -> Text {
  var heading = "RECOUNT PLAN\nAgainst errors in any {counted(plan.most_wrong, "precinct")}.\n"
  for precinct, is_sealed in plan.is_sealed {
    if is_sealed {
      heading.add("Sealed: {printf.replace_control_chars(election.counts.names.at(precinct))}\n")
    }
  }

  tables = if plan.calls.is_empty() {
    "No errors within the limits can change a seat.\n"
  } else {
    advice = match plan.advice {
      :list(listings) => list_to_recount(election, listings)
      :no_list(blocked) => why_no_list(blocked)
    }

    "{table_of_calls(election, plan)}\n{advice}"
  }

  "{result_report.write(election)}\n{heading}\n{tables}"
}

fn table_of_calls(election: Election, plan: Plan) -> Text {
  var rows: List<List<Text>> = [["Call", "Precincts", "Contest"]]
  for at, call in plan.calls {
    rows.push(["{at + 1}", call.figure.with_commas(), contest_name(election, call.contest)])
  }

  unicode.format_table(rows, [:right, :right])
}

fn list_to_recount(election: Election, listings: [Listing]) -> Text {
  if listings.is_empty() { return "No recount is needed.\n" }
  var rows: List<List<Text>> = [["Precinct", "Votes", "Call"]], total = 0
  for listing in listings {
    votes = election.counts.columns.sum(column => column.at(listing.precinct).count())
    rows.push([
      election.counts.names.at(listing.precinct),
      votes.with_commas(),
      "{listing.call + 1}",
    ])
    total += votes
  }

  precincts = counted(listings.size, "precinct")
  "Recount {precincts}, with {counted(total, "vote")} ({share(total, election.totals.sum())}).\n"
    + unicode.format_table(rows, [:left, :right, :right])
}

fn why_no_list(blocked: [Size]) -> Text {
  noun = if blocked.size == 1 { "call" } else { "calls" }
  numbers = blocked.map(at => "{at + 1}").join(", ")
  "Errors in sealed precincts alone can turn {noun} {numbers}.\n"
    + "Recounting the others can't rule that out, so this plan has no list and confirms nothing.\n"
}
