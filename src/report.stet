// Writes the report for the auditor.
import printf
import unicode
import ./changes { Holder, Seat, tied_bids }
import ./counts { Percent }
import ./stress { Election, Tally }

pub fn write(election: Election, seed: Int, tally: Tally) -> Text {
  var sections: List<Text> = [reported_result(election), summary(seed, tally)]
  if tally.changed > 0 { sections.push(fragile_seats(election, tally)) }
  sections.join("\n")
}

fn reported_result(election: Election) -> Text {
  total = election.totals.sum()
  outcome = election.outcome
  var rows: List<List<Text>> = [["Party", "Votes", "Share", "Seats"]]
  for party, votes in election.totals {
    var row: List<Text> = [
      party_name(election, party),
      votes.with_commas(),
      share(votes, total),
      outcome.won[party].with_commas(),
    ]
    if outcome.is_tied[party] { row.push("tied for one more") }
    if votes > 0 and not outcome.is_qualified[party] {
      row.push("below {its_threshold(election, party)}")
    }

    rows.push(row)
  }

  seats = counted(election.rules.seats(), "seat")
  precincts = counted(election.counts.precincts.size, "precinct")
  var text = "REPORTED RESULT\n{seats}, {counted(total, "vote")}, {precincts}\n\n"
  text.add(unicode.format_table(rows, [:left, :right, :right, :right]))
  if outcome.tied_seats > 0 {
    tie = tied_parties(election, tied_bids(outcome))
    text.add(
      "\nUnsettled tie: the rules can't decide between {tie} for {counted(outcome.tied_seats, "seat")}.\n"
    )
  }

  text
}

fn summary(seed: Int, tally: Tally) -> Text {
  var text = "TRIALS\n{counted(tally.trials, "trial")} with seed {seed}. "
  if tally.changed == 0 {
    text.add("No seat changed in any of them.\n")
  } else {
    text.add("A seat changed in {frequency(tally.changed, tally)}.\n")
  }

  if tally.tied > 0 {
    text.add("A tie that the rules can't settle came up in {frequency(tally.tied, tally)}.\n")
  }

  text
}

fn fragile_seats(election: Election, tally: Tally) -> Text {
  var rows: List<List<Text>> = [["Seat", "Trials", "Share"]]
  for entry in tally.by_seat.entry_list().sorted_by(entry => -entry.value) {
    rows.push([
      holder_name(election, entry.key),
      entry.value.with_commas(),
      share(entry.value, tally.trials),
    ])
  }

  "FRAGILE SEATS\n" + unicode.format_table(rows, [:left, :right, :right])
}

fn party_name(election: Election, party: Size) -> Text {
  printf.replace_control_chars(election.counts.parties[party])
}

fn seat_name(election: Election, seat: Seat) -> Text {
  "{party_name(election, seat.party)} seat {seat.held + 1}"
}

fn holder_name(election: Election, holder: Holder) -> Text {
  match holder {
    :party(seat) => seat_name(election, seat)
    :tie(seats) => "a tie between {tied_parties(election, seats)}"
    :nobody => "nobody, as no party qualifies"
  }
}

fn tied_parties(election: Election, seats: [Seat]) -> Text {
  names = seats.map(seat => party_name(election, seat.party))
  "{names[..names.size - 1].join(", ")} and {names[names.size - 1]}"
}

fn its_threshold(election: Election, party: Size) -> Text {
  "its {Percent.units(election.rules.parties[party].threshold).text().without_trailing_zeros()}% threshold"
}

fn counted(count: Int, noun: Str) -> Text {
  "{count.with_commas()} {noun}{if count == 1 { "" } else { "s" }}"
}

fn frequency(trials: Int, tally: Tally) -> Text {
  "{counted(trials, "trial")} ({share(trials, tally.trials)})"
}

// This rounds down, so a party that's just under 5% is never shown as having it.
fn share(part: Int, whole: Int) -> Text {
  hundredths = part * 10_000 / whole
  if hundredths == 0 and part > 0 {
    "<0.01%"
  } else {
    "{hundredths / 100}.{(hundredths % 100).zero_pad(2)}%"
  }
}

test share {
  49_999, 1_000_000 => "4.99%"
  1, 1_000_000      => "<0.01%"
  0, 7              => "0.00%"
  7, 7              => "100.00%"
}
