// Writes the report on the trials: the fragile seats, and each close call with its examples.
import parallel
import unicode
import ./allocation { Outcome, Seat, allocate }
import ./bearings
import ./changes { Change, Holder }
import ./contests { Contest }
import ./election { Election }
import ./margins { Margin }
import ./miscounts { Miscounts, Trial, largest_error }
import ./pushes
import ./result_report
import ./tally { Occurrences, Tally }
import ./wording { contest_name, counted, party_name, seat_name, share, tied_parties }

const errors_per_example = 3

// A contest and the changes that came of it, with the commonest first.
data CloseCall { contest: Contest, changes: List<(Change, Occurrences)> }

// `max_precincts` is how many to list for each close call.
pub fn write(election: Election, miscounts: Miscounts, tally: Tally, max_precincts: Int) -> Text {
  var sections: List<Text> = [result_report.write(election), summary(miscounts.seed, tally)]
  close_calls = close_calls_in(tally)
  if not close_calls.is_empty() { sections.push(fragile_seats(election, tally, close_calls)) }
  examples = write_examples(election, miscounts, tally)
  sections += parallel.filled_by(close_calls.size, at => {
    close_call = close_calls[at]
    var text = "CLOSE CALL {at + 1}: {describe_contest(election, close_call.contest)}\n"
    text.add(precincts_to_recount(election, close_call.contest, max_precincts))
    text.add(changes_with_examples(election, tally, close_call, examples))
    text
  })

  sections.join("\n")
}

fn close_calls_in(tally: Tally) -> List<CloseCall> {
  var by_contest = Map<Contest, List<(Change, Occurrences)>>()
  for entry in tally.by_change.entry_list().sorted_by(entry => -entry.value.trials) {
    by_contest.get_or_insert(entry.key.contest, []).push((entry.key, entry.value))
  }

  by_contest.map((contest, changes) => CloseCall { contest, changes })
}

fn summary(seed: Int, tally: Tally) -> Text {
  var text = "TRIALS\n{counted(tally.trials, "trial")} with seed {seed}. "
  if tally.changed == 0 {
    text.add("No seat changed in any of them.\n")
  } else {
    text.add("A seat changed in {frequency(tally.changed, tally)}.\n")
  }

  if tally.tied > 0 {
    text.add("A tie that the rules can't settle came up in {frequency(tally.tied, tally)}.\n")
  }

  text
}

fn fragile_seats(election: Election, tally: Tally, close_calls: [CloseCall]) -> Text {
  var numbers_by_seat = Map<Holder, List<Text>>()
  for at, close_call in close_calls {
    for (change, _) in close_call.changes {
      numbers_by_seat.get_or_insert(change.from, []).push_unique("{at + 1}")
    }
  }

  var rows: List<List<Text>> = [["Seat", "Trials", "Share", "Close calls"]]
  for entry in tally.by_seat.entry_list().sorted_by(entry => -entry.value) {
    numbers = numbers_by_seat.get(entry.key) else panic("a seat is only counted with its change")
    rows.push([
      holder_name(election, entry.key),
      entry.value.with_commas(),
      share(entry.value, tally.trials),
      numbers.join(", "),
    ])
  }

  "FRAGILE SEATS\n{unicode.format_table(rows, [:left, :right, :right])}\n"
    + "Below, a precinct's doubt is the share of a close call's variance that its recount removes.\n"
}

// Returns a title, and a line with the margin.
fn describe_contest(election: Election, contest: Contest) -> Text {
  margin = Margin.new(election, contest)
  "{contest_name(election, contest)}\n{describe_margin(election, margin)}.\n"
}

fn describe_margin(election: Election, margin: Margin) -> Text {
  match margin {
    :to_overtake(gain, loss) =>
      "{party_name(election, gain.party)} would be ahead with {counted(gain.votes, "more vote")}, "
        + "or if {party_name(election, loss.party)} lost {counted(loss.votes, "vote")}"
    :to_qualify(gain) =>
      "{party_name(election, gain.party)} would qualify with {counted(gain.votes, "more vote")}"
    :to_drop_out(loss) =>
      "{party_name(election, loss.party)} would drop out if it lost {counted(loss.votes, "vote")}"
  }
}

fn precincts_to_recount(election: Election, contest: Contest, max_precincts: Int) -> Text {
  parties = contest.parties()
  var header: List<Text> = ["Precinct", "Doubt"]
  for party in parties { header.push(party_name(election, party)) }
  var rows: List<List<Text>> = [header]
  list = bearings.short_list(election, contest, max_precincts)
  for bearing in list.listed {
    var row: List<Text> = [election.counts.names.at(bearing.precinct), doubt(bearing.share)]
    for party in parties {
      kind = election.counts.columns[party].at(bearing.precinct)
      row.push(
        "{kind.count().with_commas()} ±{largest_error(kind.count(), kind.rate()).with_commas()}"
      )
    }

    rows.push(row)
  }

  table = unicode.format_table(rows, [:left, :right, :right, :right])
  if list.others == 0 { return table }
  others = counted(list.others, "more precinct")
  "{table}The other {others_doubt(election, contest, list)} of the doubt is in {others}.\n"
}

// The unlisted shares are added from the largest down. That order only shows if their sum is on the
// edge between two figures, so only then are they all kept and sorted.
fn others_doubt(election: Election, contest: Contest, list: bearings.ShortList) -> Text {
  shown = doubt(list.others_share - list.rounding)
  if shown == doubt(list.others_share + list.rounding) { return shown }
  var sum = 0.0
  for bearing in bearings.bearings(election, contest)[list.listed.size..] { sum += bearing.share }
  doubt(sum)
}

// Changes that have the same example are listed together above it.
fn changes_with_examples(
  election: Election,
  tally: Tally,
  close_call: CloseCall,
  examples: Examples,
) -> Text {
  var text = ""
  for number, changes in close_call.changes.group_by(
    ((_, occurrences)) => occurrences.example.trial
  ) {
    text.add("\n")
    for (change, occurrences) in changes {
      (from, to) = (holder_name(election, change.from), holder_name(election, change.to))
      text.add("{from} -> {to}, in {frequency(occurrences.trials, tally)}\n")
    }

    text.add("Example: trial {number}\n")
    shown = examples.get((number, close_call.contest)) else panic("every change has an example")
    for line in shown.lines() { text.add("  {line}\n") }
  }

  text
}

// The text of each example, by its trial and contest.
type Examples = Map<(Int, Contest), Text>

// Replays each example's trial once, however many changes it stands for.
fn write_examples(election: Election, miscounts: Miscounts, tally: Tally) -> Examples {
  var by_trial = Map<Int, Set<Change>>()
  for change, occurrences in tally.by_change {
    by_trial.get_or_insert(occurrences.example.trial, Set()).add(change)
  }

  written = parallel.map(by_trial.entry_list(), entry => {
    (number, changes) = (entry.key, entry.value)
    trial = miscounts.trial(number)
    outcome = allocate(election.rules, trial.totals)

    // The lanes found these changes, and the plain code has to find them too.
    if not Set.of(election.changes_in(outcome)).has_all(changes) {
      panic("the lanes agree with the plain allocation")
    }

    Set.of(changes.map(change => change.contest))
      .map(contest => ((number, contest), example(election, contest, miscounts, trial, outcome)))
  })

  Map.of_pairs(written.flatten())
}

// Shows the parties that are in the contest or whose seats changed, and the errors that did most.
fn example(
  election: Election,
  contest: Contest,
  miscounts: Miscounts,
  trial: Trial,
  after: Outcome,
) -> Text {
  var rows: List<List<Text>> = [["Party", "Votes", "Seats"]]
  for party, votes in trial.totals {
    (seats_before, seats_after) = (seats_held(election.outcome, party), seats_held(after, party))
    if seats_before == seats_after and not contest.parties().has(party) { continue }
    rows.push([
      party_name(election, party),
      step(election.totals[party], votes),
      "{seats_before} -> {seats_after}",
    ])
  }

  var errors: List<List<Text>> = [["Precinct", "Party", "Votes"]]
  for push in pushes.largest_pushes(election, contest, miscounts, trial, errors_per_example) {
    name = election.counts.names.at(push.precinct)
    errors.push([name, party_name(election, push.party), step(push.reported, push.drawn)])
  }

  unicode.format_table(rows, [:left, :right])
    + "The errors that mattered most:\n"
    + unicode.format_table(errors, [:left, :left, :right])
}

fn seats_held(outcome: Outcome, party: Size) -> Text {
  "{outcome.won[party].with_commas()}{if outcome.is_tied[party] { " and a tie" } else { "" }}"
}

fn step(before: Int, after: Int) -> Text { "{before.with_commas()} -> {after.with_commas()}" }

fn holder_name(election: Election, holder: Holder) -> Text {
  match holder {
    :party(seat) => seat_name(election, seat)
    :tie(seats) => "a tie between {tied_parties(election, seats)}"
    :nobody => "nobody, as no party qualifies"
  }
}

fn frequency(trials: Int, tally: Tally) -> Text {
  "{counted(trials, "trial")} ({share(trials, tally.trials)})"
}

// A precinct that's listed has some doubt, however little.
fn doubt(fraction: F64) -> Text {
  if fraction < 0.0001 { "<0.01%" } else { "{(fraction * 100.0).to_fixed(2)}%" }
}
