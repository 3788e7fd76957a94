import ./counts_file
import ./samples { SmallRules, SmallVotes, dhondt, small_election }
import ./trials

test doubt {
  0.42444 => "42.44%"
  0.00002 => "<0.01%"
}

test "a share on the edge between two figures is added up in order" {
  // Each of these precincts has 1/32 of the doubt, so the other 31 have 96.875%.
  rows = List.filled_by(32, name => "{name},100,99\n").join("")
  election = Election.new(counts_file.parse("precinct,Red,Blue\n{rows}", 1), dhondt(2, 1))
  contest = Contest.ratio(Seat { party: 0, held: 0 }, Seat { party: 1, held: 0 })
  var in_order = 0.0
  for bearing in bearings.bearings(election, contest)[1..] { in_order += bearing.share }
  expect precincts_to_recount(election, contest, 1)
    .ends_with("The other {doubt(in_order)} of the doubt is in 31 more precincts.\n")
}

test "a margin is given both ways, with commas, and the challenger's gain first" {
  election =
    Election.new(counts_file.parse("precinct,Large,Small\nA,990000,100500", 1), dhondt(2, 10))
  contest = Contest.ratio(Seat { party: 1, held: 0 }, Seat { party: 0, held: 9 })
  expect describe_contest(election, contest) == """
    Small seat 1 against Large seat 10
    Large would be ahead with 15,001 more votes, or if Small lost 1,501 votes.

    """
}

test "every change is listed, with an example" (small: SmallRules, votes: SmallVotes, seed: Int) {
  election = small_election(small, votes, 40) else return
  miscounts = Miscounts.new(election.counts, seed)
  tally = trials.run(election, miscounts, 32)
  lines = write(election, miscounts, tally, 1).lines().map(line => Text(line))
  for change, occurrences in tally.by_change {
    (from, to) = (holder_name(election, change.from), holder_name(election, change.to))
    expect lines.any(line => line.starts_with("{from} -> {to}, in {occurrences.trials} trial"))
    expect lines.has("Example: trial {occurrences.example.trial}")
    expect not bearings.bearings(election, change.contest).is_empty()
    expect match Margin.new(election, change.contest) {
      :to_overtake(gain, loss) => gain.votes > 0 and 0 < loss.votes <= election.totals[loss.party]
      :to_qualify(shift) | :to_drop_out(shift) => shift.votes > 0
    }
  }
}
