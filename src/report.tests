import ./samples { SmallRules, SmallVotes, small_election }

test share {
  49_999, 1_000_000 => "4.99%"
  1, 1_000_000      => "<0.01%"
  0, 7              => "0.00%"
  7, 7              => "100.00%"
}

test doubt {
  0.42444 => "42.44%"
  0.00002 => "<0.01%"
}

test "every change is listed, with an example" (small: SmallRules, votes: SmallVotes, seed: Int) {
  election = small_election(small, votes, 40) else return
  miscounts = Miscounts.new(election.counts, seed)
  tally = stress.run(election, miscounts, 32)
  lines = write(election, miscounts, tally, 1).lines().map(line => Text(line))
  for change, occurrences in tally.by_change {
    (from, to) = (holder_name(election, change.from), holder_name(election, change.to))
    expect lines.any(line => line.starts_with("{from} -> {to}, in {occurrences.trials} trial"))
    expect lines.has("Example: trial {occurrences.example.trial}")
    expect contests.margin(election, change.contest) > 0
    expect not contests.bearings(election, change.contest, 1).listed.is_empty()
  }
}
