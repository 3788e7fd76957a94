import ./miscounts
import ./samples { dhondt, election_of, red_against_blue, with_green_threshold }

// Finds the largest pushes among the given counts, which are `votes[party][precinct]`.
fn pushes_in(election: Election, contest: Contest, votes: [List<Int>], most: Size) -> List<Push> {
  var pushes = Pushes { most }
  for party, weight in weights(election.rules, election.outcome, contest) {
    for precinct, drawn in votes[party] {
      pushes.add(
        weight,
        party,
        precinct,
        election.counts.columns[party].at(precinct).count(),
        drawn,
      )
    }
  }

  pushes.largest
}

test "a trial's pushes are those of its replayed counts" {
  election = election_of(
    "A,900,500,90,\nB,1000,500,90,\nC,1000,400,90,",
    with_green_threshold(50_000),
    rate: 1,
  )
  miscounts = Miscounts.new(election.counts, 1)
  (contest, number) = (each(red_against_blue, Contest.threshold(2)), each(1..5))
  votes = miscounts.votes(number).map(column => column.map(drawn => Int(drawn)))
  expect largest_pushes(election, contest, miscounts, miscounts.trial(number), 3)
    == pushes_in(election, contest, votes, 3)
}

test "only errors that favor the challenger push, by their size over their party's divisor" {
  election = election_of("A,100,50,9,\nB,100,50,9,\nC,100,40,9,", dhondt(3, 2), rate: 1)
  trial: List<List<Int>> = [[94, 109, 99], [52, 45, 44], [0, 9, 30]]
  pushes = pushes_in(election, red_against_blue, trial, 9)
  expect pushes.map(push => (push.party, push.precinct)) == [(1, 2), (0, 0), (1, 0), (0, 2)]
  expect pushes_in(election, red_against_blue, trial, 2) == pushes[..2]
}

test "errors push a threshold from whichever side the party is on" {
  trial: List<List<Int>> = [[90, 90], [0, 0], [9, 12]]
  above = election_of("A,90,0,10,\nB,90,0,10,", with_green_threshold(100_000), rate: 1)
  expect pushes_in(above, :threshold(2), trial, 9).map(push => push.precinct) == [0]
  below = election_of("A,90,0,10,\nB,90,0,10,", with_green_threshold(100_001), rate: 1)
  expect pushes_in(below, :threshold(2), trial, 9).map(push => push.precinct) == [1]
}
