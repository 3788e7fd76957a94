import ./allocation { allocate }
import ./column
import ./miscounts
import ./rules { Party, max_divisor }
import ./samples { dhondt, election_of, red_against_blue, with_green_threshold }

test "a challenger's margin takes it past the defender, and not just level" {
  expect margin(election_of("A,210,100,0,", dhondt(3, 2), rate: 1), red_against_blue) == 6
  expect margin(election_of("A,211,100,0,", dhondt(3, 2), rate: 1), red_against_blue) == 6
  expect margin(election_of("A,200,100,0,", dhondt(3, 2), rate: 1), red_against_blue) == 1
}

test "drawing level is enough if the tie rules favor the challenger" {
  fewer_seats = Rules { ..dhondt(3, 2), tie_rule: :fewer_seats }
  by_lot = Rules { ..dhondt(3, 2), parties: [Party {}, Party { tie_rank: 1 }, Party {}] }
  rules = each(fewer_seats, by_lot)
  expect allocate(rules, [200, 100, 0]).won == [1, 1, 0]
  expect margin(election_of("A,200,99,0,", rules, rate: 1), red_against_blue) == 1
  expect margin(election_of("A,201,99,0,", rules, rate: 1), red_against_blue) == 2
}

test "a challenger may need more votes than an election can have" {
  rules = Rules { ..dhondt(3, 2), divisors: [1, max_divisor] }
  contest = Contest.ratio(Seat { party: 0, held: 0 }, Seat { party: 1, held: 1 })
  expect margin(election_of("A,1000000000,1000000000,0,", rules, rate: 1), contest)
    == 1_999_999_999_000_000_001
}

// The votes that Red has to lose for Blue's first seat to be ahead of its second.
fn reds_loss(rules: Rules, red: Votes, blue: Votes) -> Int {
  votes_to_fall_behind(
    rules,
    [red, blue, 0],
    Seat { party: 0, held: 1 },
    Seat { party: 1, held: 0 },
  )
}

test "a defender's loss takes it below the challenger, as an unsettled tie isn't ahead" {
  expect reds_loss(dhondt(3, 2), 210, 100) == 11
  expect reds_loss(dhondt(3, 2), 200, 100) == 1
}

test "falling level is enough just when the tie rules favor the challenger" {
  lot_for_blue = Rules { ..dhondt(3, 2), parties: [Party {}, Party { tie_rank: 1 }, Party {}] }
  lot_for_red = Rules { ..dhondt(3, 2), parties: [Party { tie_rank: 1 }, Party {}, Party {}] }
  expect reds_loss(lot_for_blue, 210, 100) == 10
  expect reds_loss(lot_for_red, 210, 100) == 11
  expect reds_loss(Rules { ..lot_for_red, tie_rule: :fewer_seats }, 210, 100) == 10
  expect reds_loss(Rules { ..lot_for_blue, tie_rule: :more_votes }, 210, 100) == 11
}

test "with equal divisors, a defender that falls level no longer has more votes" {
  rules = Rules {
    ..dhondt(2, 1),
    parties: [Party {}, Party { tie_rank: 1 }],
    tie_rule: :more_votes,
  }

  (red, blue) = (Seat { party: 0, held: 0 }, Seat { party: 1, held: 0 })
  expect votes_to_fall_behind(rules, [105, 100], red, blue) == 5
  expect votes_to_fall_behind(rules, [100, 105], blue, red) == 6
}

test "a defender may have to lose every vote, whatever its threshold" {
  rules = Rules { parties: [Party { threshold: 400_000 }, Party {}], divisors: [1, max_divisor] }
  (first, second) = (Seat { party: 0, held: 0 }, Seat { party: 1, held: 1 })
  expect votes_to_fall_behind(rules, [1_000_000_000, 1_000_000_000], first, second) == 1_000_000_000
}

test "a threshold's margin is the fewest votes that cross it" {
  rules = with_green_threshold(each(0, 50_000, 333_333, 900_000))
  green = each(1, 4, 5, 6, 47, 48, 855, 900)
  election = election_of("A,95,0,{green},", rules, rate: 1)
  was_qualified = election.outcome.is_qualified[2]
  needed = margin(election, :threshold(2))
  for moved in [needed - 1, needed] {
    votes = if was_qualified { green - moved } else { green + moved }
    expect (allocate(rules, [95, 0, votes]).is_qualified[2] != was_qualified) == (moved == needed)
  }
}

fn percentages(election: Election, contest: Contest) -> List<Text> {
  bearings(election, contest).map(bearing => {
    "{election.counts.names.at(bearing.precinct)} {(bearing.share * 100.0).to_fixed(0)}"
  })
}

test "a precinct bears by its rate and the rivals' votes, scaled by their divisors" {
  rows =
    "red,100000,0,0,\nblue,0,100000,0,\ngreen,0,0,100000,\nexact,900000,0,0,0\nrough,100000,0,0,3"
  expect percentages(election_of(rows, dhondt(3, 2), rate: 1), red_against_blue)
    == ["rough 64", "blue 29", "red 7"]
}

test "every party's votes bear on a threshold, and its own the most" {
  election =
    election_of("red,100000,0,0,\ngreen,0,0,100000,", with_green_threshold(250_000), rate: 1)
  expect percentages(election, :threshold(2)) == ["green 90", "red 10"]
}

test "a short list of bearings is the start of the full one" (counts: [[u8; 3]; 12], most: u8) {
  var rows = "exact,1,1,1,0\n"
  for name, row in counts { rows.add("{name},{row[0] % 4},{row[1] % 4},{row[2]},\n") }
  election = election_of(rows, dhondt(3, 2), rate: 1)
  all = bearings(election, red_against_blue)
  expect all.size == counts.count(row => row[0] % 4 + row[1] % 4 > 0)
  expect all == all.sorted_by(bearing => (-bearing.share, bearing.precinct))

  listed = all.first_items(most % 6 + 1)
  var others_share = 0.0
  for bearing in all[listed.size..] { others_share += bearing.share }
  list = short_list(election, red_against_blue, most % 6 + 1)
  expect list.listed == listed and list.others == all.size - listed.size
  expect (list.others_share - others_share).abs() <= list.rounding
}

test "each precinct's share is its own, across blocks and rare kinds" {
  rows = List.filled_by(block_size + 50, name => "{name},{name % 700},0,0,\n").join("")
  variances = List.filled_by(block_size + 50, name => error_variance(name % 700, 1))
  var total = 0.0
  for variance in variances { total += variance }
  found = bearings(election_of(rows, dhondt(3, 2), rate: 1), red_against_blue)
  expect found.size == variances.count(variance => variance > 0.0)
  expect found.all(bearing => bearing.share == variances[bearing.precinct] / total)
}

// Finds the largest pushes among the given counts, which are `votes[party][precinct]`.
fn pushes_in(election: Election, contest: Contest, votes: [List<Int>], most: Size) -> List<Push> {
  var pushes = Pushes { most }
  for party, weight in weights(election, contest) {
    for precinct, drawn in votes[party] {
      pushes.add(
        weight,
        party,
        precinct,
        election.counts.columns[party].at(precinct).count(),
        drawn,
      )
    }
  }

  pushes.largest
}

test "a trial's pushes are those of its replayed counts" {
  election = election_of(
    "A,900,500,90,\nB,1000,500,90,\nC,1000,400,90,",
    with_green_threshold(50_000),
    rate: 1,
  )
  miscounts = Miscounts.new(election.counts, 1)
  (contest, number) = (each(red_against_blue, Contest.threshold(2)), each(1..5))
  votes = miscounts.votes(number).map(column => column.map(drawn => Int(drawn)))
  expect largest_pushes(election, contest, miscounts, miscounts.trial(number), 3)
    == pushes_in(election, contest, votes, 3)
}

test "only errors that favor the challenger push, by their size over their party's divisor" {
  election = election_of("A,100,50,9,\nB,100,50,9,\nC,100,40,9,", dhondt(3, 2), rate: 1)
  trial: List<List<Int>> = [[94, 109, 99], [52, 45, 44], [0, 9, 30]]
  pushes = pushes_in(election, red_against_blue, trial, 9)
  expect pushes.map(push => (push.party, push.precinct)) == [(1, 2), (0, 0), (1, 0), (0, 2)]
  expect pushes_in(election, red_against_blue, trial, 2) == pushes[..2]
}

test "errors push a threshold from whichever side the party is on" {
  trial: List<List<Int>> = [[90, 90], [0, 0], [9, 12]]
  above = election_of("A,90,0,10,\nB,90,0,10,", with_green_threshold(100_000), rate: 1)
  expect pushes_in(above, :threshold(2), trial, 9).map(push => push.precinct) == [0]
  below = election_of("A,90,0,10,\nB,90,0,10,", with_green_threshold(100_001), rate: 1)
  expect pushes_in(below, :threshold(2), trial, 9).map(push => push.precinct) == [1]
}
