import ./allocation { allocate }
import ./rules { Party, max_divisor }
import ./samples { dhondt, election_of, red_against_blue, with_green_threshold }

fn gain_in(election: Election, contest: Contest) -> Int {
  :to_overtake(gain, _) = Margin.new(election, contest) else panic("it's between seats")
  gain.votes
}

test "a margin between seats has the challenger's gain and the defender's loss" {
  expect Margin.new(election_of("A,210,100,0,", dhondt(3, 2), rate: 1), red_against_blue)
    == :to_overtake(Shift { party: 1, votes: 6 }, Shift { party: 0, votes: 11 })
}

test "a challenger's gain takes it past the defender, and not just level" {
  expect gain_in(election_of("A,210,100,0,", dhondt(3, 2), rate: 1), red_against_blue) == 6
  expect gain_in(election_of("A,211,100,0,", dhondt(3, 2), rate: 1), red_against_blue) == 6
  expect gain_in(election_of("A,200,100,0,", dhondt(3, 2), rate: 1), red_against_blue) == 1
}

test "drawing level is enough if the tie rules favor the challenger" {
  fewer_seats = Rules { ..dhondt(3, 2), tie_rule: :fewer_seats }
  by_lot = Rules { ..dhondt(3, 2), parties: [Party {}, Party { tie_rank: 1 }, Party {}] }
  rules = each(fewer_seats, by_lot)
  expect allocate(rules, [200, 100, 0]).won == [1, 1, 0]
  expect gain_in(election_of("A,200,99,0,", rules, rate: 1), red_against_blue) == 1
  expect gain_in(election_of("A,201,99,0,", rules, rate: 1), red_against_blue) == 2
}

test "a challenger may need more votes than an election can have" {
  rules = Rules { ..dhondt(3, 2), divisors: [1, max_divisor] }
  contest = Contest.ratio(Seat { party: 0, held: 0 }, Seat { party: 1, held: 1 })
  expect gain_in(election_of("A,1000000000,1000000000,0,", rules, rate: 1), contest)
    == 1_999_999_999_000_000_001
}

// The votes that Red has to lose for Blue's first seat to be ahead of its second.
fn reds_loss(rules: Rules, red: Votes, blue: Votes) -> Int {
  defenders_loss(rules, [red, blue, 0], Seat { party: 0, held: 1 }, Seat { party: 1, held: 0 })
}

test "a defender's loss takes it below the challenger, as an unsettled tie isn't ahead" {
  expect reds_loss(dhondt(3, 2), 210, 100) == 11
  expect reds_loss(dhondt(3, 2), 200, 100) == 1
}

test "falling level is enough just when the tie rules favor the challenger" {
  lot_for_blue = Rules { ..dhondt(3, 2), parties: [Party {}, Party { tie_rank: 1 }, Party {}] }
  lot_for_red = Rules { ..dhondt(3, 2), parties: [Party { tie_rank: 1 }, Party {}, Party {}] }
  expect reds_loss(lot_for_blue, 210, 100) == 10
  expect reds_loss(lot_for_red, 210, 100) == 11
  expect reds_loss(Rules { ..lot_for_red, tie_rule: :fewer_seats }, 210, 100) == 10
  expect reds_loss(Rules { ..lot_for_blue, tie_rule: :more_votes }, 210, 100) == 11
}

test "with equal divisors, a defender that falls level no longer has more votes" {
  rules = Rules {
    ..dhondt(2, 1),
    parties: [Party {}, Party { tie_rank: 1 }],
    tie_rule: :more_votes,
  }

  (red, blue) = (Seat { party: 0, held: 0 }, Seat { party: 1, held: 0 })
  expect defenders_loss(rules, [105, 100], red, blue) == 5
  expect defenders_loss(rules, [100, 105], blue, red) == 6
}

test "a defender may have to lose every vote, whatever its threshold" {
  rules = Rules { parties: [Party { threshold: 400_000 }, Party {}], divisors: [1, max_divisor] }
  (first, second) = (Seat { party: 0, held: 0 }, Seat { party: 1, held: 1 })
  expect defenders_loss(rules, [1_000_000_000, 1_000_000_000], first, second) == 1_000_000_000
}

test "a threshold's margin is the fewest votes that cross it" {
  rules = with_green_threshold(each(0, 50_000, 333_333, 900_000))
  green = each(1, 4, 5, 6, 47, 48, 855, 900)
  election = election_of("A,95,0,{green},", rules, rate: 1)
  was_qualified = election.outcome.is_qualified[2]
  needed = votes_to_cross(rules, election.totals, 2)
  shift = Shift { party: 2, votes: needed }
  expect Margin.new(election, :threshold(2))
    == if was_qualified { :to_drop_out(shift) } else { :to_qualify(shift) }
  for moved in [needed - 1, needed] {
    votes = if was_qualified { green - moved } else { green + moved }
    expect (allocate(rules, [95, 0, votes]).is_qualified[2] != was_qualified) == (moved == needed)
  }
}
