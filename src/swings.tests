import ./rules { Rules, max_divisor }
import ./samples { dhondt, election_of, red_against_blue, with_green_threshold }

test "a limit is rounded up, and goes by its precinct's own rate" {
  election = election_of("A,100,11,0,\nB,100,1,7,0\nC,100,1,7,100", dhondt(3, 2), rate: 10)
  expect Limits.new(election).by_party == [[10, 0, 100], [2, 0, 1], [0, 0, 7]]
}

test "between seats, each party's limit is over its own seat's divisor" {
  election = election_of("A,200,10,500,\nB,10,90,0,", dhondt(3, 2), rate: 10)
  expect Limits.new(election).swings(red_against_blue) == [20 + 2 * 1, 1 + 2 * 9]
}

test "for a threshold, the other parties' limits count by its share" {
  election = election_of("A,200,100,30,\nB,0,0,10,", with_green_threshold(50_000), rate: 10)
  expect Limits.new(election).swings(:threshold(2)) == [950_000 * 3 + 50_000 * 30, 950_000]
}

test "drawing level turns a seat unless the tie rules favor it" {
  rows = "A,210,100,0,"
  expect swing_to_turn(election_of(rows, dhondt(3, 2), rate: 10), red_against_blue) == 10
  for (rule, swing) in [(rules.TieRule.fewer_seats, 10), (:more_votes, 11)] {
    election = election_of(rows, Rules { ..dhondt(3, 2), tie_rule: rule }, rate: 10)
    expect swing_to_turn(election, red_against_blue) == swing
  }
}

test "between tied seats, the second has to get ahead" {
  expect swing_to_turn(election_of("A,200,100,0,", dhondt(3, 2), rate: 10), red_against_blue) == 1
}

test "a party qualifies on its threshold, and drops out below it" {
  rules = with_green_threshold(100_000)
  expect swing_to_turn(election_of("A,50,40,10,", rules, rate: 10), :threshold(2)) == 1
  expect swing_to_turn(election_of("A,50,41,9,", rules, rate: 10), :threshold(2)) == million
}

test "losing every vote is enough to drop out, with no threshold or no rivals" {
  expect swing_to_turn(election_of("A,5,5,7,", dhondt(3, 2), rate: 10), :threshold(2))
    == 7 * million
  expect swing_to_turn(
    election_of("A,0,0,7,", with_green_threshold(100_000), rate: 10),
    :threshold(2),
  ) == 7 * 900_000
}

test "the largest swing fits" {
  rules = Rules { ..dhondt(3, 2), divisors: [max_divisor - 1, max_divisor] }
  election = election_of("A,1,1999999999,0,100", rules, rate: 10)
  expect Limits.new(election).swings(red_against_blue) == [4_000_000_000_000_000_000 - 1]
}

test "counts lean by their full limits, and only in the chosen precincts" {
  election =
    election_of("A,200,100,30,\nB,10,10,10,", with_green_threshold(each(50_000, 200_000)), rate: 10)
  limits = Limits.new(election)
  expect limits.leaning(red_against_blue, [0]) == [[180, 10], [110, 10], [30, 10]]
  expect limits.leaning(:threshold(2), [1])
    == if election.outcome.is_qualified[2] {
      [[200, 11], [100, 11], [30, 9]]
    } else {
      [[200, 9], [100, 9], [30, 11]]
    }
}
