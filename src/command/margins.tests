// The line of a close call that gives its margin.
import server/scenarios
import ./helpers { output_of, saved_report, with_files }
import ./inputs { example_counts, example_rules, two_seats }

const large_and_small = "precinct,Large,Small\nNorth,600,40\nSouth,390,60\n"

test "a small defender's loss is far less than its challenger's gain" with scenarios {
  rules = `{"seats": 10, "divisors": "dhondt"}`
  with_files(rules, large_and_small, () => {
    report = output_of("--error 3 --trials 200")
    expect report.contains("Large would be ahead with 11 more votes, or if Small lost 2 votes.")
    expect report == saved_report("small_defender.txt")
  })
}

test "both figures count on more_votes, where it favors the challenger" with scenarios {
  rules = `{"seats": 10, "divisors": "dhondt", "tie_rule": "more_votes"}`
  with_files(rules, large_and_small, () => {
    report = output_of("--error 3 --trials 200")
    expect report.contains("Large would be ahead with 10 more votes, or if Small lost 1 vote.")
    expect report == saved_report("tie_rule_favors_challenger.txt")
  })
}

test "neither figure counts on a tie order that favors the defender" with scenarios {
  rules = `{"seats": 10, "divisors": "dhondt", "tie_order": ["Small", "Large"]}`
  with_files(rules, large_and_small, () => {
    report = output_of("--error 3 --trials 200")
    expect report.contains("Large would be ahead with 11 more votes, or if Small lost 2 votes.")
    expect report == saved_report("tie_order_favors_defender.txt")
  })
}

test "both figures put the tie rule before the tie order" with scenarios {
  rules =
    `{"seats": 2, "divisors": "dhondt", "tie_rule": "fewer_seats", "tie_order": ["Red", "Blue"]}`
  rows = "precinct,Red,Blue\nNorth,200,99\n"
  with_files(rules, rows, () => {
    report = output_of("--error 2 --trials 100")
    expect report.contains("Blue would be ahead with 1 more vote, or if Red lost 2 votes.")
    expect report == saved_report("tie_rule_before_tie_order.txt")
  })
}

test "an unsettled tie is a vote from turning, either way" with scenarios {
  with_files(two_seats, "precinct,Red,Blue\nNorth,200,100\n", () => {
    report = output_of("--error 1 --trials 100")
    expect report.contains("Red would be ahead with 1 more vote, or if Blue lost 1 vote.")
    expect report.contains("Blue would be ahead with 1 more vote, or if Red lost 1 vote.")
    expect report == saved_report("unsettled_tie.txt")
  })
}

test "a party's threshold keeps its line beside margins that go both ways" with scenarios {
  with_files(example_rules, example_counts, () => {
    report = output_of("--error 0.5 --trials 2000 --precincts 2")
    expect report.contains("Green would drop out if it lost 4 votes.")
    expect report.contains("Islanders would be ahead with 5 more votes, or if Red lost 36 votes.")
    expect report == saved_report("threshold_beside_seats.txt")
  })
}

test "a defender's loss leaves out the threshold that it would cross first" with scenarios {
  rules = `{"seats": 11, "divisors": "dhondt", "threshold_percent": 8}`
  rows = "precinct,Large,Middle,Small,error_percent\nNorth,3200,1400,0,\nSouth,3100,1490,0,\nIsland,0,0,805,0\n"
  with_files(rules, rows, () => {
    report = output_of("--error 10 --trials 200")
    expect report.contains("Small would drop out if it lost 6 votes.")
    expect report.contains("Large would be ahead with 141 more votes, or if Small lost 18 votes.")
    expect report == saved_report("loss_past_threshold.txt")
  })
}

test "a defender may have to lose its only vote, at the largest votes and divisors" with scenarios {
  rules = `{"seats": 2, "divisors": [0.0001, 200000]}`
  rows = "precinct,Large,Small\nNorth,1999999990,1\n"
  with_files(rules, rows, () => {
    report = output_of("--error 100 --trials 50")
    expect report.contains("Large would be ahead with 11 more votes, or if Small lost 1 vote.")
    expect report == saved_report("defenders_only_vote.txt")
  })
}
