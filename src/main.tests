// These tests run the real main on a simulated machine.
import server/scenarios { CommandResult, run_command, start_command, write_file }

const example_rules: [u8] = embed "../example/rules.json"
const example_counts: [u8] = embed "../example/counts.csv"
const example_report: [u8] = embed "../example/report.txt"
const example_plan: [u8] = embed "../example/plan.txt"

fn with_files(rules: [u8], counts: [u8], scene: fn()) {
  scenarios.run(main, autostart: false, () => {
    write_file("rules.json", rules)
    write_file("counts.csv", counts)
    scene()
  })
}

// Returns what a successful run prints.
fn output_of(options: Str) -> Text {
  run = run_command("rules.json counts.csv {options}")
  expect run.exit_code == 0 and run.stderr == ""
  run.stdout
}

const one_seat = `{"seats": 1, "divisors": "dhondt"}`

test "the example gives its report" with scenarios {
  with_files(example_rules, example_counts, () => {
    expect output_of("--error 0.5 --trials 2000").bytes == example_report
  })
}

test "replaying an example gives counts with that example's result" with scenarios {
  with_files(example_rules, example_counts, () => {
    // The example's report shows Green going from 1,849 votes and a seat to 1,839 and none.
    write_file("counts.csv", output_of("--error 0.5 --replay 8"))
    expect output_of("--error 0 --trials 1").contains("Green       1,839   4.97%      0  below")
  })
}

test "--seed chooses the errors, for the trials and for a replay" with scenarios {
  with_files(example_rules, example_counts, () => {
    seed = each(-1, 0, 2, Int.max_value())
    reported = counts.parse(example_counts.utf8() else panic("it's text"), 0.5)
    drawn = reported.csv_with(Miscounts.new(reported, seed).votes(8))
    expect output_of("--error 0.5 --seed {seed} --replay 8") == drawn
    expect output_of("--error 0.5 --seed {seed} --trials 9").contains("9 trials with seed {seed}.")
  })
}

test "--precincts is how many are listed for a close call" with scenarios {
  rows = List.filled_by(8, name => "{name},50,50\n").join("")
  with_files(one_seat, "precinct,Red,Blue\n{rows}", () => {
    most = each(1, 7, 8, Int.max_value())
    lines = output_of("--error 10 --trials 1 --precincts {most}").lines().map(line => Text(line))
    expect lines.count(line => line.ends_with("12.50%  50 ±5  50 ±5")) == min(most, 8)
    expect lines.any(line => line.starts_with("The other ")) == (most < 8)
  })
}

test "a tie in the reported counts is reported, with or without errors" with scenarios {
  with_files(one_seat, "precinct,Red,Blue,Green\nQuay,7,7,7", () => {
    expect output_of("--error 0 --trials 20") == """
      REPORTED RESULT
      1 seat, 21 votes, 1 precinct

      Party  Votes   Share  Seats
      Red        7  33.33%      0  tied for one more
      Blue       7  33.33%      0  tied for one more
      Green      7  33.33%      0  tied for one more

      Unsettled tie: the rules can't decide between Red, Blue and Green for 1 seat.

      TRIALS
      20 trials with seed 1. No seat changed in any of them.
      A tie that the rules can't settle came up in 20 trials (100.00%).

      """
    expect output_of("--error 10 --trials 20").contains("FRAGILE SEATS\nSeat")
  })
}

test "a party below its threshold is marked" with scenarios {
  with_files(
    `{"seats": 50, "divisors": "dhondt", "threshold_percent": 10}`,
    "precinct,Red,Blue\nQuay,91,9",
    () => {
      expect output_of("--error 0 --trials 1")
        .contains("Blue       9   9.00%      0  below its 10% threshold\n")
    },
  )
}

test "a name can't send control characters to the terminal" with scenarios {
  with_files(one_seat, "precinct,R\u{1b}ed,B\u{1b}lue\nQu\u{1b}ay,7,7", () => {
    expect not output_of("--error 50 --trials 20").contains("\u{1b}")
    expect not output_of("--error 50 --plan 1").contains("\u{1b}")
  })
}

fn refusal(exit_code: u8, message: Str) -> CommandResult {
  CommandResult { exit_code, stderr: "seatstress: {message}\n" }
}

test "each failure has its message and exit code" with scenarios {
  with_files(one_seat, "precinct,Red\nQuay,0", () => {
    write_file("bad.json", "\{}")
    expect run_command("rules.json counts.csv")
      == refusal(1, "counts.csv: line 2: no error rate: give --error, or an error_percent")
    expect run_command("bad.json counts.csv --error 1")
      == refusal(1, "bad.json: \"seats\": is needed")
    expect run_command("rules.json counts.csv --error 1")
      == refusal(1, "no party qualifies for a seat, so there's no result to test")
    expect run_command("rules.json x --error 1") == refusal(2, "\"x\": no such file or folder")
    expect run_command("rules.json counts.csv --error 101").exit_code == 2
    expect run_command("rules.json counts.csv --error 1 --trials 0").exit_code == 2
    expect run_command("--help").stdout.contains("usage")
  })
}

test "a replay with too many votes is printed, but refused when it's read back" with scenarios {
  with_files(one_seat, "precinct,Large,Small\nNorth,1999999990,1", () => {
    replay = output_of("--error 100 --replay 40")
    expect replay == "precinct,Large,Small\nNorth,3280959208,1\n"
    write_file("counts.csv", replay)
    expect run_command("rules.json counts.csv --error 0") == refusal(
      1,
      "counts.csv: line 2: the votes for Large must be a whole number from 0 to 2,000,000,000, not \"3280959208\"",
    )
  })
}

test "a reader that goes away ends the tool with 141" with scenarios {
  with_files(one_seat, "precinct,Red\nQuay,1", () => {
    process = start_command("rules.json counts.csv --error 0 --trials 1")
    process.close_output()
    expect process.wait_for_exit(1m) == 141
  })
}

// These whole reports show each margin both ways, and pin the trials, fragile seats and examples.
test "a small defender's loss is far less than its challenger's gain" with scenarios {
  rules = `{"seats": 10, "divisors": "dhondt"}`
  rows = "precinct,Large,Small\nNorth,600,40\nSouth,390,60\n"
  with_files(rules, rows, () => {
    expect output_of("--error 3 --trials 200") == """
      REPORTED RESULT
      10 seats, 1,090 votes, 2 precincts

      Party  Votes   Share  Seats
      Large    990  90.82%      9
      Small    100   9.17%      1

      TRIALS
      200 trials with seed 1. A seat changed in 74 trials (37.00%).
      A tie that the rules can't settle came up in 5 trials (2.50%).

      FRAGILE SEATS
      Seat          Trials   Share  Close calls
      Small seat 1      74  37.00%  1

      Below, a precinct's doubt is the share of a close call's variance that its recount removes.

      CLOSE CALL 1: Small seat 1 against Large seat 10
      Large would be ahead with 11 more votes, or if Small lost 2 votes.

      Precinct   Doubt  Small    Large
      South     51.38%  60 ±2  390 ±12
      North     48.62%  40 ±2  600 ±18

      Small seat 1 -> Large seat 10, in 69 trials (34.50%)
      Example: trial 3
        Party       Votes  Seats
        Large  990 -> 993  9 -> 10
        Small   100 -> 98  1 -> 0
        The errors that mattered most:
        Precinct  Party       Votes
        South     Small    60 -> 58
        South     Large  390 -> 401

      Small seat 1 -> a tie between Large and Small, in 5 trials (2.50%)
      Example: trial 16
        Party         Votes  Seats
        Large  990 -> 1,000  9 -> 9 and a tie
        Small    100 -> 100  1 -> 0 and a tie
        The errors that mattered most:
        Precinct  Party       Votes
        North     Large  600 -> 617

      """
  })
}

test "both figures count on more_votes, where it favors the challenger" with scenarios {
  rules = `{"seats": 10, "divisors": "dhondt", "tie_rule": "more_votes"}`
  rows = "precinct,Large,Small\nNorth,600,40\nSouth,390,60\n"
  with_files(rules, rows, () => {
    expect output_of("--error 3 --trials 200") == """
      REPORTED RESULT
      10 seats, 1,090 votes, 2 precincts

      Party  Votes   Share  Seats
      Large    990  90.82%      9
      Small    100   9.17%      1

      TRIALS
      200 trials with seed 1. A seat changed in 74 trials (37.00%).

      FRAGILE SEATS
      Seat          Trials   Share  Close calls
      Small seat 1      74  37.00%  1

      Below, a precinct's doubt is the share of a close call's variance that its recount removes.

      CLOSE CALL 1: Small seat 1 against Large seat 10
      Large would be ahead with 10 more votes, or if Small lost 1 vote.

      Precinct   Doubt  Small    Large
      South     51.38%  60 ±2  390 ±12
      North     48.62%  40 ±2  600 ±18

      Small seat 1 -> Large seat 10, in 74 trials (37.00%)
      Example: trial 3
        Party       Votes  Seats
        Large  990 -> 993  9 -> 10
        Small   100 -> 98  1 -> 0
        The errors that mattered most:
        Precinct  Party       Votes
        South     Small    60 -> 58
        South     Large  390 -> 401

      """
  })
}

test "neither figure counts on a tie order that favors the defender" with scenarios {
  rules = `{"seats": 10, "divisors": "dhondt", "tie_order": ["Small", "Large"]}`
  rows = "precinct,Large,Small\nNorth,600,40\nSouth,390,60\n"
  with_files(rules, rows, () => {
    expect output_of("--error 3 --trials 200") == """
      REPORTED RESULT
      10 seats, 1,090 votes, 2 precincts

      Party  Votes   Share  Seats
      Large    990  90.82%      9
      Small    100   9.17%      1

      TRIALS
      200 trials with seed 1. A seat changed in 69 trials (34.50%).

      FRAGILE SEATS
      Seat          Trials   Share  Close calls
      Small seat 1      69  34.50%  1

      Below, a precinct's doubt is the share of a close call's variance that its recount removes.

      CLOSE CALL 1: Small seat 1 against Large seat 10
      Large would be ahead with 11 more votes, or if Small lost 2 votes.

      Precinct   Doubt  Small    Large
      South     51.38%  60 ±2  390 ±12
      North     48.62%  40 ±2  600 ±18

      Small seat 1 -> Large seat 10, in 69 trials (34.50%)
      Example: trial 3
        Party       Votes  Seats
        Large  990 -> 993  9 -> 10
        Small   100 -> 98  1 -> 0
        The errors that mattered most:
        Precinct  Party       Votes
        South     Small    60 -> 58
        South     Large  390 -> 401

      """
  })
}

test "both figures put the tie rule before the tie order" with scenarios {
  rules =
    `{"seats": 2, "divisors": "dhondt", "tie_rule": "fewer_seats", "tie_order": ["Red", "Blue"]}`
  rows = "precinct,Red,Blue\nNorth,200,99\n"
  with_files(rules, rows, () => {
    expect output_of("--error 2 --trials 100") == """
      REPORTED RESULT
      2 seats, 299 votes, 1 precinct

      Party  Votes   Share  Seats
      Red      200  66.88%      2
      Blue      99  33.11%      0

      TRIALS
      100 trials with seed 1. A seat changed in 38 trials (38.00%).

      FRAGILE SEATS
      Seat        Trials   Share  Close calls
      Red seat 2      38  38.00%  1

      Below, a precinct's doubt is the share of a close call's variance that its recount removes.

      CLOSE CALL 1: Red seat 2 against Blue seat 1
      Blue would be ahead with 1 more vote, or if Red lost 2 votes.

      Precinct    Doubt     Red   Blue
      North     100.00%  200 ±4  99 ±2

      Red seat 2 -> Blue seat 1, in 38 trials (38.00%)
      Example: trial 2
        Party       Votes  Seats
        Red    200 -> 196  2 -> 1
        Blue     99 -> 99  0 -> 1
        The errors that mattered most:
        Precinct  Party       Votes
        North     Red    200 -> 196

      """
  })
}

test "an unsettled tie is a vote from turning, either way" with scenarios {
  rules = `{"seats": 2, "divisors": "dhondt"}`
  rows = "precinct,Red,Blue\nNorth,200,100\n"
  with_files(rules, rows, () => {
    expect output_of("--error 1 --trials 100") == """
      REPORTED RESULT
      2 seats, 300 votes, 1 precinct

      Party  Votes   Share  Seats
      Red      200  66.66%      1  tied for one more
      Blue     100  33.33%      0  tied for one more

      Unsettled tie: the rules can't decide between Red and Blue for 1 seat.

      TRIALS
      100 trials with seed 1. A seat changed in 84 trials (84.00%).
      A tie that the rules can't settle came up in 16 trials (16.00%).

      FRAGILE SEATS
      Seat                        Trials   Share  Close calls
      a tie between Red and Blue      84  84.00%  1, 2

      Below, a precinct's doubt is the share of a close call's variance that its recount removes.

      CLOSE CALL 1: Blue seat 1 against Red seat 2
      Red would be ahead with 1 more vote, or if Blue lost 1 vote.

      Precinct    Doubt    Blue     Red
      North     100.00%  100 ±1  200 ±2

      a tie between Red and Blue -> Red seat 2, in 43 trials (43.00%)
      Example: trial 6
        Party       Votes  Seats
        Red    200 -> 201  1 and a tie -> 2
        Blue    100 -> 99  0 and a tie -> 0
        The errors that mattered most:
        Precinct  Party       Votes
        North     Blue    100 -> 99
        North     Red    200 -> 201

      CLOSE CALL 2: Red seat 2 against Blue seat 1
      Blue would be ahead with 1 more vote, or if Red lost 1 vote.

      Precinct    Doubt     Red    Blue
      North     100.00%  200 ±2  100 ±1

      a tie between Red and Blue -> Blue seat 1, in 41 trials (41.00%)
      Example: trial 1
        Party       Votes  Seats
        Red    200 -> 201  1 and a tie -> 1
        Blue   100 -> 101  0 and a tie -> 1
        The errors that mattered most:
        Precinct  Party       Votes
        North     Blue   100 -> 101

      """
  })
}

test "a party's threshold keeps its line beside margins that go both ways" with scenarios {
  with_files(example_rules, example_counts, () => {
    expect output_of("--error 0.5 --trials 2000 --precincts 2") == """
      REPORTED RESULT
      15 seats, 36,919 votes, 11 precincts

      Party       Votes   Share  Seats
      Red        14,060  38.08%      6
      Blue       12,802  34.67%      5
      Yellow      6,423  17.39%      3
      Green       1,849   5.00%      1
      Islanders   1,785   4.83%      0

      TRIALS
      2,000 trials with seed 1. A seat changed in 985 trials (49.25%).

      FRAGILE SEATS
      Seat           Trials   Share  Close calls
      Green seat 1      560  28.00%  1
      Red seat 6        419  20.95%  2
      Yellow seat 3       6   0.30%  3

      Below, a precinct's doubt is the share of a close call's variance that its recount removes.

      CLOSE CALL 1: Green and its 5% threshold
      Green would drop out if it lost 4 votes.

      Precinct       Doubt   Green
      Postal votes  42.44%  302 ±5
      Docks         36.34%  214 ±5
      The other 21.22% of the doubt is in 8 more precincts.

      Green seat 1 -> Islanders seat 1, in 560 trials (28.00%)
      Example: trial 8
        Party               Votes  Seats
        Green      1,849 -> 1,839  1 -> 0
        Islanders  1,785 -> 1,779  0 -> 1
        The errors that mattered most:
        Precinct      Party           Votes
        Docks         Green      214 -> 210
        Postal votes  Green      302 -> 298
        Postal votes  Blue   2,418 -> 2,452

      CLOSE CALL 2: Red seat 6 against Islanders seat 1
      Islanders would be ahead with 5 more votes, or if Red lost 36 votes.

      Precinct       Doubt        Red  Islanders
      Ferry Island  45.53%     188 ±1   1,478 ±8
      Docks         25.87%  2,210 ±45      61 ±2
      The other 28.60% of the doubt is in 8 more precincts.

      Red seat 6 -> Islanders seat 1, in 419 trials (20.95%)
      Example: trial 12
        Party                 Votes  Seats
        Red        14,060 -> 14,054  6 -> 5
        Islanders    1,785 -> 1,791  0 -> 1
        The errors that mattered most:
        Precinct      Party               Votes
        Ferry Island  Islanders  1,478 -> 1,484
        Postal votes  Red        2,630 -> 2,602
        Docks         Islanders        61 -> 62

      CLOSE CALL 3: Yellow seat 3 against Islanders seat 1
      Islanders would be ahead with 14 more votes, or if Yellow lost 49 votes.

      Precinct       Doubt     Yellow  Islanders
      Ferry Island  57.56%      75 ±1   1,478 ±8
      Postal votes  27.22%  1,105 ±17     140 ±3
      The other 15.22% of the doubt is in 8 more precincts.

      Yellow seat 3 -> Islanders seat 1, in 6 trials (0.30%)
      Example: trial 234
        Party               Votes  Seats
        Yellow     6,423 -> 6,407  3 -> 2
        Islanders  1,785 -> 1,794  0 -> 1
        The errors that mattered most:
        Precinct      Party               Votes
        Ferry Island  Islanders  1,478 -> 1,485
        Postal votes  Islanders      140 -> 142
        Docks         Yellow         330 -> 324

      """
  })
}

test "a defender's loss leaves out the threshold that it would cross first" with scenarios {
  rules = `{"seats": 11, "divisors": "dhondt", "threshold_percent": 8}`
  rows = "precinct,Large,Middle,Small,error_percent\nNorth,3200,1400,0,\nSouth,3100,1490,0,\nIsland,0,0,805,0\n"
  with_files(rules, rows, () => {
    expect output_of("--error 10 --trials 200") == """
      REPORTED RESULT
      11 seats, 9,995 votes, 3 precincts

      Party   Votes   Share  Seats
      Large   6,300  63.03%      7
      Middle  2,890  28.91%      3
      Small     805   8.05%      1

      TRIALS
      200 trials with seed 1. A seat changed in 80 trials (40.00%).
      A tie that the rules can't settle came up in 1 trial (0.50%).

      FRAGILE SEATS
      Seat          Trials   Share  Close calls
      Small seat 1      80  40.00%  1, 2

      Below, a precinct's doubt is the share of a close call's variance that its recount removes.

      CLOSE CALL 1: Small and its 8% threshold
      Small would drop out if it lost 6 votes.

      Precinct   Doubt  Small
      North     50.77%   0 ±0
      South     49.23%   0 ±0

      Small seat 1 -> Large seat 8, in 74 trials (37.00%)
      Example: trial 1
        Party           Votes  Seats
        Large  6,300 -> 6,587  7 -> 8
        Small      805 -> 805  1 -> 0
        The errors that mattered most:
        Precinct  Party            Votes
        South     Large   3,100 -> 3,282
        South     Middle  1,490 -> 1,617
        North     Large   3,200 -> 3,305

      Small seat 1 -> Middle seat 4, in 1 trial (0.50%)
      Example: trial 164
        Party            Votes  Seats
        Middle  2,890 -> 3,107  3 -> 4
        Small       805 -> 805  1 -> 0
        The errors that mattered most:
        Precinct  Party            Votes
        South     Middle  1,490 -> 1,602
        North     Middle  1,400 -> 1,505
        North     Large   3,200 -> 3,241

      CLOSE CALL 2: Small seat 1 against Large seat 8
      Large would be ahead with 141 more votes, or if Small lost 18 votes.

      Precinct   Doubt  Small       Large
      North     51.58%   0 ±0  3,200 ±320
      South     48.42%   0 ±0  3,100 ±310

      Small seat 1 -> Large seat 8, in 4 trials (2.00%)
      Example: trial 3
        Party           Votes  Seats
        Large  6,300 -> 6,444  7 -> 8
        Small      805 -> 805  1 -> 0
        The errors that mattered most:
        Precinct  Party           Votes
        South     Large  3,100 -> 3,377

      Small seat 1 -> a tie between Large and Small, in 1 trial (0.50%)
      Example: trial 132
        Party           Votes  Seats
        Large  6,300 -> 6,440  7 -> 7 and a tie
        Small      805 -> 805  1 -> 0 and a tie
        The errors that mattered most:
        Precinct  Party           Votes
        South     Large  3,100 -> 3,237
        North     Large  3,200 -> 3,203

      """
  })
}

test "a defender may have to lose its only vote, at the largest votes and divisors" with scenarios {
  rules = `{"seats": 2, "divisors": [0.0001, 200000]}`
  rows = "precinct,Large,Small\nNorth,1999999990,1\n"
  with_files(rules, rows, () => {
    expect output_of("--error 100 --trials 50") == """
      REPORTED RESULT
      2 seats, 1,999,999,991 votes, 1 precinct

      Party          Votes   Share  Seats
      Large  1,999,999,990  99.99%      1
      Small              1  <0.01%      1

      TRIALS
      50 trials with seed 1. A seat changed in 23 trials (46.00%).

      FRAGILE SEATS
      Seat          Trials   Share  Close calls
      Small seat 1      23  46.00%  1, 2

      Below, a precinct's doubt is the share of a close call's variance that its recount removes.

      CLOSE CALL 1: Small and its 0% threshold
      Small would drop out if it lost 1 vote.

      Precinct    Doubt  Small
      North     100.00%   1 ±1

      Small seat 1 -> Large seat 2, in 20 trials (40.00%)
      Example: trial 6
        Party                           Votes  Seats
        Large  1,999,999,990 -> 2,873,656,566  1 -> 2
        Small                          1 -> 0  1 -> 0
        The errors that mattered most:
        Precinct  Party   Votes
        North     Small  1 -> 0

      CLOSE CALL 2: Small seat 1 against Large seat 2
      Large would be ahead with 11 more votes, or if Small lost 1 vote.

      Precinct    Doubt  Small                         Large
      North     100.00%   1 ±1  1,999,999,990 ±1,999,999,990

      Small seat 1 -> Large seat 2, in 3 trials (6.00%)
      Example: trial 40
        Party                           Votes  Seats
        Large  1,999,999,990 -> 3,280,959,208  1 -> 2
        Small                          1 -> 1  1 -> 0
        The errors that mattered most:
        Precinct  Party                           Votes
        North     Large  1,999,999,990 -> 3,280,959,208

      """
  })
}

// Recount plans
test "the example gives its plan" with scenarios {
  with_files(example_rules, example_counts, () => {
    expect output_of("--error 0.5 --plan 2").bytes == example_plan
  })
}

test "a plan shows its closest call even if no recount is needed" with scenarios {
  rules = `{"seats": 3, "divisors": "dhondt"}`
  rows = """
    precinct,Red,Blue
    North,150,150
    East,200,180
    South,100,100
    West,170,160
    """
  with_files(rules, rows, () => {
    expect output_of("--error 4 --plan 1") == """
      REPORTED RESULT
      3 seats, 1,210 votes, 4 precincts

      Party  Votes   Share  Seats
      Red      620  51.23%      2
      Blue     590  48.76%      1

      RECOUNT PLAN
      Against errors in any 1 precinct.

      Call  Precincts  Contest
         1          2  Red seat 2 against Blue seat 2

      No recount is needed.

      """
  })
}

test "a plan goes by the tie rules, and not by the trials' options" with scenarios {
  rules = `{"seats": 3, "divisors": "dhondt", "tie_order": ["Red", "Blue"]}`
  rows = """
    precinct,Red,Blue
    North,150,150
    East,200,180
    South,100,100
    West,170,160
    """
  with_files(rules, rows, () => {
    expect output_of("--error 4 --plan 3 --trials 7 --seed 9 --precincts 1") == """
      REPORTED RESULT
      3 seats, 1,210 votes, 4 precincts

      Party  Votes   Share  Seats
      Red      620  51.23%      2
      Blue     590  48.76%      1

      RECOUNT PLAN
      Against errors in any 3 precincts.

      Call  Precincts  Contest
         1          3  Red seat 2 against Blue seat 2

      Recount 2 precincts, with 710 votes (58.67%).
      Precinct  Votes  Call
      East        380     1
      West        330     1

      """
  })
}

test "a plan has no calls if the party that could qualify would win nothing" with scenarios {
  rules = `{"seats": 2, "divisors": "dhondt", "threshold_percent": 10}`
  rows = """
    precinct,Red,Blue,Green
    North,300,202,48
    South,200,200,50
    """
  with_files(rules, rows, () => {
    expect output_of("--error 5 --plan 5") == """
      REPORTED RESULT
      2 seats, 1,000 votes, 2 precincts

      Party  Votes   Share  Seats
      Red      500  50.00%      1
      Blue     402  40.20%      1
      Green     98   9.80%      0  below its 10% threshold

      RECOUNT PLAN
      Against errors in any 5 precincts.

      No errors within the limits can change a seat.

      """
  })
}

test "a plan guards a reported tie from both sides" with scenarios {
  rules = `{"seats": 2, "divisors": "dhondt"}`
  rows = """
    precinct,Red,Blue,Green,error_percent
    North,40,20,5,
    East,100,30,5,0
    South,0,0,10,
    West,20,30,0,
    Hill,40,20,0,
    """
  with_files(rules, rows, () => {
    expect output_of("--error 10 --plan 1") == """
      REPORTED RESULT
      2 seats, 320 votes, 5 precincts

      Party  Votes   Share  Seats
      Red      200  62.50%      1  tied for one more
      Blue     100  31.25%      0  tied for one more
      Green     20   6.25%      0

      Unsettled tie: the rules can't decide between Red and Blue for 1 seat.

      RECOUNT PLAN
      Against errors in any 1 precinct.

      Call  Precincts  Contest
         1          1  Red seat 2 against Blue seat 1
         2          1  Blue seat 1 against Red seat 2

      Recount 3 precincts, with 175 votes (54.68%).
      Precinct  Votes  Call
      North        65     1
      West         50     1
      Hill         60     1

      """
  })
}

test "a plan guards against a party that could qualify" with scenarios {
  rules = `{"seats": 20, "divisors": "sainte_lague", "threshold_percent": 5}`
  rows = """
    precinct,Red,Blue,Green
    North,500,300,100
    East,2000,1600,50
    South,1000,800,130
    West,900,700,100
    Hill,900,810,110
    """
  with_files(rules, rows, () => {
    expect output_of("--error 2 --plan 3") == """
      REPORTED RESULT
      20 seats, 10,000 votes, 5 precincts

      Party  Votes   Share  Seats
      Red    5,300  53.00%     11
      Blue   4,210  42.10%      9
      Green    490   4.90%      0  below its 5% threshold

      RECOUNT PLAN
      Against errors in any 3 precincts.

      Call  Precincts  Contest
         1          3  Green and its 5% threshold

      Recount 3 precincts, with 7,400 votes (74.00%).
      Precinct  Votes  Call
      South     1,930     1
      Hill      1,820     1
      East      3,650     1

      """
    expect output_of("--error 2 --plan 2 --replay 1") == """
      precinct,Red,Blue,Green
      North,500,300,100
      East,1960,1568,51
      South,980,784,133
      West,900,700,100
      Hill,882,793,113

      """
  })
}

test "a recounted precinct with a rate of 0 is left out of the next plan" with scenarios {
  rules = `{"seats": 3, "divisors": "dhondt", "tie_order": ["Red", "Blue"]}`
  rows = "North,150,150,\nEast,200,180,0\nSouth,100,100,\nWest,170,160,0\n"
  with_files(rules, "precinct,Red,Blue,error_percent\n{rows}", () => {
    expect output_of("--error 4 --plan 3")
      .ends_with("\n\nNo errors within the limits can change a seat.\n")
  })
}

test "--plan takes any whole number from 1 up" with scenarios {
  with_files(one_seat, "precinct,Red,Blue\nQuay,8,7", () => {
    expect output_of("--error 1 --plan {Int.max_value()}")
      .contains("Against errors in any 9,223,372,036,854,775,807 precincts.\n")
    for wrong in ["0", "-1", "1.5", "all"] {
      run = run_command("rules.json counts.csv --error 1 --plan {wrong}")
      expect run.exit_code == 2 and run.stdout == "" and run.stderr.contains("--plan")
    }
  })
}

test "a plan's example between seats moves only those two parties, and turns the seat"
    with scenarios {
  with_files(example_rules, example_counts, () => {
    replay = output_of("--error 0.5 --plan 2 --replay 1 --trials 7 --seed 9")
    expect replay.contains("\nDocks,2210,870,330,214,61\nFerry Island,187,240,75,31,1486\n")
    write_file("counts.csv", replay)
    expect output_of("--error 0 --plan 1").contains("\nIslanders   1,793   4.85%      1\n")
  })
}

test "only a call that the plan shows can be replayed" with scenarios {
  rows = "precinct,Red,Blue\nNorth,150,150\nEast,200,180\nSouth,100,100\nWest,170,160\n"
  with_files(`{"seats": 3, "divisors": "dhondt"}`, rows, () => {
    expect run_command("rules.json counts.csv --error 4 --plan 1 --replay 2")
      == refusal(2, "--replay: this plan has no call 2")
    expect run_command("rules.json counts.csv --error 0 --plan 1 --replay 1")
      == refusal(2, "--replay: this plan has no call 1")
    zero = run_command("rules.json counts.csv --error 4 --plan 1 --replay 0")
    expect zero.exit_code == 2 and zero.stderr.contains("--replay")
  })
}

// Sealed precincts
const red_wins_ties = `{"seats": 3, "divisors": "dhondt", "tie_order": ["Red", "Blue"]}`
const four_precincts = """
  precinct,Red,Blue
  North,150,150
  East,200,180
  South,100,100
  West,170,160
  """

test "each call passes over a sealed precinct" with scenarios {
  with_files(example_rules, example_counts, () => {
    expect output_of("--error 0.5 --plan 2 --sealed University") == """
      REPORTED RESULT
      15 seats, 36,919 votes, 11 precincts

      Party       Votes   Share  Seats
      Red        14,060  38.08%      6
      Blue       12,802  34.67%      5
      Yellow      6,423  17.39%      3
      Green       1,849   5.00%      1
      Islanders   1,785   4.83%      0

      RECOUNT PLAN
      Against errors in any 2 precincts.
      Sealed: University

      Call  Precincts  Contest
         1          1  Red seat 6 against Islanders seat 1
         2          1  Green and its 5% threshold
         3          2  Yellow seat 3 against Islanders seat 1

      Recount 9 precincts, with 31,145 votes (84.36%).
      Precinct       Votes  Call
      Ferry Island   2,012     1
      Postal votes   6,595     1
      Docks          3,685     1
      Woodlands      3,886     2
      Castle Hill    3,178     2
      Market Square  3,326     2
      Westfield      3,011     2
      Abbey Road     2,985     2
      Mill Lane      2,467     2

      """
  })
}

test "sealed precincts are named once each, in the order of their rows" with scenarios {
  with_files(red_wins_ties, four_precincts, () => {
    expect output_of("--error 4 --plan 3 --sealed West --sealed East --sealed ' West '") == """
      REPORTED RESULT
      3 seats, 1,210 votes, 4 precincts

      Party  Votes   Share  Seats
      Red      620  51.23%      2
      Blue     590  48.76%      1

      RECOUNT PLAN
      Against errors in any 3 precincts.
      Sealed: East
      Sealed: West

      Call  Precincts  Contest
         1          3  Red seat 2 against Blue seat 2

      Recount 2 precincts, with 500 votes (41.32%).
      Precinct  Votes  Call
      North       300     1
      South       200     1

      """
  })
}

test "it can take several precincts to make up for a sealed one" with scenarios {
  rows = """
    precinct,Red,Blue
    North,125,101
    "Town Hall, Room 2",300,300
    South,100,94
    West,100,100
    Hill,75,75
    """
  with_files(red_wins_ties, rows, () => {
    expect output_of("--error 4 --plan 2 --sealed 'Town Hall, Room 2'") == """
      REPORTED RESULT
      3 seats, 1,370 votes, 5 precincts

      Party  Votes   Share  Seats
      Red      700  51.09%      2
      Blue     670  48.90%      1

      RECOUNT PLAN
      Against errors in any 2 precincts.
      Sealed: Town Hall, Room 2

      Call  Precincts  Contest
         1          2  Red seat 2 against Blue seat 2

      Recount 3 precincts, with 620 votes (45.25%).
      Precinct  Votes  Call
      North       226     1
      South       194     1
      West        200     1

      """
  })
}

test "sealing changes a threshold's list, but not its example" with scenarios {
  rules = `{"seats": 20, "divisors": "sainte_lague", "threshold_percent": 5}`
  rows = """
    precinct,Red,Blue,Green
    North,500,300,100
    East,2000,1600,50
    South,1000,800,130
    West,900,700,100
    Hill,900,810,110
    """
  with_files(rules, rows, () => {
    expect output_of("--error 2 --plan 3 --sealed North") == """
      REPORTED RESULT
      20 seats, 10,000 votes, 5 precincts

      Party  Votes   Share  Seats
      Red    5,300  53.00%     11
      Blue   4,210  42.10%      9
      Green    490   4.90%      0  below its 5% threshold

      RECOUNT PLAN
      Against errors in any 3 precincts.
      Sealed: North

      Call  Precincts  Contest
         1          3  Green and its 5% threshold

      Recount 3 precincts, with 7,400 votes (74.00%).
      Precinct  Votes  Call
      South     1,930     1
      Hill      1,820     1
      East      3,650     1

      """
    expect output_of("--error 2 --plan 3 --sealed South --replay 1") == """
      precinct,Red,Blue,Green
      North,500,300,100
      East,1960,1568,51
      South,980,784,133
      West,900,700,100
      Hill,882,793,113

      """
  })
}

test "a plan with no calls still names its sealed precincts" with scenarios {
  rules = `{"seats": 2, "divisors": "dhondt", "threshold_percent": 10}`
  rows = """
    precinct,Red,Blue,Green
    North,300,202,48
    South,200,200,50
    """
  with_files(rules, rows, () => {
    expect output_of("--error 5 --plan 5 --sealed South") == """
      REPORTED RESULT
      2 seats, 1,000 votes, 2 precincts

      Party  Votes   Share  Seats
      Red      500  50.00%      1
      Blue     402  40.20%      1
      Green     98   9.80%      0  below its 10% threshold

      RECOUNT PLAN
      Against errors in any 5 precincts.
      Sealed: South

      No errors within the limits can change a seat.

      """
  })
}

test "a plan may need no recount even if every precinct is sealed" with scenarios {
  with_files(one_seat, "precinct,Red,Blue\n-north,11,10\nQuay,12,10", () => {
    plan = output_of("--error 1 --plan 1 --sealed Quay --sealed -north")
    expect plan.contains(" 1 precinct.\nSealed: -north\nSealed: Quay\n\nCall ")
    expect plan.ends_with("\n\nNo recount is needed.\n")
  })
}

test "a plan has no list if a sealed precinct could change a seat whatever is recounted"
    with scenarios {
  with_files(example_rules, example_counts, () => {
    options = "--error 0.5 --plan 2 --sealed 'Ferry Island'"
    expect output_of(options).cut_text("RECOUNT PLAN\n").1 == """
      Against errors in any 2 precincts.
      Sealed: Ferry Island

      Call  Precincts  Contest
         1          1  Red seat 6 against Islanders seat 1
         2          1  Green and its 5% threshold
         3          2  Yellow seat 3 against Islanders seat 1

      Errors in sealed precincts alone can turn call 1.
      Recounting the others can't rule that out, so this plan has no list and confirms nothing.

      """
    expect output_of("{options} --sealed 'Postal votes'").contains(" can turn calls 1, 2, 3.\n")
    expect output_of("{options} --replay 1") == output_of("--error 0.5 --plan 2 --replay 1")
  })
}

test "--sealed needs --plan, and one precinct's whole name" with scenarios {
  with_files(red_wins_ties, four_precincts, () => {
    command = "rules.json counts.csv --error 4"
    for name in ["east", "Eas", "East,West", "", `"East"`] {
      for others in ["", "--sealed West", "--replay 1"] {
        expect run_command("{command} --plan 3 {others} --sealed '{name}'")
          == refusal(2, "--sealed: no precinct is named \"{name}\"")
      }
    }

    expect run_command("{command} --sealed East")
      == refusal(2, "--sealed needs --plan (see --help)")
    expect run_command("--help").stdout.contains("--sealed NAME")
  })
}

test "a sealed name stays on its line, and sends no control characters" with scenarios {
  name = "Qu{each("\u{b}", "\u{c}", "\u{1b}")}ay"
  with_files(one_seat, "precinct,Red,Blue\n\"{name}\",9,1", () => {
    plan = output_of("--error 1 --plan 1 --sealed '{name}'")
    expect not plan.contains(name)
    expect plan.lines().any(line => line.starts_with("Sealed: Qu") and line.ends_with("ay"))
  })
}

fn expect_refused(counts: Str, problem: Str) {
  with_files(one_seat, counts, () => {
    for options in ["", "--replay 1", "--plan 2", "--plan 2 --replay 1"] {
      expect run_command("rules.json counts.csv --error 1 {options}")
        == refusal(1, "counts.csv: {problem}")
    }
  })
}

test "a row of totals is refused" with scenarios {
  expect_refused(
    "precinct,A,B\nNorth,100,98\nSouth,100,98\nTotal,200,196\n",
    `line 4: the precinct "Total" looks like a total: remove it, or rename it if it's real`,
  )
}

test "a column of totals is refused" with scenarios {
  expect_refused(
    "precinct,TOTAL_votes,A,B\nNorth,198,100,98\nSouth,198,100,98\n",
    `the party "TOTAL_votes" looks like a total: remove it, or rename it if it's real`,
  )
}

test "a repeated header is refused, even if its parties go by numbers" with scenarios {
  rows = each(
    "precinct,13,45\nNorth,100,90\nprecinct,13,45\nSouth,100,90\n",
    "\u{feff}Precinct,13,45\r\nNorth,100,90\r\n\u{feff}Precinct,13,45\r\nSouth,100,90\r\n",
  )
  expect_refused(
    rows,
    "line 3: this looks like a repeated header: remove it, or rename the precinct if it's real",
  )
}

const has_line_break = "the precinct's cell has a line break in it: look for a stray quote"

test "two stray quotes can't swallow a row" with scenarios {
  expect_refused("precinct,A,B\nNorth,100,90\n\",10,900\n\",100,90\n", "line 3: {has_line_break}")
}

test "a line break in a precinct's name is refused at the line where its row begins"
    with scenarios {
  name = "Qu{each("\n", "\r")}ay"
  expect_refused("precinct,Red,Blue\n\"{name}\",9,1", "line 2: {has_line_break}")
  expect_refused("precinct,\"Red\nList\",Blue\n\n\"{name}\",9,1", "line 4: {has_line_break}")
}

test "a misspelled column of rates is refused" with scenarios {
  expect_refused(
    "precinct,A,B,error percent\nNorth,100,95,5\nSouth,100,95,5\n",
    `the party "error percent" looks like error rates: title it error_percent, or rename it if it's real`,
  )
}

test "names that are only like a slip are counted" with scenarios {
  rows = "precinct,Anti-Terror,Teetotal,Error_Percent\n"
    + "Totalán,100,98,\nPrecinct 7,100,98,1\n\"Error Hill, \"\"B\"\"\",100,98,\n"
  with_files(one_seat, rows, () => {
    expect output_of("--error 1 --plan 3") == """
      REPORTED RESULT
      1 seat, 594 votes, 3 precincts

      Party        Votes   Share  Seats
      Anti-Terror    300  50.50%      1
      Teetotal       294  49.49%      0

      RECOUNT PLAN
      Against errors in any 3 precincts.

      Call  Precincts  Contest
         1          3  Anti-Terror seat 1 against Teetotal seat 1

      Recount 1 precinct, with 198 votes (33.33%).
      Precinct  Votes  Call
      Totalán     198     1

      """
  })
}

test "a precinct that's repeated in another case is refused" with scenarios {
  expect_refused(
    "precinct,A,B\nNorth,100,98\nSouth,100,98\nsouth,100,98\n",
    `line 4: the precinct "south" is listed twice, first as "South"`,
  )
}
