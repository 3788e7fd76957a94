// The line of a close call that gives its margin.
import server/scenarios
import ./helpers { output_of, with_files }
import ./inputs { example_counts, example_rules, two_seats }

const large_and_small = "precinct,Large,Small\nNorth,600,40\nSouth,390,60\n"

test "a small defender's loss is far less than its challenger's gain" with scenarios {
  rules = `{"seats": 10, "divisors": "dhondt"}`
  with_files(rules, large_and_small, () => {
    expect output_of("--error 3 --trials 200") == """
      REPORTED RESULT
      10 seats, 1,090 votes, 2 precincts

      Party  Votes   Share  Seats
      Large    990  90.82%      9
      Small    100   9.17%      1

      TRIALS
      200 trials with seed 1. A seat changed in 74 trials (37.00%).
      A tie that the rules can't settle came up in 5 trials (2.50%).

      FRAGILE SEATS
      Seat          Trials   Share  Close calls
      Small seat 1      74  37.00%  1

      Below, a precinct's doubt is the share of a close call's variance that its recount removes.

      CLOSE CALL 1: Small seat 1 against Large seat 10
      Large would be ahead with 11 more votes, or if Small lost 2 votes.

      Precinct   Doubt  Small    Large
      South     51.38%  60 ±2  390 ±12
      North     48.62%  40 ±2  600 ±18

      Small seat 1 -> Large seat 10, in 69 trials (34.50%)
      Example: trial 3
        Party       Votes  Seats
        Large  990 -> 993  9 -> 10
        Small   100 -> 98  1 -> 0
        The errors that mattered most:
        Precinct  Party       Votes
        South     Small    60 -> 58
        South     Large  390 -> 401

      Small seat 1 -> a tie between Large and Small, in 5 trials (2.50%)
      Example: trial 16
        Party         Votes  Seats
        Large  990 -> 1,000  9 -> 9 and a tie
        Small    100 -> 100  1 -> 0 and a tie
        The errors that mattered most:
        Precinct  Party       Votes
        North     Large  600 -> 617

      """
  })
}

test "both figures count on more_votes, where it favors the challenger" with scenarios {
  rules = `{"seats": 10, "divisors": "dhondt", "tie_rule": "more_votes"}`
  with_files(rules, large_and_small, () => {
    expect output_of("--error 3 --trials 200") == """
      REPORTED RESULT
      10 seats, 1,090 votes, 2 precincts

      Party  Votes   Share  Seats
      Large    990  90.82%      9
      Small    100   9.17%      1

      TRIALS
      200 trials with seed 1. A seat changed in 74 trials (37.00%).

      FRAGILE SEATS
      Seat          Trials   Share  Close calls
      Small seat 1      74  37.00%  1

      Below, a precinct's doubt is the share of a close call's variance that its recount removes.

      CLOSE CALL 1: Small seat 1 against Large seat 10
      Large would be ahead with 10 more votes, or if Small lost 1 vote.

      Precinct   Doubt  Small    Large
      South     51.38%  60 ±2  390 ±12
      North     48.62%  40 ±2  600 ±18

      Small seat 1 -> Large seat 10, in 74 trials (37.00%)
      Example: trial 3
        Party       Votes  Seats
        Large  990 -> 993  9 -> 10
        Small   100 -> 98  1 -> 0
        The errors that mattered most:
        Precinct  Party       Votes
        South     Small    60 -> 58
        South     Large  390 -> 401

      """
  })
}

test "neither figure counts on a tie order that favors the defender" with scenarios {
  rules = `{"seats": 10, "divisors": "dhondt", "tie_order": ["Small", "Large"]}`
  with_files(rules, large_and_small, () => {
    expect output_of("--error 3 --trials 200") == """
      REPORTED RESULT
      10 seats, 1,090 votes, 2 precincts

      Party  Votes   Share  Seats
      Large    990  90.82%      9
      Small    100   9.17%      1

      TRIALS
      200 trials with seed 1. A seat changed in 69 trials (34.50%).

      FRAGILE SEATS
      Seat          Trials   Share  Close calls
      Small seat 1      69  34.50%  1

      Below, a precinct's doubt is the share of a close call's variance that its recount removes.

      CLOSE CALL 1: Small seat 1 against Large seat 10
      Large would be ahead with 11 more votes, or if Small lost 2 votes.

      Precinct   Doubt  Small    Large
      South     51.38%  60 ±2  390 ±12
      North     48.62%  40 ±2  600 ±18

      Small seat 1 -> Large seat 10, in 69 trials (34.50%)
      Example: trial 3
        Party       Votes  Seats
        Large  990 -> 993  9 -> 10
        Small   100 -> 98  1 -> 0
        The errors that mattered most:
        Precinct  Party       Votes
        South     Small    60 -> 58
        South     Large  390 -> 401

      """
  })
}

test "both figures put the tie rule before the tie order" with scenarios {
  rules =
    `{"seats": 2, "divisors": "dhondt", "tie_rule": "fewer_seats", "tie_order": ["Red", "Blue"]}`
  rows = "precinct,Red,Blue\nNorth,200,99\n"
  with_files(rules, rows, () => {
    expect output_of("--error 2 --trials 100") == """
      REPORTED RESULT
      2 seats, 299 votes, 1 precinct

      Party  Votes   Share  Seats
      Red      200  66.88%      2
      Blue      99  33.11%      0

      TRIALS
      100 trials with seed 1. A seat changed in 38 trials (38.00%).

      FRAGILE SEATS
      Seat        Trials   Share  Close calls
      Red seat 2      38  38.00%  1

      Below, a precinct's doubt is the share of a close call's variance that its recount removes.

      CLOSE CALL 1: Red seat 2 against Blue seat 1
      Blue would be ahead with 1 more vote, or if Red lost 2 votes.

      Precinct    Doubt     Red   Blue
      North     100.00%  200 ±4  99 ±2

      Red seat 2 -> Blue seat 1, in 38 trials (38.00%)
      Example: trial 2
        Party       Votes  Seats
        Red    200 -> 196  2 -> 1
        Blue     99 -> 99  0 -> 1
        The errors that mattered most:
        Precinct  Party       Votes
        North     Red    200 -> 196

      """
  })
}

test "an unsettled tie is a vote from turning, either way" with scenarios {
  with_files(two_seats, "precinct,Red,Blue\nNorth,200,100\n", () => {
    expect output_of("--error 1 --trials 100") == """
      REPORTED RESULT
      2 seats, 300 votes, 1 precinct

      Party  Votes   Share  Seats
      Red      200  66.66%      1  tied for one more
      Blue     100  33.33%      0  tied for one more

      Unsettled tie: the rules can't decide between Red and Blue for 1 seat.

      TRIALS
      100 trials with seed 1. A seat changed in 84 trials (84.00%).
      A tie that the rules can't settle came up in 16 trials (16.00%).

      FRAGILE SEATS
      Seat                        Trials   Share  Close calls
      a tie between Red and Blue      84  84.00%  1, 2

      Below, a precinct's doubt is the share of a close call's variance that its recount removes.

      CLOSE CALL 1: Blue seat 1 against Red seat 2
      Red would be ahead with 1 more vote, or if Blue lost 1 vote.

      Precinct    Doubt    Blue     Red
      North     100.00%  100 ±1  200 ±2

      a tie between Red and Blue -> Red seat 2, in 43 trials (43.00%)
      Example: trial 6
        Party       Votes  Seats
        Red    200 -> 201  1 and a tie -> 2
        Blue    100 -> 99  0 and a tie -> 0
        The errors that mattered most:
        Precinct  Party       Votes
        North     Blue    100 -> 99
        North     Red    200 -> 201

      CLOSE CALL 2: Red seat 2 against Blue seat 1
      Blue would be ahead with 1 more vote, or if Red lost 1 vote.

      Precinct    Doubt     Red    Blue
      North     100.00%  200 ±2  100 ±1

      a tie between Red and Blue -> Blue seat 1, in 41 trials (41.00%)
      Example: trial 1
        Party       Votes  Seats
        Red    200 -> 201  1 and a tie -> 1
        Blue   100 -> 101  0 and a tie -> 1
        The errors that mattered most:
        Precinct  Party       Votes
        North     Blue   100 -> 101

      """
  })
}

test "a party's threshold keeps its line beside margins that go both ways" with scenarios {
  with_files(example_rules, example_counts, () => {
    expect output_of("--error 0.5 --trials 2000 --precincts 2") == """
      REPORTED RESULT
      15 seats, 36,919 votes, 11 precincts

      Party       Votes   Share  Seats
      Red        14,060  38.08%      6
      Blue       12,802  34.67%      5
      Yellow      6,423  17.39%      3
      Green       1,849   5.00%      1
      Islanders   1,785   4.83%      0

      TRIALS
      2,000 trials with seed 1. A seat changed in 985 trials (49.25%).

      FRAGILE SEATS
      Seat           Trials   Share  Close calls
      Green seat 1      560  28.00%  1
      Red seat 6        419  20.95%  2
      Yellow seat 3       6   0.30%  3

      Below, a precinct's doubt is the share of a close call's variance that its recount removes.

      CLOSE CALL 1: Green and its 5% threshold
      Green would drop out if it lost 4 votes.

      Precinct       Doubt   Green
      Postal votes  42.44%  302 ±5
      Docks         36.34%  214 ±5
      The other 21.22% of the doubt is in 8 more precincts.

      Green seat 1 -> Islanders seat 1, in 560 trials (28.00%)
      Example: trial 8
        Party               Votes  Seats
        Green      1,849 -> 1,839  1 -> 0
        Islanders  1,785 -> 1,779  0 -> 1
        The errors that mattered most:
        Precinct      Party           Votes
        Docks         Green      214 -> 210
        Postal votes  Green      302 -> 298
        Postal votes  Blue   2,418 -> 2,452

      CLOSE CALL 2: Red seat 6 against Islanders seat 1
      Islanders would be ahead with 5 more votes, or if Red lost 36 votes.

      Precinct       Doubt        Red  Islanders
      Ferry Island  45.53%     188 ±1   1,478 ±8
      Docks         25.87%  2,210 ±45      61 ±2
      The other 28.60% of the doubt is in 8 more precincts.

      Red seat 6 -> Islanders seat 1, in 419 trials (20.95%)
      Example: trial 12
        Party                 Votes  Seats
        Red        14,060 -> 14,054  6 -> 5
        Islanders    1,785 -> 1,791  0 -> 1
        The errors that mattered most:
        Precinct      Party               Votes
        Ferry Island  Islanders  1,478 -> 1,484
        Postal votes  Red        2,630 -> 2,602
        Docks         Islanders        61 -> 62

      CLOSE CALL 3: Yellow seat 3 against Islanders seat 1
      Islanders would be ahead with 14 more votes, or if Yellow lost 49 votes.

      Precinct       Doubt     Yellow  Islanders
      Ferry Island  57.56%      75 ±1   1,478 ±8
      Postal votes  27.22%  1,105 ±17     140 ±3
      The other 15.22% of the doubt is in 8 more precincts.

      Yellow seat 3 -> Islanders seat 1, in 6 trials (0.30%)
      Example: trial 234
        Party               Votes  Seats
        Yellow     6,423 -> 6,407  3 -> 2
        Islanders  1,785 -> 1,794  0 -> 1
        The errors that mattered most:
        Precinct      Party               Votes
        Ferry Island  Islanders  1,478 -> 1,485
        Postal votes  Islanders      140 -> 142
        Docks         Yellow         330 -> 324

      """
  })
}

test "a defender's loss leaves out the threshold that it would cross first" with scenarios {
  rules = `{"seats": 11, "divisors": "dhondt", "threshold_percent": 8}`
  rows = "precinct,Large,Middle,Small,error_percent\nNorth,3200,1400,0,\nSouth,3100,1490,0,\nIsland,0,0,805,0\n"
  with_files(rules, rows, () => {
    expect output_of("--error 10 --trials 200") == """
      REPORTED RESULT
      11 seats, 9,995 votes, 3 precincts

      Party   Votes   Share  Seats
      Large   6,300  63.03%      7
      Middle  2,890  28.91%      3
      Small     805   8.05%      1

      TRIALS
      200 trials with seed 1. A seat changed in 80 trials (40.00%).
      A tie that the rules can't settle came up in 1 trial (0.50%).

      FRAGILE SEATS
      Seat          Trials   Share  Close calls
      Small seat 1      80  40.00%  1, 2

      Below, a precinct's doubt is the share of a close call's variance that its recount removes.

      CLOSE CALL 1: Small and its 8% threshold
      Small would drop out if it lost 6 votes.

      Precinct   Doubt  Small
      North     50.77%   0 ±0
      South     49.23%   0 ±0

      Small seat 1 -> Large seat 8, in 74 trials (37.00%)
      Example: trial 1
        Party           Votes  Seats
        Large  6,300 -> 6,587  7 -> 8
        Small      805 -> 805  1 -> 0
        The errors that mattered most:
        Precinct  Party            Votes
        South     Large   3,100 -> 3,282
        South     Middle  1,490 -> 1,617
        North     Large   3,200 -> 3,305

      Small seat 1 -> Middle seat 4, in 1 trial (0.50%)
      Example: trial 164
        Party            Votes  Seats
        Middle  2,890 -> 3,107  3 -> 4
        Small       805 -> 805  1 -> 0
        The errors that mattered most:
        Precinct  Party            Votes
        South     Middle  1,490 -> 1,602
        North     Middle  1,400 -> 1,505
        North     Large   3,200 -> 3,241

      CLOSE CALL 2: Small seat 1 against Large seat 8
      Large would be ahead with 141 more votes, or if Small lost 18 votes.

      Precinct   Doubt  Small       Large
      North     51.58%   0 ±0  3,200 ±320
      South     48.42%   0 ±0  3,100 ±310

      Small seat 1 -> Large seat 8, in 4 trials (2.00%)
      Example: trial 3
        Party           Votes  Seats
        Large  6,300 -> 6,444  7 -> 8
        Small      805 -> 805  1 -> 0
        The errors that mattered most:
        Precinct  Party           Votes
        South     Large  3,100 -> 3,377

      Small seat 1 -> a tie between Large and Small, in 1 trial (0.50%)
      Example: trial 132
        Party           Votes  Seats
        Large  6,300 -> 6,440  7 -> 7 and a tie
        Small      805 -> 805  1 -> 0 and a tie
        The errors that mattered most:
        Precinct  Party           Votes
        South     Large  3,100 -> 3,237
        North     Large  3,200 -> 3,203

      """
  })
}

test "a defender may have to lose its only vote, at the largest votes and divisors" with scenarios {
  rules = `{"seats": 2, "divisors": [0.0001, 200000]}`
  rows = "precinct,Large,Small\nNorth,1999999990,1\n"
  with_files(rules, rows, () => {
    expect output_of("--error 100 --trials 50") == """
      REPORTED RESULT
      2 seats, 1,999,999,991 votes, 1 precinct

      Party          Votes   Share  Seats
      Large  1,999,999,990  99.99%      1
      Small              1  <0.01%      1

      TRIALS
      50 trials with seed 1. A seat changed in 23 trials (46.00%).

      FRAGILE SEATS
      Seat          Trials   Share  Close calls
      Small seat 1      23  46.00%  1, 2

      Below, a precinct's doubt is the share of a close call's variance that its recount removes.

      CLOSE CALL 1: Small and its 0% threshold
      Small would drop out if it lost 1 vote.

      Precinct    Doubt  Small
      North     100.00%   1 ±1

      Small seat 1 -> Large seat 2, in 20 trials (40.00%)
      Example: trial 6
        Party                           Votes  Seats
        Large  1,999,999,990 -> 2,873,656,566  1 -> 2
        Small                          1 -> 0  1 -> 0
        The errors that mattered most:
        Precinct  Party   Votes
        North     Small  1 -> 0

      CLOSE CALL 2: Small seat 1 against Large seat 2
      Large would be ahead with 11 more votes, or if Small lost 1 vote.

      Precinct    Doubt  Small                         Large
      North     100.00%   1 ±1  1,999,999,990 ±1,999,999,990

      Small seat 1 -> Large seat 2, in 3 trials (6.00%)
      Example: trial 40
        Party                           Votes  Seats
        Large  1,999,999,990 -> 3,280,959,208  1 -> 2
        Small                          1 -> 1  1 -> 0
        The errors that mattered most:
        Precinct  Party                           Votes
        North     Large  1,999,999,990 -> 3,280,959,208

      """
  })
}
