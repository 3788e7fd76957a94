REPORTED RESULT
11 seats, 9,995 votes, 3 precincts

Party   Votes   Share  Seats
Large   6,300  63.03%      7
Middle  2,890  28.91%      3
Small     805   8.05%      1

TRIALS
200 trials with seed 1. A seat changed in 80 trials (40.00%).
A tie that the rules can't settle came up in 1 trial (0.50%).

FRAGILE SEATS
Seat          Trials   Share  Close calls
Small seat 1      80  40.00%  1, 2

Below, a precinct's doubt is the share of a close call's variance that its recount removes.

CLOSE CALL 1: Small and its 8% threshold
Small would drop out if it lost 6 votes.

Precinct   Doubt  Small
North     50.77%   0 ±0
South     49.23%   0 ±0

Small seat 1 -> Large seat 8, in 74 trials (37.00%)
Example: trial 1
  Party           Votes  Seats
  Large  6,300 -> 6,587  7 -> 8
  Small      805 -> 805  1 -> 0
  The errors that mattered most:
  Precinct  Party            Votes
  South     Large   3,100 -> 3,282
  South     Middle  1,490 -> 1,617
  North     Large   3,200 -> 3,305

Small seat 1 -> Middle seat 4, in 1 trial (0.50%)
Example: trial 164
  Party            Votes  Seats
  Middle  2,890 -> 3,107  3 -> 4
  Small       805 -> 805  1 -> 0
  The errors that mattered most:
  Precinct  Party            Votes
  South     Middle  1,490 -> 1,602
  North     Middle  1,400 -> 1,505
  North     Large   3,200 -> 3,241

CLOSE CALL 2: Small seat 1 against Large seat 8
Large would be ahead with 141 more votes, or if Small lost 18 votes.

Precinct   Doubt  Small       Large
North     51.58%   0 ±0  3,200 ±320
South     48.42%   0 ±0  3,100 ±310

Small seat 1 -> Large seat 8, in 4 trials (2.00%)
Example: trial 3
  Party           Votes  Seats
  Large  6,300 -> 6,444  7 -> 8
  Small      805 -> 805  1 -> 0
  The errors that mattered most:
  Precinct  Party           Votes
  South     Large  3,100 -> 3,377

Small seat 1 -> a tie between Large and Small, in 1 trial (0.50%)
Example: trial 132
  Party           Votes  Seats
  Large  6,300 -> 6,440  7 -> 7 and a tie
  Small      805 -> 805  1 -> 0 and a tie
  The errors that mattered most:
  Precinct  Party           Votes
  South     Large  3,100 -> 3,237
  North     Large  3,200 -> 3,203
