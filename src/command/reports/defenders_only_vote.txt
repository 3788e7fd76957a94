REPORTED RESULT
2 seats, 1,999,999,991 votes, 1 precinct

Party          Votes   Share  Seats
Large  1,999,999,990  99.99%      1
Small              1  <0.01%      1

TRIALS
50 trials with seed 1. A seat changed in 23 trials (46.00%).

FRAGILE SEATS
Seat          Trials   Share  Close calls
Small seat 1      23  46.00%  1, 2

Below, a precinct's doubt is the share of a close call's variance that its recount removes.

CLOSE CALL 1: Small and its 0% threshold
Small would drop out if it lost 1 vote.

Precinct    Doubt  Small
North     100.00%   1 ±1

Small seat 1 -> Large seat 2, in 20 trials (40.00%)
Example: trial 6
  Party                           Votes  Seats
  Large  1,999,999,990 -> 2,873,656,566  1 -> 2
  Small                          1 -> 0  1 -> 0
  The errors that mattered most:
  Precinct  Party   Votes
  North     Small  1 -> 0

CLOSE CALL 2: Small seat 1 against Large seat 2
Large would be ahead with 11 more votes, or if Small lost 1 vote.

Precinct    Doubt  Small                         Large
North     100.00%   1 ±1  1,999,999,990 ±1,999,999,990

Small seat 1 -> Large seat 2, in 3 trials (6.00%)
Example: trial 40
  Party                           Votes  Seats
  Large  1,999,999,990 -> 3,280,959,208  1 -> 2
  Small                          1 -> 1  1 -> 0
  The errors that mattered most:
  Precinct  Party                           Votes
  North     Large  1,999,999,990 -> 3,280,959,208
