REPORTED RESULT
10 seats, 1,090 votes, 2 precincts

Party  Votes   Share  Seats
Large    990  90.82%      9
Small    100   9.17%      1

TRIALS
200 trials with seed 1. A seat changed in 69 trials (34.50%).

FRAGILE SEATS
Seat          Trials   Share  Close calls
Small seat 1      69  34.50%  1

Below, a precinct's doubt is the share of a close call's variance that its recount removes.

CLOSE CALL 1: Small seat 1 against Large seat 10
Large would be ahead with 11 more votes, or if Small lost 2 votes.

Precinct   Doubt  Small    Large
South     51.38%  60 ±2  390 ±12
North     48.62%  40 ±2  600 ±18

Small seat 1 -> Large seat 10, in 69 trials (34.50%)
Example: trial 3
  Party       Votes  Seats
  Large  990 -> 993  9 -> 10
  Small   100 -> 98  1 -> 0
  The errors that mattered most:
  Precinct  Party       Votes
  South     Small    60 -> 58
  South     Large  390 -> 401
