REPORTED RESULT
2 seats, 299 votes, 1 precinct

Party  Votes   Share  Seats
Red      200  66.88%      2
Blue      99  33.11%      0

TRIALS
100 trials with seed 1. A seat changed in 38 trials (38.00%).

FRAGILE SEATS
Seat        Trials   Share  Close calls
Red seat 2      38  38.00%  1

Below, a precinct's doubt is the share of a close call's variance that its recount removes.

CLOSE CALL 1: Red seat 2 against Blue seat 1
Blue would be ahead with 1 more vote, or if Red lost 2 votes.

Precinct    Doubt     Red   Blue
North     100.00%  200 ±4  99 ±2

Red seat 2 -> Blue seat 1, in 38 trials (38.00%)
Example: trial 2
  Party       Votes  Seats
  Red    200 -> 196  2 -> 1
  Blue     99 -> 99  0 -> 1
  The errors that mattered most:
  Precinct  Party       Votes
  North     Red    200 -> 196
