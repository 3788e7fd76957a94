REPORTED RESULT
1 seat, 1,000 votes, 1 precinct

Party  Votes   Share  Seats
Red      402  40.20%      1
Blue     300  30.00%      0  below its 40% threshold
Green    298  29.80%      0  below its 40% threshold

TRIALS
100 trials with seed 1. A seat changed in 28 trials (28.00%).

FRAGILE SEATS
Seat        Trials   Share  Close calls
Red seat 1      28  28.00%  1

Below, a precinct's doubt is the share of a close call's variance that its recount removes.

CLOSE CALL 1: Red and its 40% threshold
Red would drop out if it lost 4 votes.

Precinct    Doubt     Red
North     100.00%  402 ±9

Red seat 1 -> nobody, as no party qualifies, in 28 trials (28.00%)
Example: trial 2
  Party       Votes  Seats
  Red    402 -> 394  1 -> 0
  The errors that mattered most:
  Precinct  Party       Votes
  North     Red    402 -> 394
