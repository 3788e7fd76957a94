REPORTED RESULT
10 seats, 1,000 votes, 2 precincts

Party  Votes   Share  Seats
Red      510  51.00%      6
Blue     392  39.20%      4
Green     98   9.80%      0  below its 10% threshold

TRIALS
100 trials with seed 1. A seat changed in 15 trials (15.00%).

FRAGILE SEATS
Seat        Trials   Share  Close calls
Red seat 6      15  15.00%  1

Below, a precinct's doubt is the share of a close call's variance that its recount removes.

CLOSE CALL 1: Green and its 10% threshold
Green would qualify with 3 more votes.

Precinct   Doubt  Green
South     67.51%  68 ±3
North     32.49%  30 ±1

Red seat 6 -> Green seat 1, in 15 trials (15.00%)
Example: trial 3
  Party       Votes  Seats
  Red    510 -> 512  6 -> 5
  Green   98 -> 100  0 -> 1
  The errors that mattered most:
  Precinct  Party       Votes
  South     Green    68 -> 70
  South     Blue   192 -> 187
  North     Red    300 -> 296
