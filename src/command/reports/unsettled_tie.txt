REPORTED RESULT
2 seats, 300 votes, 1 precinct

Party  Votes   Share  Seats
Red      200  66.66%      1  tied for one more
Blue     100  33.33%      0  tied for one more

Unsettled tie: the rules can't decide between Red and Blue for 1 seat.

TRIALS
100 trials with seed 1. A seat changed in 84 trials (84.00%).
A tie that the rules can't settle came up in 16 trials (16.00%).

FRAGILE SEATS
Seat                        Trials   Share  Close calls
a tie between Red and Blue      84  84.00%  1, 2

Below, a precinct's doubt is the share of a close call's variance that its recount removes.

CLOSE CALL 1: Blue seat 1 against Red seat 2
Red would be ahead with 1 more vote, or if Blue lost 1 vote.

Precinct    Doubt    Blue     Red
North     100.00%  100 ±1  200 ±2

a tie between Red and Blue -> Red seat 2, in 43 trials (43.00%)
Example: trial 6
  Party       Votes  Seats
  Red    200 -> 201  1 and a tie -> 2
  Blue    100 -> 99  0 and a tie -> 0
  The errors that mattered most:
  Precinct  Party       Votes
  North     Blue    100 -> 99
  North     Red    200 -> 201

CLOSE CALL 2: Red seat 2 against Blue seat 1
Blue would be ahead with 1 more vote, or if Red lost 1 vote.

Precinct    Doubt     Red    Blue
North     100.00%  200 ±2  100 ±1

a tie between Red and Blue -> Blue seat 1, in 41 trials (41.00%)
Example: trial 1
  Party       Votes  Seats
  Red    200 -> 201  1 and a tie -> 1
  Blue   100 -> 101  0 and a tie -> 1
  The errors that mattered most:
  Precinct  Party       Votes
  North     Blue   100 -> 101
