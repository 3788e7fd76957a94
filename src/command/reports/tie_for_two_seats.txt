REPORTED RESULT
3 seats, 400 votes, 2 precincts

Party  Votes   Share  Seats
Red      200  50.00%      1  tied for one more
Blue     100  25.00%      0  tied for one more
Green    100  25.00%      0  tied for one more
Pink       0   0.00%      0

Unsettled tie: the rules can't decide between Red, Blue and Green for 2 seats.

TRIALS
10,000 trials with seed 1. No seat changed in any of them.
A tie that the rules can't settle came up in 10,000 trials (100.00%).
