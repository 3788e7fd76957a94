REPORTED RESULT
15 seats, 36,919 votes, 11 precincts

Party       Votes   Share  Seats
Red        14,060  38.08%      6
Blue       12,802  34.67%      5
Yellow      6,423  17.39%      3
Green       1,849   5.00%      1
Islanders   1,785   4.83%      0

TRIALS
2,000 trials with seed 1. A seat changed in 985 trials (49.25%).

FRAGILE SEATS
Seat           Trials   Share
Green seat 1      560  28.00%
Red seat 6        419  20.95%
Yellow seat 3       6   0.30%
