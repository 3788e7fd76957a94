REPORTED RESULT
15 seats, 36,919 votes, 11 precincts

Party       Votes   Share  Seats
Red        14,060  38.08%      6
Blue       12,802  34.67%      5
Yellow      6,423  17.39%      3
Green       1,849   5.00%      1
Islanders   1,785   4.83%      0

TRIALS
2,000 trials with seed 1. A seat changed in 985 trials (49.25%).

FRAGILE SEATS
Seat           Trials   Share  Close calls
Green seat 1      560  28.00%  1
Red seat 6        419  20.95%  2
Yellow seat 3       6   0.30%  3

Below, a precinct's doubt is the share of a close call's variance that its recount removes.

CLOSE CALL 1: Green and its 5% threshold
Green would drop out if it lost 4 votes.

Precinct       Doubt   Green
Postal votes  42.44%  302 ±5
Docks         36.34%  214 ±5
The other 21.22% of the doubt is in 8 more precincts.

Green seat 1 -> Islanders seat 1, in 560 trials (28.00%)
Example: trial 8
  Party               Votes  Seats
  Green      1,849 -> 1,839  1 -> 0
  Islanders  1,785 -> 1,779  0 -> 1
  The errors that mattered most:
  Precinct      Party           Votes
  Docks         Green      214 -> 210
  Postal votes  Green      302 -> 298
  Postal votes  Blue   2,418 -> 2,452

CLOSE CALL 2: Red seat 6 against Islanders seat 1
Islanders would be ahead with 5 more votes, or if Red lost 36 votes.

Precinct       Doubt        Red  Islanders
Ferry Island  45.53%     188 ±1   1,478 ±8
Docks         25.87%  2,210 ±45      61 ±2
The other 28.60% of the doubt is in 8 more precincts.

Red seat 6 -> Islanders seat 1, in 419 trials (20.95%)
Example: trial 12
  Party                 Votes  Seats
  Red        14,060 -> 14,054  6 -> 5
  Islanders    1,785 -> 1,791  0 -> 1
  The errors that mattered most:
  Precinct      Party               Votes
  Ferry Island  Islanders  1,478 -> 1,484
  Postal votes  Red        2,630 -> 2,602
  Docks         Islanders        61 -> 62

CLOSE CALL 3: Yellow seat 3 against Islanders seat 1
Islanders would be ahead with 14 more votes, or if Yellow lost 49 votes.

Precinct       Doubt     Yellow  Islanders
Ferry Island  57.56%      75 ±1   1,478 ±8
Postal votes  27.22%  1,105 ±17     140 ±3
The other 15.22% of the doubt is in 8 more precincts.

Yellow seat 3 -> Islanders seat 1, in 6 trials (0.30%)
Example: trial 234
  Party               Votes  Seats
  Yellow     6,423 -> 6,407  3 -> 2
  Islanders  1,785 -> 1,794  0 -> 1
  The errors that mattered most:
  Precinct      Party               Votes
  Ferry Island  Islanders  1,478 -> 1,485
  Postal votes  Islanders      140 -> 142
  Docks         Yellow         330 -> 324
