REPORTED RESULT
15 seats, 36,919 votes, 11 precincts

Party       Votes   Share  Seats
Red        14,060  38.08%      6
Blue       12,802  34.67%      5
Yellow      6,423  17.39%      3
Green       1,849   5.00%      1
Islanders   1,785   4.83%      0

RECOUNT PLAN
Against errors in any 2 precincts.
Sealed: University

Call  Precincts  Contest
   1          1  Red seat 6 against Islanders seat 1
   2          1  Green and its 5% threshold
   3          2  Yellow seat 3 against Islanders seat 1

Recount 9 precincts, with 31,145 votes (84.36%).
Precinct       Votes  Call
Ferry Island   2,012     1
Postal votes   6,595     1
Docks          3,685     1
Woodlands      3,886     2
Castle Hill    3,178     2
Market Square  3,326     2
Westfield      3,011     2
Abbey Road     2,985     2
Mill Lane      2,467     2
