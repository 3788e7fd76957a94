REPORTED RESULT
1 seat, 594 votes, 3 precincts

Party        Votes   Share  Seats
Anti-Terror    300  50.50%      1
Teetotal       294  49.49%      0

RECOUNT PLAN
Against errors in any 3 precincts.

Call  Precincts  Contest
   1          3  Anti-Terror seat 1 against Teetotal seat 1

Recount 1 precinct, with 198 votes (33.33%).
Precinct  Votes  Call
Totalán     198     1
