REPORTED RESULT
3 seats, 1,210 votes, 4 precincts

Party  Votes   Share  Seats
Red      620  51.23%      2
Blue     590  48.76%      1

RECOUNT PLAN
Against errors in any 3 precincts.
Sealed: East
Sealed: West

Call  Precincts  Contest
   1          3  Red seat 2 against Blue seat 2

Recount 2 precincts, with 500 votes (41.32%).
Precinct  Votes  Call
North       300     1
South       200     1
