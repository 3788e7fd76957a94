REPORTED RESULT
3 seats, 1,210 votes, 4 precincts

Party  Votes   Share  Seats
Red      620  51.23%      2
Blue     590  48.76%      1

RECOUNT PLAN
Against errors in any 1 precinct.

Call  Precincts  Contest
   1          2  Red seat 2 against Blue seat 2

No recount is needed.
