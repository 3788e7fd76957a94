REPORTED RESULT
3 seats, 1,210 votes, 4 precincts

Party  Votes   Share  Seats
Red      620  51.23%      2
Blue     590  48.76%      1

RECOUNT PLAN
Against errors in any 3 precincts.

Call  Precincts  Contest
   1          3  Red seat 2 against Blue seat 2

Recount 2 precincts, with 710 votes (58.67%).
Precinct  Votes  Call
East        380     1
West        330     1
