REPORTED RESULT
3 seats, 1,370 votes, 5 precincts

Party  Votes   Share  Seats
Red      700  51.09%      2
Blue     670  48.90%      1

RECOUNT PLAN
Against errors in any 2 precincts.
Sealed: Town Hall, Room 2

Call  Precincts  Contest
   1          2  Red seat 2 against Blue seat 2

Recount 3 precincts, with 620 votes (45.25%).
Precinct  Votes  Call
North       226     1
South       194     1
West        200     1
