REPORTED RESULT
2 seats, 795 votes, 3 precincts

Party  Votes   Share  Seats
Red      400  50.31%      2
Blue     198  24.90%      0
Green    197  24.77%      0

RECOUNT PLAN
Against errors in any 1 precinct.
Sealed: Postal votes

Call  Precincts  Contest
   1          1  Red seat 2 against Blue seat 1
   2          1  Red seat 2 against Green seat 1

Errors in sealed precincts alone can turn calls 1, 2.
Recounting the others can't rule that out, so this plan has no list and confirms nothing.
