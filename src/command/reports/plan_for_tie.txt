REPORTED RESULT
2 seats, 320 votes, 5 precincts

Party  Votes   Share  Seats
Red      200  62.50%      1  tied for one more
Blue     100  31.25%      0  tied for one more
Green     20   6.25%      0

Unsettled tie: the rules can't decide between Red and Blue for 1 seat.

RECOUNT PLAN
Against errors in any 1 precinct.

Call  Precincts  Contest
   1          1  Red seat 2 against Blue seat 1
   2          1  Blue seat 1 against Red seat 2

Recount 3 precincts, with 175 votes (54.68%).
Precinct  Votes  Call
North        65     1
West         50     1
Hill         60     1
