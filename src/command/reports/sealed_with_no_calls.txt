REPORTED RESULT
2 seats, 1,000 votes, 2 precincts

Party  Votes   Share  Seats
Red      500  50.00%      1
Blue     402  40.20%      1
Green     98   9.80%      0  below its 10% threshold

RECOUNT PLAN
Against errors in any 5 precincts.
Sealed: South

No errors within the limits can change a seat.
