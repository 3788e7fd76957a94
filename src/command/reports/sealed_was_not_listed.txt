REPORTED RESULT
20 seats, 10,000 votes, 5 precincts

Party  Votes   Share  Seats
Red    5,300  53.00%     11
Blue   4,210  42.10%      9
Green    490   4.90%      0  below its 5% threshold

RECOUNT PLAN
Against errors in any 3 precincts.
Sealed: North

Call  Precincts  Contest
   1          3  Green and its 5% threshold

Recount 3 precincts, with 7,400 votes (74.00%).
Precinct  Votes  Call
South     1,930     1
Hill      1,820     1
East      3,650     1
