# Notes

## Open questions about the spec
- **Does a tied seat count as filled?** The spec asks both that every trial fills the seats and that an unsettled tie is reported. A tied seat is counted, but as tied between the named parties. It's never given to one of them.
- **What if no party reaches its threshold?** Filling the seats and keeping the threshold then conflict. The threshold wins: such a trial is reported as leaving its seats empty, and reported counts like that are refused.
- **What does an error rate mean?** The spec doesn't say. Here it's the most by which each party's count in a precinct may be off, in either direction, independently of every other count. That's rounded up to a whole vote, so at 0.1% a count of 10 is sometimes off by one. A fault that leans the same way in many precincts isn't modeled.
- **Must every lane draw every count and award every seat?** The spec says that each lane perturbs the counts and awards seats one by one. A lane starts from the seats that its errors can't move, always awards at least one, and skips counts that can't affect its result. That result must be exactly what doing it all would give.
- **Are there several districts?** A run covers one pool of seats, under a divisor method. Thresholds are shares of the votes in that run's file.
- **Should a margin be given both ways?** It's the votes that the challenger would have to gain. Far fewer may do if the defender loses them: at 990 votes to 100 for ten D'Hondt seats, the report says 11, though taking 2 from the smaller party moves the seat. The trials and the doubts allow for both.
- **When are two names the same?** They're compared as they're spelled, once ASCII spaces are trimmed. So a precinct that's repeated in another case, or with a no-break space, is counted twice. Matching more loosely would catch that, but could refuse names that really differ.
- **Must a replay always fit the limit on votes?** Errors can take a trial past 2 billion votes, if more than 1 billion were reported. It's tallied and can be printed, but needs another tool to allocate it. The alternatives are to refuse such elections, or to read larger counts when their rate is 0.

## Rules that must always hold
1. Every trial fills exactly the available seats.
2. Every trial agrees with a plain whole-number allocation of its counts.
3. With no errors, every trial gives the original result.
4. A tie that my rules can't settle is reported, and never settled for me.
5. A party below its threshold gets nothing.
6. No count is moved further than my error rate allows, rounded up to a whole vote, or below zero.
7. Every example in the report really happens, and I can reproduce it.
8. The same files, options and seed give the same report, on any number of cores.

## Other rules that a user would notice
- A party with no votes gets no seat, even with no threshold. A count of 0 stays 0 in every trial.
- Thresholds are tested again in each trial, against that trial's total.
- Equal ratios are only a tie if there aren't enough seats left for all of them.
- If the reported result has an unsettled tie, that tie is listed as a fragile seat whenever a trial breaks it.
- If a trial moves several seats, the weakest that was lost is said to go to the strongest that was gained, and so on, by the reported votes. A seat that enters or leaves a tie is paired with that tie first.
- A change is put down to one close call, even if it also needed another to turn. A challenger that the tie rules favor only has to draw level to be ahead.
- A change's example is the trial with that change that moves the fewest seats, and the earliest of those.
- A party that crosses its threshold without moving a seat isn't reported as a change.
- Every change is listed, however rare, so rates that make most seats fragile give a very long report.
- Shares of votes and of trials are rounded down, so 4.999% never shows as 5.00%.
- There's no default error rate. A precinct with none is refused, as is a blank count, a repeated precinct, a second `precinct` or `error_percent` column in any case, or an unknown name in the rules.
- Changing one precinct's counts or rate leaves the other precincts' errors as they were, for the same seed. Reordering rows or columns doesn't.
