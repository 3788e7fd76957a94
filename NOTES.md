# Notes

## Open questions about the spec
- **Does a tied seat count as filled?** The spec asks both that every trial fills the seats and that an unsettled tie is reported. A tied seat is counted, but as tied between the named parties. It's never given to one of them.
- **What if no party reaches its threshold?** Filling the seats and keeping the threshold then conflict. The threshold wins: such a trial is reported as leaving its seats empty, and reported counts like that are refused.
- **What does an error rate mean?** The spec doesn't say. Here it's the most by which each party's count in a precinct may be off, in either direction, independently of every other count. A fault that leans the same way in many precincts isn't modeled.
- **Must every lane draw every count and award every seat?** The spec says that each lane perturbs the counts and awards seats one by one. A lane starts from the seats that its errors can't move, always awards at least one, and skips counts that can't affect its result. That result must be exactly what doing it all would give.
- **Are there several districts?** A run covers one pool of seats, under a divisor method. Thresholds are shares of the votes in that run's file.

## Rules that must always hold
1. Every trial fills exactly the available seats.
2. Every trial agrees with a plain whole-number allocation of its counts.
3. With no errors, every trial gives the original result.
4. A tie that my rules can't settle is reported, and never settled for me.
5. A party below its threshold gets nothing.
6. No count is moved further than my error rate allows, or below zero.
7. Every example in the report really happens, and I can reproduce it.
8. The same files, options and seed give the same report, on any number of cores.

## Other rules that a user would notice
- A party with no votes gets no seat, even with no threshold. A count of 0 stays 0 in every trial.
- Thresholds are tested again in each trial, against that trial's total.
- Equal ratios are only a tie if there aren't enough seats left for all of them.
- If the reported result has an unsettled tie, that tie is listed as a fragile seat whenever a trial breaks it.
- If a trial moves several seats, the weakest that was lost is said to go to the strongest that was gained, and so on, by the reported votes. A seat that enters or leaves a tie is paired with that tie first.
- A change's example is the trial with that change that moves the fewest seats, and the earliest of those.
- A party that crosses its threshold without moving a seat isn't reported as a change.
- Every change is listed, however rare, so rates that make most seats fragile give a very long report.
- Shares of votes and of trials are rounded down, so 4.999% never shows as 5.00%.
- There's no default error rate. A precinct with none is refused, as is a blank count, a repeated precinct or an unknown name in the rules.
- Changing one precinct's counts or rate leaves the other precincts' errors as they were, for the same seed. Reordering rows or columns doesn't.
