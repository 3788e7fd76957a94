# Notes

## Open questions about the spec
None.

## Rules that must always hold
1. Every trial fills exactly the available seats, unless no party reaches its threshold. A tied seat counts as filled, and goes to nobody.
2. Every trial agrees with a plain whole-number allocation of its counts.
3. With no errors, every trial gives the original result.
4. A tie that my rules can't settle is reported, and never settled for me.
5. A party below its threshold gets nothing.
6. No count is moved further than my error rate allows, rounded up to a whole vote, or below zero.
7. Every example in the report really happens, and I can reproduce it.
8. The same files, options and seed give the same report, on any number of cores.
9. Each of the two figures in a close call between seats is enough to put the challenger ahead, and one vote fewer isn't.
10. The same files, options and seed give the same trials, fragile seats and examples as they did before margins were given both ways.
11. If the recount that a plan asks for confirms those counts, no errors within the limits in any K other precincts can change a seat, or make or break a tie.
12. A call's figure in a plan is exact: its example turns it, and no errors in fewer precincts can.
13. A sealed precinct is never on a plan's list. It can still be one of the K in rule 11.
14. Sealing a precinct that wouldn't have been listed leaves the list as it was.
15. Counts with a slip that README.md lists under "The counts" are refused, in whichever row or column it is, from a file or a pipe, for trials, plans and replays alike.
16. A replay that's read back is never refused for one of those slips.
17. Where errors in K or fewer sealed precincts can turn a call, the plan names those calls, has no list and exits 0. Rule 11 has no exception.

## Other rules that a user would notice
- A close call between two seats gives the fewest votes that the challenger would have to gain, and then the fewest that the defender would have to lose, which may be all of them. Each supposes that no other party's total changes.
- In both figures, being ahead is by ratio and then by the tie rules. Drawing level is enough just when those favor the challenger, so an unsettled tie isn't ahead.
- Both figures compare the two seats alone. A threshold is a close call of its own, with one figure.
- When no party reaches its threshold, the threshold wins: such a trial is reported as leaving its seats empty, and reported counts like that are refused.
- In a trial, each count errs independently, and its limit is rounded up to a whole vote. So at 0.1% a count of 10 is sometimes off by one.
- A lane may skip seats and counts that can't change its result.
- A run covers one district. Thresholds are shares of the votes in that run's file.
- ASCII spaces are trimmed from every name. Parties whose names differ only in case are different parties.
- A repeated header is refused even if it has spaces between its byte-order mark and `precinct`, as a first header may.
- The limit of 2 billion votes applies to a replay that's read back, as to any file.
- A party with no votes gets no seat, even with no threshold. A count of 0 stays 0 in every trial.
- Thresholds are tested again in each trial, against that trial's total.
- Equal ratios are only a tie if there aren't enough seats left for all of them.
- If the reported result has an unsettled tie, that tie is listed as a fragile seat whenever a trial breaks it.
- If a trial moves several seats, the weakest that was lost is said to go to the strongest that was gained, and so on, by the reported votes. A seat that enters or leaves a tie is paired with that tie first.
- A change is put down to one close call, even if it also needed another to turn.
- A change's example is the trial with that change that moves the fewest seats, and the earliest of those.
- A party that crosses its threshold without moving a seat isn't reported as a change.
- Every change is listed, however rare, so rates that make most seats fragile give a very long report.
- Shares of votes and of trials are rounded down, so 4.999% never shows as 5.00%.
- There's no default error rate. A precinct with none is refused, as is a blank count, a repeated precinct, a second `precinct` or `error_percent` column in any case, or an unknown name in the rules.
- Changing one precinct's counts or rate leaves the other precincts' errors as they were, for the same seed. Reordering rows or columns doesn't.
- With `--plan`, a value of `--trials`, `--seed` or `--precincts` that's out of range is still refused.
- In a plan, a party that errors leave with no votes no longer qualifies, even if its threshold is 0 or no other party has a vote.
- With `--plan`, `--replay` takes the number of a call that's shown for that K. Those numbers have no commas, as a close call's don't.
- With `--replay`, a `--sealed` name that no precinct has is still refused. If there are several such names, the first that was given is mentioned.
