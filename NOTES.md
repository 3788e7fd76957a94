# Notes

## Open questions about the spec
None.

## Rules that must always hold
1. Every trial fills exactly the available seats, unless no party qualifies. A tied seat counts as filled, and goes to nobody.
2. Every trial agrees with a plain whole-number allocation of its counts. So with no errors, every trial gives the original result.
3. A tie that the supplied rules can't settle is reported, and is never settled for the auditor.
4. A party below its threshold gets nothing.
5. No count is moved below zero, or further than its limit, which is the count times its error rate, rounded up to a whole vote.
6. Every example in the report really happens, and the auditor can reproduce it.
7. The same files, options and seed give the same report, on any number of cores.
8. Each of the two figures in a close call between seats is enough to put the challenger ahead, and one vote fewer isn't.
9. If the recount that a plan asks for confirms those counts, no errors within the limits in any K other precincts, sealed or not, can change a seat, or make or break a tie. So where errors in K or fewer sealed precincts can turn a call, the plan names those calls, has no list and exits 0.
10. A call's figure in a plan is exact: its example turns it, and no errors in fewer precincts can.
11. A sealed precinct is never on a plan's list, and sealing one that wouldn't have been listed leaves the list as it was.
12. Counts with a slip that README.md lists are refused, in whichever row or column it is, from a file or a pipe, for trials, plans and replays alike. A replay that's read back is never refused for one.

## Other rules that a user would notice
Reading the files and options:
- A run covers one district. Thresholds are shares of the votes in that run's file.
- ASCII spaces are trimmed from every name. Parties whose names differ only in case are different parties.
- A precinct with no error rate is refused, as is a blank count, a second `precinct` or `error_percent` column in any case, or an unknown name in the rules.
- A repeated header is refused even if it has spaces between its byte-order mark and `precinct`, as a first header may.
- With `--plan`, a value of `--trials`, `--seed` or `--precincts` that's out of range is still refused.
- With `--plan`, `--replay` takes the number of a call that's shown for that K.
- With `--replay`, a `--sealed` name that no precinct has is still refused. If there are several such names, the first that was given is mentioned.

The trials:
- Thresholds are tested again in each trial, against that trial's total. If no party qualifies, the trial is reported as leaving its seats empty.
- Changing one precinct's counts or rate leaves the other precincts' errors as they were, for the same seed. Reordering rows or columns doesn't.

The reports:
- If the reported result has an unsettled tie, that tie is listed as a fragile seat whenever a trial breaks it.
- If a trial moves several seats, the weakest that was lost is said to go to the strongest that was gained, and so on, by the reported votes. A seat that enters or leaves a tie is paired with that tie first.
- A change is put down to one close call, even if it also needed another to turn.
- A change's example is the trial with that change that moves the fewest seats, and the earliest of those.
- A party that crosses its threshold without moving a seat isn't reported as a change.
- Every change is listed, however rare, so rates that make most seats fragile give a very long report.
- Shares of votes and of trials are rounded down, so 4.999% never shows as 5.00%.
- The numbers of calls and close calls have no commas.
