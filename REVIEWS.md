# Reviews

## 2027-01-07, at 8f16895
**No bug was found.** The gaps below can still mislead an auditor, and are for the owner to decide.

### What was tried
- 17,000 random elections against a separate model with exact fractions. They had ties, each tie rule, odd thresholds and divisors, rates from 0 to 100% and up to 2 billion votes. It checked lost seats, margins, and that 50,000 examples each turn their own close call.
- 14,000 plans for those elections, with and without sealed precincts, against random errors that lean one way in K unlisted precincts.
- 12,000 damaged CSVs, each read from a file and from a pipe. Odd names, rules and options, a link, a file replaced during the run, a replay piped back in, and a full disk.
- A million precincts, 100 parties, a tie of 300, 100,000 seats and a billion trials. None took over 7 s. The odds of the errors, and one report on 1, 3 and 4 cores.

### Gaps for the owner, worst first
Cases 1 to 6 use the rules `{"seats": 1, "divisors": "dhondt"}`, and all exit 0. With `--error 1 --plan 2`, these counts rightly ask for a recount of North:

    precinct,A,B
    North,100,98
    South,100,98

1. **A row of totals is taken for a precinct.** Add `Total,200,196`, and the plan says "No recount is needed." The shares and seats look right, the lead is doubled, and the word Total isn't printed. README.md says to leave out totals, but only describes the harm of a column. Should such a row be refused?
2. **A file that's cut short in its last count is accepted.** End the file at `South,100,9`, and the plan says "No errors within the limits can change a seat." Only the printed totals show it, as with a missing precinct. Should auditors be able to give the official totals, to check against?
3. **A precinct that's repeated in another case is counted twice.** Add `south,100,98`, and the plan says "No recount is needed." Should names that are so alike be refused?
4. **A misspelled column of whole-number rates becomes a party.** With both rows as `100,95,5` and a last column `error_percent`, the plan lists both precincts. Spell it `error percent`, and that's shown as a party with 10 votes, `--error` applies, and "No errors within the limits can change a seat." Should such a title be refused?
5. **A count of 0 is never in doubt.** With `North,100,180` and `South,100,0`, "No errors within the limits can change a seat", though 21 votes left out of that 0 would. Should the report point out such counts?
6. **The trials' report doesn't warn of errors that lean one way.** With 100 rows of `1000,995` and `--error 1`, it says "No seat changed in any of them", while `--plan` finds that 25 precincts can turn the seat. Should it point to `--plan`?
7. **One sealed precinct can withhold the whole list.** The example with `--error 0.5 --plan 2 --sealed "Ferry Island"` lists nothing and exits 0, though only call 1 of 3 is blocked. This is the open question in NOTES.md. If that precinct is then given a rate of 0, as README.md suggests, the plan doesn't say that it took those counts on trust.
8. **A threshold of one seat's share can't always be written exactly.** For 1/150, the nearest is 0.6667%, which shuts out a party with exactly 100,000 of 15,000,000 votes. Should a fraction be allowed?
