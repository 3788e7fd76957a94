# Reviews

## 2027-01-07, second review, at 20a7df4
**One bug was found, in reading the counts.** None was found in the allocation, the trials or the plans. The first review's gaps, further down, still stand.

### The bug
**A repeated header is counted as votes, if the parties are known by their list numbers.** Join two exports with `cat`, and run that with the rules `{"seats": 1, "divisors": "dhondt"}` and `--error 1`:

    precinct,13,45
    North,100,90
    precinct,13,45
    South,100,90

- **The right answer** is to refuse line 3 and exit 1, as it does when the parties are A and B. That line is the header again, and nobody cast those votes. The two precincts give list 13 the seat, by 200 to 180.
- **The program** reports "438 votes, 3 precincts", gives the seat to list 45 by 225 to 213, says "No seat changed in any of them", and exits 0.

It takes a file whose party titles are all whole numbers, with the header in it just twice. A third is refused as a repeated precinct.

### What was tried
- 9,000 random elections, with each trial replayed and allocated by a separate model. It checked the pairing of seats, each change's count, which trial is its example, the errors that it shows, the ranking of precincts, and each doubt and ±. About 1,500 had 79 to 6,200 precincts, with rates of their own and names of over 255 bytes among them. The name and rate columns were in any place.
- The same elections on a build without AVX-512, one that keeps every guard, and builds from before margins went both ways (rule 10) and before tuning. The reports matched, but for the margin lines that were changed on purpose.
- 3,000 elections taken through README.md's round of planning, recounting and planning again, some with sealed precincts. A confirmed list always ended it, and the other precincts kept their errors. 100 trials of each of 60 neighboring seeds were all different.
- About 100 odd inputs, by file and by pipe: lone CRs, byte-order marks, other encodings, stray quotes, ways to write a number, repeated or null names in the rules, and options at their limits.
- 90,000 precincts at 100% error, or with all of them listed or in a plan, each in under a second. 100,000 seats for a city's 55,000 votes at 3% took 11 s, for a report of 167 MB.

### More gaps for the owner, worst first
These use the same rules, and `--error 1 --plan 2` unless they say otherwise.

1. **Two stray quotes swallow the rows between them.** Under `precinct,A,B` and `North,100,90`, write two rows with ditto marks for names: `",10,900` and `",100,90`. That's valid CSV for one precinct with a line break in its name, so 910 votes vanish. A gets B's seat, and "No errors within the limits can change a seat." Should a name with a line break be refused?
2. **A rate that's written as a fraction is a hundredth of what was meant, and no report says which rates it used.** With two rows of `1000,970` and an `error_percent` of 2, the plan lists a precinct. With 0.02, which is how a spreadsheet stores 2%, "No errors within the limits can change a seat." A second `--error` also replaces the first without a word. Should a report give its lowest and highest rate?
3. **A name that's copied from a plan may not work with `--sealed`.** With `North,100,98` and `South,100,98`, end North with the invisible mark U+200F, which is common in Hebrew and Arabic text. The list leaves the mark out, and `--sealed North` exits 2, as no precinct has that name. Should such marks be ignored when names are compared?

## 2027-01-07, at 8f16895
**No bug was found.** The gaps below can still mislead an auditor, and are for the owner to decide.

### What was tried
- 17,000 random elections against a separate model with exact fractions. They had ties, each tie rule, odd thresholds and divisors, rates from 0 to 100% and up to 2 billion votes. It checked lost seats, margins, and that 50,000 examples each turn their own close call.
- 14,000 plans for those elections, with and without sealed precincts, against random errors that lean one way in K unlisted precincts.
- 12,000 damaged CSVs, each read from a file and from a pipe. Odd names, rules and options, a link, a file replaced during the run, a replay piped back in, and a full disk.
- A million precincts, 100 parties, a tie of 300, 100,000 seats and a billion trials. None took over 7 s. The odds of the errors, and one report on 1, 3 and 4 cores.

### Gaps for the owner, worst first
Cases 1 to 6 use the rules `{"seats": 1, "divisors": "dhondt"}`, and all exit 0. With `--error 1 --plan 2`, these counts rightly ask for a recount of North:

    precinct,A,B
    North,100,98
    South,100,98

1. **A row of totals is taken for a precinct.** Add `Total,200,196`, and the plan says "No recount is needed." The shares and seats look right, the lead is doubled, and the word Total isn't printed. README.md says to leave out totals, but only describes the harm of a column. Should such a row be refused?
2. **A file that's cut short in its last count is accepted.** End the file at `South,100,9`, and the plan says "No errors within the limits can change a seat." Only the printed totals show it, as with a missing precinct. Should auditors be able to give the official totals, to check against?
3. **A precinct that's repeated in another case is counted twice.** Add `south,100,98`, and the plan says "No recount is needed." Should names that are so alike be refused?
4. **A misspelled column of whole-number rates becomes a party.** With both rows as `100,95,5` and a last column `error_percent`, the plan lists both precincts. Spell it `error percent`, and that's shown as a party with 10 votes, `--error` applies, and "No errors within the limits can change a seat." Should such a title be refused?
5. **A count of 0 is never in doubt.** With `North,100,180` and `South,100,0`, "No errors within the limits can change a seat", though 21 votes left out of that 0 would. Should the report point out such counts?
6. **The trials' report doesn't warn of errors that lean one way.** With 100 rows of `1000,995` and `--error 1`, it says "No seat changed in any of them", while `--plan` finds that 25 precincts can turn the seat. Should it point to `--plan`?
7. **One sealed precinct can withhold the whole list.** The example with `--error 0.5 --plan 2 --sealed "Ferry Island"` lists nothing and exits 0, though only call 1 of 3 is blocked. This is the open question in NOTES.md. If that precinct is then given a rate of 0, as README.md suggests, the plan doesn't say that it took those counts on trust.
8. **A threshold of one seat's share can't always be written exactly.** For 1/150, the nearest is 0.6667%, which shuts out a party with exactly 100,000 of 15,000,000 votes. Should a fraction be allowed?
