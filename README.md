# seatstress

seatstress shows election auditors where a recount could change a seat. You give it the precinct counts of a proportional election, the rules for awarding its seats, and how far a count might be off. It reruns the allocation under thousands of small counting errors, and reports which seats changed and which precincts to recount first. It can also [plan a recount](#planning-a-recount) against errors that all lean one way.

## Running it
From this folder, build the program and run it on the example, supposing that a count may be off by 0.5%:

    stet build -o tmp/seatstress
    tmp/seatstress example/rules.json example/counts.csv --error 0.5 --trials 2000

That prints [example/report.txt](example/report.txt), which [Reading the report](#reading-the-report) explains. For your own election, write the two files that are described next.

## The counts
The counts are a CSV file with a row for each precinct. It has a `precinct` column for the names, and a column of votes for each party. [example/counts.csv](example/counts.csv) begins like this:

    precinct,Red,Blue,Yellow,Green,Islanders,error_percent
    Abbey Road,1412,988,402,171,12,
    Castle Hill,905,1630,515,120,8,
    Docks,2210,870,330,214,61,2

Leave out totals. Leave out spoiled ballots too, or they'll be taken for a party.

**Always check the totals that the program prints against the official ones.** It refuses [five common slips](#slips-that-are-refused), but it can't tell that votes are missing. A file that's cut short can be accepted, and so can one where a stray quote in the header swallows rows.

### Error rates and limits
An *error rate* says how far a count may be off. `--error` gives the rate for every precinct, and the optional `error_percent` column gives a precinct its own rate instead. There's no default rate. After a recount, enter the new counts and a rate of 0.

**A rate is a percentage, so write 2 for 2%.** A rate of 0.02 isn't 2%, but a hundredth of that, and can make a fragile seat look safe.

A count's *limit* is the most that it may be off by. It's the count times its error rate, rounded up to a whole vote. The report shows it after a ±, so Red's 2,210 votes in Docks, at 2%, appear as `2,210 ±45`.

## The rules
The rules are a JSON file, such as [example/rules.json](example/rules.json). Only `seats` and `divisors` are needed:

    {"seats": 15, "divisors": "sainte_lague"}

| Name | Value |
|-|-|
| `seats` | 1 to 100,000 |
| `divisors` | `"dhondt"` (1, 2, 3 …), `"sainte_lague"` (1, 3, 5 …), or your own increasing list with a number for each seat |
| `first_divisor` | Replaces the first divisor, as with `1.4` |
| `threshold_percent` | The share of all votes that a party has to reach |
| `party_threshold_percent` | Other thresholds for some parties, as in `{"Islanders": 0}` |
| `tie_rule` | Who wins between equal ratios: `"more_votes"` or `"fewer_seats"` |
| `tie_order` | Every party's name, winners first, for the ties that `tie_rule` leaves. Use it for lots that were drawn in advance |

A party *qualifies* for seats if it has at least one vote and reaches its threshold. That holds in trials and plans too. If no party qualifies in the reported counts, they're refused.

Divisors and percentages are exact, with up to four decimal places. A divisor is above 0 and at most 200,000, and an election has at most 2 billion votes, so that cross multiplication fits in 64 bits.

## The trials
The program runs 10,000 trials, or as many as `--trials` says. The same `--seed` gives the same trials.

In each trial, every count moves up or down by a random whole number within its limit, and the seats are awarded again. At 0.5%, a count of 1,000 is equally likely to be anything from 995 to 1,005. For a count of 100, that rate is only half a vote, so 99 and 101 are each half as likely as 100.

The errors are independent, so **a fault that leans one way in many precincts isn't covered by the trials**, and a seat that no trial changes could still be wrong. `--plan` is for that.

## Reading the report
The report begins with the reported result. Then it lists the *fragile seats*, which are those that changed hands in any trial. Each change is put down to a *close call*, either between two seats or between a party and its threshold. Each close call has a section like this:

    CLOSE CALL 2: Red seat 6 against Islanders seat 1
    Islanders would be ahead with 5 more votes, or if Red lost 36 votes.

    Precinct        Doubt        Red  Islanders
    Ferry Island   45.53%     188 ±1   1,478 ±8
    Docks          25.87%  2,210 ±45      61 ±2
    ...
    Red seat 6 -> Islanders seat 1, in 419 trials (20.95%)
    Example: trial 12
      Party                 Votes  Seats
      Red        14,060 -> 14,054  6 -> 5
      Islanders    1,785 -> 1,791  0 -> 1
      ...

**Recount from the top of the list of precincts.** A precinct's *doubt* is the share of that close call's variance that its recount would remove. The list has up to five precincts, or as many as `--precincts` says.

The line under the title is the close call's *margin*. For a threshold, it's the fewest votes that would take the party across. Between two seats, it has two figures. The first is the fewest votes that the challenger (Islanders) would have to gain for its seat to be ahead. The second is the fewest that the defender (Red) would have to lose, which may be all of its votes. Either can be much the smaller, so read both. Each supposes that no other party's total changes, so errors in both parties' counts can turn a seat with less than either.

Being ahead is by ratio, and then by your tie rules. Drawing level is enough just when those favor the challenger, and an unsettled tie isn't ahead. Both figures compare the two seats alone. They leave out thresholds, which are close calls of their own.

Each change has an example, which is a trial in which it happened. To check an example, print its counts and allocate them, here or with any other tool:

    tmp/seatstress example/rules.json example/counts.csv --error 0.5 --replay 12 > tmp/trial.csv
    tmp/seatstress example/rules.json tmp/trial.csv --error 0

A replay is read like any other file, so this program refuses one whose errors took it past 2 billion votes, or left no party qualified.

## Planning a recount
Independent errors cancel, so the trials can make a large election look safe. `--plan K` supposes instead that in any K precincts (all, if there are fewer), each count may be off by up to its [limit](#error-rates-and-limits), in whichever way does most harm. A plan runs no trials, so `--trials`, `--seed` and `--precincts` have no effect.

    tmp/seatstress example/rules.json example/counts.csv --error 0.5 --plan 2

That prints [example/plan.txt](example/plan.txt): the reported result, and then this.

    RECOUNT PLAN
    Against errors in any 2 precincts.

    Call  Precincts  Contest
       1          1  Red seat 6 against Islanders seat 1
       2          1  Green and its 5% threshold
       3          2  Yellow seat 3 against Islanders seat 1

    Recount 9 precincts, with 31,023 votes (84.02%).
    Precinct       Votes  Call
    Ferry Island   2,012     1
    Postal votes   6,595     1
    Docks          3,685     1
    University     2,345     2
    Woodlands      3,886     2
    Castle Hill    3,178     2
    Market Square  3,326     2
    Westfield      3,011     2
    Abbey Road     2,985     2

Recount the whole list. If that confirms its counts, no errors within the limits in any K other precincts can change a seat, or make or break a tie. Whatever you find, **enter the recounted precincts with their new counts and an `error_percent` of 0, and plan again**, until no recount is needed.

A seat or a tie can only change if one of these *calls* turns. A tied seat counts as both its party's last and its next.
- Each party's last seat against each other qualified party's next. It turns when the last seat is no longer ahead, by ratio and then by your tie rules, leaving out thresholds. Between two tied seats, it turns when the second is ahead.
- Each party that has a last seat, and its threshold. It turns when the party no longer qualifies.
- Each unqualified party and its threshold. It turns when the party qualifies. It's left out if every last seat would stay ahead of that party's first, even with errors in all precincts.

The figure under "Precincts" is the fewest precincts whose errors can turn the call. The plan shows every call with a figure of K or less, lowest first, or else just the closest. If nothing can turn any call, it says that no errors within the limits can change a seat.

Each call ranks the precincts by their *swing*, and then by row. Between seats, that's the sum of the two parties' limits, each over its seat's divisor. For a threshold share t, it's (1 − t) × the party's limit + t × the sum of the others' limits. Each call in turn adds its highest-ranked precincts to the list, until no K that are left can turn it.

To see counts that turn call 1, with errors in just as many precincts as its figure:

    tmp/seatstress example/rules.json example/counts.csv --error 0.5 --plan 2 --replay 1 > tmp/call.csv
    tmp/seatstress example/rules.json tmp/call.csv --error 0

### What a plan doesn't cover
- **It doesn't cover errors in more than K of the unlisted precincts, or any error beyond its limit.** A count of 0 has a limit of 0, as does every count at a rate of 0, so votes that were left out or put in the wrong column can easily be beyond it.
- It can't allow for precincts that are missing from the file, or are in it twice under different spellings.
- If a recount finds other counts, the plan confirms nothing until you enter them and plan again.
- It doesn't say how likely any of this is. A plan is about the worst case, and turning a call doesn't always move a seat.
- It doesn't promise the least work. A shorter list, or one with fewer votes, may do as well. If a call's figure is far below K, the list can be nearly every precinct.

### Sealed precincts
If a precinct can't be recounted, add `--sealed NAME` to `--plan`, once for each. NAME is its whole name, even if that has a comma, spelled as in the counts apart from spaces at either end.

    tmp/seatstress example/rules.json example/counts.csv --error 0.5 --plan 2 --sealed University

The plan names each one under its heading, as in `Sealed: University`, in the order of the counts' rows. A call passes over a sealed precinct and adds its next highest-ranked instead. The sealed one can still be among the K that are wrong, so it may take several others to make up for it. Sealing a precinct that wasn't listed leaves the list as it was. The calls, their figures and `--replay` don't change.

**If errors in K or fewer sealed precincts can turn a call by themselves, the plan has no list,** since recounting every other precinct would still leave that call in doubt. With `--sealed "Ferry Island"`, the example's plan ends like this, and the exit code is still 0:

    Errors in sealed precincts alone can turn call 1.
    Recounting the others can't rule that out, so this plan has no list and confirms nothing.

You can then try a smaller K, or give the sealed precincts an `error_percent` of 0. That plan takes their counts on trust, and says nothing about errors in them.

## Slips that are refused
Some slips can make a seat look safe, so counts that have one are refused, with its line or its column's title. Here *case* is that of the letters A to Z, and a name's *words* are parted by every ASCII character that isn't a letter.

| Slip | What's refused |
|-|-|
| Totals | A precinct or party whose name has the word `total`, `totals` or `subtotal`, in any case. So `Grand Total` and `total_votes` are refused, and `Totalán` isn't |
| A repeated header | A precinct whose whole name is `precinct`, in any case, with or without a byte-order mark before it. `Precinct 7` is fine |
| Stray quotes that swallow rows | A row whose precinct cell has a line break (LF or CR), even at either end. A party's title may have one |
| A misspelled `error_percent` | A party whose name has a word that begins with `error`, in any case. So `ErrorPercent` and `% error` are refused, and `Anti-Terror` isn't |
| A repeated precinct | The later of two precincts whose names are the same, or differ only in case |

If such a precinct or party is real, rename it. Names are printed as they're spelled, and `--sealed` and the rules need that spelling.

These checks go by names alone, and can't catch every such slip. **Totals or rates under another name, such as `Gesamt`, are still taken for votes, and a precinct that's repeated with any other difference in spelling is counted twice.** A no-break space or an invisible mark is enough to make another name or word.

## Options and exit codes
`--help` lists the options. The exit code says how the run ended:

| Code | Meaning |
|-|-|
| 0 | A report, a plan or a replay was printed. |
| 1 | There's a mistake in a file. |
| 2 | An option is wrong, `--replay` names a call that the plan doesn't show, no precinct has a `--sealed` name, or a file can't be read. |
| 3 | Output was lost. |
| 141 | The pipe that it prints to was closed. |

## What's proved
The claims are beside the code, and their lemmas are in src/proofs/. They're about runs that finish: they don't say that the program never stops with an error, or runs out of memory.

**The allocation** (src/allocation.stet, src/election.stet), for the reported result and every trial that's shown as an example:
- The seats that are won and those that are tied add up to exactly the seats available, unless no party qualifies.
- A party qualifies just when it has a vote and reaches its threshold. Any other gets no seat, and is in no tie.
- Each party's last seat has a strictly better claim than any qualified party's next, by ratio and then by your tie rules. So no tie is settled for you.
- A reported tie names just the parties that are level for the next seat, and they outnumber the seats that are left.
- Only one outcome keeps all of these rules.
- The reported result is that of the counts and rules that were read. Once they've been read without a mistake, they're refused just when no party qualifies.

**The counts** (src/header.stet, src/slips.stet, src/counts.stet, src/miscounts.stet):
- In a header that's accepted, a column is a party's just when its title isn't `precinct` or `error_percent`, in any case.
- From a file or a pipe, each party that's counted has passed the checks for totals and rates, and each precinct those for totals and headers. Which names those checks refuse is only tested.
- The counts and rates that were read are stored exactly and in order, and each party's total is the sum of its counts.
- No error takes a count below zero, or moves it by more than the count times its error rate, rounded up to a whole vote.
- A trial's counts depend only on the reported ones, their order and rates, the seed and the trial's number. `--replay` works out those same counts, and an example their totals.
- If every rate is 0, every trial has the original result.

**The changes** (src/changes.stet): between two allocations, a seat is listed as lost or gained just when it was. Listing them can't panic, so long as some party qualified in the reported result.

**The margins** (src/margins.stet), if no other party's total changes:
- The challenger's gain and the defender's loss are each enough to put the challenger ahead, by ratio and then by your tie rules, and no fewer votes are. The loss is never more than the defender has.
- A threshold's margin is the fewest votes that take the party across it.

**The trials** (`run` in src/trials.stet): the *tally* is the number of trials, of those with a change or a tie, and of those with each lost seat and each change. Despite the shortcuts under [Speed](#speed), each number is what you'd get by drawing every count of every trial and allocating each one the plain way. So:
- Every trial is counted exactly once.
- Every trial's outcome keeps the allocation's rules.
- No seat looks safe if any trial takes it away.

**The recount plan** (src/plan.stet, src/calls.stet), for errors within the limits:
- If the plan has a list or says that no recount is needed, no errors in K or fewer unlisted precincts, sealed or not, can change a seat, or make or break a tie.
- If the plan has no calls, that holds for errors in any number of precincts.
- No errors in fewer precincts than a shown call's figure can turn it. The counts that `--replay` works out do turn it, with errors within the limits in exactly that many.

**Sealed precincts** (src/plan.stet), once their names have been matched to rows:
- A sealed precinct is never on the list.
- Sealing more precincts leaves a list as it was, if none of them was on it.
- A plan withholds its list just when errors within the limits, in K or fewer sealed precincts, can turn one of its calls. It names just those calls as the reason.

### Where the proofs stop
- **The proof about the trials supposes one fact about floats, which is only tested.** The lanes draw some errors by a multiply-add of 32-bit floats, and rely on it rounding to the nearest, as IEEE 754 says. The prover doesn't know which float has which bits. See `floats_round_to_nearest` in src/draws.stet.
- **The proofs are about your counts and rules as they were read.** It's only tested that each cell goes to the right party or rate, that `"dhondt"`, `"sainte_lague"` and `first_divisor` give the right divisors, and that each party gets its own threshold and place in `tie_order`.
- They end at the tally, the margins and the plan's calls, list and examples. What's printed isn't proved.
- They're about the errors that the generator gives. They don't say that those are random, or have the odds described above.
- The count of each change takes the pairing of seats, and the close call that's named, from the program's own code.
- They trust the compiler, including its SIMD code, and that work spread over cores gives a plain loop's result.

## What's checked on every run
- Each trial that's shown as an example is worked out again by the plain code, and the program stops if that doesn't find the same change.
- Each outcome that's tallied is checked to account for every seat.

## What's only tested
These jobs have tests, but no proofs:
- The options, the counts and the rules are read correctly, the precincts' names are stored, and a replay is written as CSV.
- The right names are taken for totals, rates or headers, and line breaks and repeated precincts are refused. A replay is never refused for one of those slips.
- Each `--sealed` name is matched to its row, and gets its `Sealed:` line. Sealing leaves the calls and `--replay` as they were, and a plan with no list exits 0.
- Each error has the odds that are described above.
- Each lost seat is paired with the right gained one, and is put down to the right close call.
- The right trial is chosen as a change's example, and equally common changes are in order.
- The report is the same on any number of cores.
- Precincts are ranked by their doubt, and an example shows the errors that mattered most.
- The report's text is right. That includes that each close call shows its own figures, for the right parties and in the right order.
- A plan shows the right calls in the right order. Its list is no longer than its rule gives, and goes by row where swings are equal. Its text and `--replay` print what was worked out.

The lanes are also compared with the plain code and with a separate model, on generated elections and on the largest numbers that are allowed. test/trials.py checks the built program's trials, margins, doubts and examples against exact fractions, with the real instructions and threads. test/plans.py checks its plans and their examples against a separate model, and on tiny elections against every error within the limits.

The first `stet prove` takes several minutes, much of it to show that the sort in src/changes.stet can't panic.

## Speed
Trials run 64 at a time, one in each SIMD lane, on all cores. The same seed gives the same report on any number of cores. On four cores with AVX-512:

| Election | Trials | Time | Memory |
|-|-|-|-|
| 90,000 precincts, 20 parties, 630 seats, a threshold in doubt, 1% error | 50,000 | 2.8 s | 7.5 MB |
| 60 precincts, 11 parties, 45 seats, 3% error | 10 million | 0.10 to 0.25 s, by how close its last seats are | 3 MB |

With only AVX2, they take about three times as long. `slow/loads.py FOLDER PROGRAM...` writes these elections and times builds on them.

A plan for the first election takes 0.1 to 0.3 s and up to 45 MB, whatever K is, and a thousand sealed precincts don't change that. Its time grows with the precincts times the square of the parties that qualify. A million precincts with 20 of those, or 100,000 with 100, take 2 to 16 s and up to 400 MB.

Each different outcome takes time that grows with the square of the parties in its tie, so 10,000 trials of a tie between a thousand parties take about a minute.

Work that can't change a trial's result is left out, and no result is approximate:
- src/outlook.stet finds the seats that are sure, and src/lanes.stet awards the rest one by one in each lane.
- src/schedule.stet chooses the counts that have to be drawn, and src/jumps.stet moves past the others. If a threshold is in doubt, every count is drawn.
- src/draws.stet draws the errors, which is nearly all of a large election's time.

## Finding your way in the code
Start at src/main.stet. Each file in src/ begins by saying what its job is.

| Job | Modules in src/ |
|-|-|
| Reading the files | counts_file, quick_counts, header, slips, rules_file, invalid |
| Holding the election | election, counts, column, names, rules, units |
| Awarding seats and comparing results | allocation, ratios, contests, changes |
| Running the trials | trials, miscounts, tally |
| Making the trials fast | schedule, outlook, groups, batches, generators, jumps, draws, lanes |
| Explaining a close call | margins, bearings, pushes |
| Planning a recount | plan, calls, swings, ranking |
| Writing the output | result_report, trials_report, plan_report, wording, replay |

A module's tests are in the .tests file beside it, and they share the elections in src/samples.tests. The tests of the whole command are in src/main.tests and src/command/, and the scripts in test/ try the built program. `stet test --scripts` runs them all.

The spec functions, the plain code and the tests' models repeat the code that they check on purpose, so don't merge them with it.
