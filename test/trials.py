#!/usr/bin/env python3
# Replays every trial of the built program, $PROGRAM, allocates it here with exact fractions, and
# checks the report against the results. Tests in src/ run vector code a lane at a time and on one
# core, so this is what tries the real instructions and threads.
import csv
import io
import json
import os
import random
import re
import subprocess
from collections import Counter, namedtuple
from fractions import Fraction

TRIALS = 70
PARTIES = ["A", "B", "C", "D", "E"]
RATE = Fraction(1, 8)

# A seat is a party's name and its number. `won` and `tied` are sets of them.
Result = namedtuple("Result", "rows totals won tied")


def run(*options, cores="4"):
    command = [os.environ["PROGRAM"], "rules.json", "counts.csv", "--error", "12.5", *options]
    return subprocess.check_output(command, text=True, env={**os.environ, "STET_CORES": cores})


def rows_of(text):
    return [[int(cell) for cell in row[1:]] for row in list(csv.reader(io.StringIO(text)))[1:]]


def number(text):
    return int(text.replace(",", ""))


def divisor(rules, seat):
    return Fraction(str(rules["divisors"][seat[1] - 1]))


def bid(rules, seat, votes):
    preference = {"more_votes": votes, "fewer_seats": -seat[1], None: 0}[rules["tie_rule"]]
    place = rules["tie_order"].index(seat[0]) if rules["tie_order"] else 0
    return votes / divisor(rules, seat), preference, -place


def qualifies(rules, totals, party):
    return totals[party] > 0 and totals[party] * 100 >= rules["threshold_percent"] * sum(totals.values())


def allocate(rules, rows):
    totals = dict(zip(PARTIES, map(sum, zip(*rows))))
    seats = [(party, n + 1) for party in PARTIES for n in range(len(rules["divisors"]))]
    bids = {seat: bid(rules, seat, totals[seat[0]]) for seat in seats if qualifies(rules, totals, seat[0])}
    first_loser = sorted(bids.values(), reverse=True)[rules["seats"]]
    won = {seat for seat in bids if bids[seat] > first_loser}
    tied = {seat for seat in bids if bids[seat] == first_loser and len(won) < rules["seats"]}
    return Result(rows, totals, won, tied)


def variance(count):
    whole, fraction = divmod(count * RATE, 1)
    inner = Fraction(whole * (whole + 1) * (2 * whole + 1), 3)
    return (inner + 2 * fraction * (whole + 1) ** 2) / (2 * count * RATE + 1)


def check_loss(rules, totals, defender, challenger, call):
    line = rf"^{challenger[0]} would be ahead with [\d,]+ more votes?, or if {defender[0]} lost ([\d,]+) votes?\.$"
    left = totals[defender[0]] - number(re.search(line, call, re.M)[1])
    rival = bid(rules, challenger, totals[challenger[0]])
    turns = [rival > bid(rules, defender, votes) for votes in (left + 1, left)]
    assert left >= 0 and turns == [False, True], (rules, totals, call)


def check_margin(rules, totals, call):
    """Returns what one vote for each party counts for in the close call."""
    margin = number(re.search(r"([\d,]+) (more )?vote", call)[1])
    if title := re.match(r"\d+: (\w) seat (\d+) against (\w) seat (\d+)\n", call):
        defender, challenger = (title[1], int(title[2])), (title[3], int(title[4]))
        to_beat = bid(rules, defender, totals[title[1]])
        turns = [bid(rules, challenger, totals[title[3]] + n) > to_beat for n in (margin - 1, margin)]
        check_loss(rules, totals, defender, challenger, call)
        weights = {title[1]: -1 / divisor(rules, defender), title[3]: 1 / divisor(rules, challenger)}
    else:
        party = re.match(r"\d+: (\w) and its", call)[1]
        step = -1 if "would drop out" in call else 1
        moved = [{**totals, party: totals[party] + step * n} for n in (margin - 1, margin)]
        turns = [qualifies(rules, after, party) != qualifies(rules, totals, party) for after in moved]
        share = Fraction(rules["threshold_percent"], 100)
        weights = {other: step * ((other == party) - share) for other in PARTIES}
    assert turns == [False, True], (rules, totals, call)
    return [weights.get(party, 0) for party in PARTIES]


def check_doubts(rows, weights, call):
    parts = [sum(weight**2 * variance(count) for weight, count in zip(weights, row)) for row in rows]
    listed = re.findall(r"^(\d+) +([\d.]+)% ", call, re.M)
    largest = sorted(filter(None, parts), reverse=True)[:5]
    assert [parts[int(name)] for name, _ in listed] == largest, (rows, call)
    for part, (_, doubt) in zip(largest, listed):
        assert abs(100 * part / sum(parts) - Fraction(doubt)) <= Fraction(1, 200), (rows, call)


def check_example(original, trial, weights, example):
    def held(result, party):
        tie = " and a tie" if any(name == party for name, _ in result.tied) else ""
        return f"{sum(name == party for name, _ in result.won)}{tie}"

    shown = {row[0]: row[1:] for row in re.findall(r"^  ([A-E]) +(\S+ -> \S+) +(.*)", example, re.M)}
    for party in PARTIES:
        before, after = held(original, party), held(trial, party)
        if party in shown or before != after:
            votes = f"{original.totals[party]:,} -> {trial.totals[party]:,}"
            assert shown[party] == (votes, f"{before} -> {after}"), example

    pushes = [w * (b - a) for rows in zip(original.rows, trial.rows) for w, a, b in zip(weights, *rows)]
    errors = []
    for name, party, before, after in re.findall(r"^  (\d+) +([A-E]) +(\S+) -> (\S+)", example, re.M):
        row, column = int(name), PARTIES.index(party)
        assert (number(before), number(after)) == (original.rows[row][column], trial.rows[row][column])
        errors.append(pushes[row * len(PARTIES) + column])
    assert errors == sorted((push for push in pushes if push > 0), reverse=True)[:3], example


def check_report(rules, original, trials, report):
    """Returns how many trials lost a seat, and how many were tied."""
    lost = Counter(seat for trial in trials for seat in original.won - trial.won)
    changed = sum((trial.won, trial.tied) != (original.won, original.tied) for trial in trials)
    ties = sum(bool(trial.tied) for trial in trials)
    assert re.findall(r"changed in (\d+) trial", report) == ([str(changed)] if changed else []), report
    assert re.findall(r"came up in (\d+) trial", report) == ([str(ties)] if ties else []), report

    calls = report.split("CLOSE CALL ")[1:]
    fragile = re.findall(r"^(\w) seat (\d+) +(\d+) +\S+  (.*)", report, re.M)
    assert {(party, int(n)): int(times) for party, n, times, _ in fragile} == dict(lost), (rules, report)
    for party, n, _, listed in fragile:
        in_calls = [str(at) for at, call in enumerate(calls, 1) if f"\n{party} seat {n} -> " in call]
        assert listed == ", ".join(in_calls), report

    for call in calls:
        weights = check_margin(rules, original.totals, call)
        check_doubts(original.rows, weights, call)
        for trial, example in re.findall(r"^Example: trial (\d+)\n((?:  .*\n)+)", call, re.M):
            check_example(original, trials[int(trial) - 1], weights, example)
    return sum(lost.values()), ties


def check(rng, scale, precincts=3):
    """Returns how many trials lost a seat, and how many were tied."""
    seats = rng.randint(3, 12)
    rules = {
        "seats": seats,
        "divisors": [rng.choice([1, 1.4])] + list(range(2, seats + 2)),
        "threshold_percent": rng.choice([0, 15]),
        "tie_rule": rng.choice([None, None, "more_votes", "fewer_seats"]),
        "tie_order": rng.choice([None, None, rng.sample(PARTIES, len(PARTIES))]),
    }
    reported = [[rng.randint(0, 8) * scale for _ in PARTIES] for _ in range(precincts)]
    with open("rules.json", "w") as file:
        json.dump(rules, file)
    with open("counts.csv", "w") as file:
        csv.writer(file).writerows([["precinct", *PARTIES]] + [[n, *row] for n, row in enumerate(reported)])

    trials = [allocate(rules, rows_of(run("--replay", str(n + 1)))) for n in range(TRIALS)]
    for trial in trials:
        for before, after in zip(sum(reported, []), sum(trial.rows, [])):
            assert abs(after - before) < before * RATE + 1, (before, after)

    assert run("--trials", "5000", cores="1") == run("--trials", "5000")
    return check_report(rules, allocate(rules, reported), trials, run("--trials", str(TRIALS)))


rng = random.Random(1)
results = [check(rng, scale) for scale in [1, 1, 1, 1, 100, 16_000_000] * 8]

# Long columns draw small errors in another way, and jump over the counts that don't matter.
long_results = [check(rng, scale, precincts=301) for scale in [1, 1, 3, 100] * 4]
assert sum(lost for lost, _ in long_results) > 50, f"too few changes: {long_results}"
assert all(sum(column) > 100 for column in zip(*results)), f"too few changes or ties: {results}"
