#!/usr/bin/env python3
# Replays every trial of the built program, $PROGRAM, allocates it here with exact fractions, and
# checks the report's table of fragile seats against the results. Tests in src/ run vector code a
# lane at a time and on one core, so this is what tries the real instructions and threads.
import csv
import io
import json
import os
import random
import re
import subprocess
from collections import Counter
from fractions import Fraction

TRIALS = 70
PARTIES = ["A", "B", "C", "D", "E"]


def run(*options, cores="4"):
    command = [os.environ["PROGRAM"], "rules.json", "counts.csv", "--error", "12.5", *options]
    return subprocess.check_output(command, text=True, env={**os.environ, "STET_CORES": cores})


def rows_of(text):
    return [[int(cell) for cell in row[1:]] for row in list(csv.reader(io.StringIO(text)))[1:]]


def allocate(rules, rows):
    """Returns the seats that are won outright, and whether the last ones are tied."""
    totals = [sum(column) for column in zip(*rows)]
    bids = {}
    for party, votes in zip(PARTIES, totals):
        if votes > 0 and votes * 100 >= rules["threshold_percent"] * sum(totals):
            for held, divisor in enumerate(rules["divisors"]):
                preference = {"more_votes": votes, "fewer_seats": -held, None: 0}[rules["tie_rule"]]
                place = rules["tie_order"].index(party) if rules["tie_order"] else 0
                bids[f"{party} seat {held + 1}"] = (votes / Fraction(str(divisor)), preference, -place)
    first_loser = sorted(bids.values(), reverse=True)[rules["seats"]]
    won = {seat for seat, bid in bids.items() if bid > first_loser}
    return won, len(won) < rules["seats"]


def check(rng, scale, precincts=3):
    """Returns how many trials lost a seat, and how many were tied."""
    seats = rng.randint(3, 12)
    rules = {
        "seats": seats,
        "divisors": [rng.choice([1, 1.4])] + list(range(2, seats + 2)),
        "threshold_percent": rng.choice([0, 15]),
        "tie_rule": rng.choice([None, None, "more_votes", "fewer_seats"]),
        "tie_order": rng.choice([None, None, rng.sample(PARTIES, len(PARTIES))]),
    }
    reported = [[rng.randint(0, 8) * scale for _ in PARTIES] for _ in range(precincts)]
    with open("rules.json", "w") as file:
        json.dump(rules, file)
    with open("counts.csv", "w") as file:
        csv.writer(file).writerows([["precinct", *PARTIES]] + [[n, *row] for n, row in enumerate(reported)])

    original, _ = allocate(rules, reported)
    lost, ties = Counter(), 0
    for trial in range(1, TRIALS + 1):
        rows = rows_of(run("--replay", str(trial)))
        for before, after in zip(sum(reported, []), sum(rows, [])):
            assert abs(after - before) < Fraction(before, 8) + 1, (trial, before, after)
        won, is_tied = allocate(rules, rows)
        lost.update(original - won)
        ties += is_tied

    report = run("--trials", str(TRIALS))
    listed = {seat: int(n) for seat, n in re.findall(r"^(\w seat \d+) +(\d+) ", report, re.M)}
    assert listed == dict(lost), (rules, lost, report)
    assert re.findall(r"came up in (\d+) trial", report) == ([str(ties)] if ties else []), report
    assert run("--trials", "5000", cores="1") == run("--trials", "5000")
    return sum(lost.values()), ties


rng = random.Random(1)
results = [check(rng, scale) for scale in [1, 1, 1, 1, 100, 16_000_000] * 8]

# Long columns draw small errors in another way, and jump over the counts that don't matter.
long_results = [check(rng, scale, precincts=301) for scale in [1, 1, 3, 100] * 4]
assert sum(lost for lost, _ in long_results) > 50, f"too few changes: {long_results}"
assert all(sum(column) > 100 for column in zip(*results)), f"too few changes or ties: {results}"
