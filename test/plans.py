#!/usr/bin/env python3
# Checks the plans and examples of the built program, $PROGRAM, against a model that follows
# README.md in exact fractions. On tiny elections, it also tries every error within the limits.
import itertools
import json
import math
import os
import random
import re
import subprocess
from collections import Counter, namedtuple
from fractions import Fraction

# A seat is a party's column and its number. A call has two seats, or else just a party's column.
Call = namedtuple("Call", "party last next", defaults=[None, None])


def run(*options):
    command = [os.environ["PROGRAM"], "rules.json", "counts.csv", *map(str, options)]
    return subprocess.run(command, text=True, capture_output=True)


def totals_of(rows):
    return [sum(column) for column in zip(*rows)]


class Election:
    def __init__(self, rng, is_tiny):
        self.parties = range(rng.randint(1, 3 if is_tiny else 5))
        self.names = [chr(ord("A") + party) for party in self.parties]
        seats = rng.randint(1, 6)
        self.divisors = [rng.choice([1, 1, 1.4])] + list(range(2, seats + 1))
        self.percents = [rng.choice([0, 0, 10, 20, 25, 50]) for _ in self.parties]
        self.tie_rule = rng.choice([None, None, "more_votes", "fewer_seats"])
        self.tie_order = rng.choice([None, None, rng.sample(self.names, len(self.names))])

        precincts = rng.randint(1, 4 if is_tiny else 9)
        most, scale = (3, 1) if is_tiny else rng.choice([(3, 10), (40, 1), (4, 11_000_000)])
        self.rows = [[rng.randint(0, most) * scale for _ in self.parties] for _ in range(precincts)]
        self.rates = [rng.choice([0, 1, 1, 10, 10, 30, 100]) for _ in self.rows]
        self.limits = [
            [math.ceil(Fraction(count * rate, 100)) for count in row] for row, rate in zip(self.rows, self.rates)
        ]
        self.totals = totals_of(self.rows)
        self.won, self.tied = self.allocate(self.totals)

    def save(self):
        rules = {
            "seats": len(self.divisors),
            "divisors": self.divisors,
            "party_threshold_percent": dict(zip(self.names, self.percents)),
            "tie_rule": self.tie_rule,
            "tie_order": self.tie_order,
        }
        with open("rules.json", "w") as file:
            json.dump(rules, file)
        with open("counts.csv", "w") as file:
            print("precinct", *self.names, "error_percent", sep=",", file=file)
            for at, row in enumerate(self.rows):
                print(f"p{at}", *row, self.rates[at], sep=",", file=file)

    def divisor(self, seat):
        return Fraction(str(self.divisors[seat[1] - 1]))

    def bid(self, seat, totals):
        votes = totals[seat[0]]
        preference = {"more_votes": votes, "fewer_seats": -seat[1], None: 0}[self.tie_rule]
        place = self.tie_order.index(self.names[seat[0]]) if self.tie_order else 0
        return votes / self.divisor(seat), preference, -place

    def qualifies(self, party, totals):
        return totals[party] > 0 and totals[party] * 100 >= self.percents[party] * sum(totals)

    def allocate(self, totals):
        """Returns the seats that are won, and those that are tied."""
        count = len(self.divisors)
        seats = [(party, n + 1) for party in self.parties if self.qualifies(party, totals) for n in range(count)]
        bids = {seat: self.bid(seat, totals) for seat in seats}
        won = {seat for seat in seats if sum(other >= bids[seat] for other in bids.values()) <= count}
        return won, {seat for seat in seats if sum(other > bids[seat] for other in bids.values()) < count} - won

    def turns(self, call, totals):
        if not call.last:
            return self.qualifies(call.party, totals) != self.qualifies(call.party, self.totals)
        if {call.last, call.next} <= self.tied:
            return self.bid(call.next, totals) > self.bid(call.last, totals)
        return not self.bid(call.last, totals) > self.bid(call.next, totals)

    def weight(self, call, party):
        """Returns how far one more vote for the party pushes the call toward turning."""
        if call.last:
            return (party == call.next[0]) / self.divisor(call.next) - (party == call.party) / self.divisor(call.last)
        share = Fraction(self.percents[call.party], 100)
        return ((party == call.party) - share) * (-1 if self.qualifies(call.party, self.totals) else 1)

    def ranking(self, call):
        swings = [sum(abs(self.weight(call, party)) * row[party] for party in self.parties) for row in self.limits]
        return sorted(range(len(self.rows)), key=lambda at: (-swings[at], at))

    def leaning(self, call, precincts):
        if call.last:
            ways = [(party == call.next[0]) - (party == call.party) for party in self.parties]
        else:
            own = -1 if self.qualifies(call.party, self.totals) else 1
            ways = [own if party == call.party else -own for party in self.parties]
        return [
            [row[party] + (at in precincts) * ways[party] * self.limits[at][party] for party in self.parties]
            for at, row in enumerate(self.rows)
        ]

    def can_turn(self, call, precincts):
        return self.turns(call, totals_of(self.leaning(call, precincts)))

    def calls(self):
        """Returns each call with its figure, in order."""
        everywhere = range(len(self.rows))
        last = {party: (party, n) for party, n in sorted(self.won | self.tied)}
        found = []
        for party in self.parties:
            if party in last:
                found.append(Call(party))
                for rival in self.parties:
                    if rival != party and self.qualifies(rival, self.totals):
                        found.append(Call(party, last[party], (rival, 1 + sum(p == rival for p, _ in self.won))))
            elif not self.qualifies(party, self.totals):
                if any(self.can_turn(Call(p, seat, (party, 1)), everywhere) for p, seat in last.items()):
                    found.append(Call(party))
        figures = [
            (next(n for n in itertools.count() if self.can_turn(call, self.ranking(call)[:n])), call)
            for call in found
            if self.can_turn(call, everywhere)
        ]
        return sorted(figures, key=lambda pair: pair[0])

    def title(self, call):
        if call.last:
            return " against ".join(f"{self.names[party]} seat {n}" for party, n in (call.last, call.next))
        return f"{self.names[call.party]} and its {self.percents[call.party]}% threshold"

    def possible_totals(self, precincts, most_wrong):
        """Returns all that errors in that many of these precincts could make the totals."""
        found = set()
        for wrong in itertools.combinations(precincts, min(most_wrong, len(precincts))):
            reaches = [sum(self.limits[at][party] for at in wrong) for party in self.parties]
            found.update(itertools.product(*(range(t - r, t + r + 1) for t, r in zip(self.totals, reaches))))
        return found


def sealing(precincts):
    return [word for at in precincts for word in ("--sealed", f"p{at}")]


def check_plan(election, most_wrong, sealed=()):
    """Returns the calls that are shown, each listed precinct's call, and the calls that no list can guard."""
    calls = election.calls()
    shown = [pair for pair in calls if pair[0] <= most_wrong] or calls[:1]
    listed, blocked = {}, []
    for number, (_, call) in enumerate(shown, 1):
        left = [at for at in election.ranking(call) if at not in listed]
        for at in [at for at in left if at not in sealed]:
            if election.can_turn(call, left[:most_wrong]):
                left.remove(at)
                listed[at] = number
        if election.can_turn(call, left[:most_wrong]):
            blocked.append(number)
    if blocked:
        listed = {}

    plan = run("--plan", most_wrong, *sealing(sealed)).stdout.split("RECOUNT PLAN\n")[1]
    assert re.findall(r"^Sealed: (.*)", plan, re.M) == [f"p{at}" for at in sorted(set(sealed))], plan
    rows = [(str(n), str(figure), election.title(call)) for n, (figure, call) in enumerate(shown, 1)]
    assert re.findall(r"^ +(\d+) +(\d+)  (.*)", plan, re.M) == rows, (vars(election), plan)
    rows = [(f"p{at}", f"{sum(election.rows[at]):,}", str(n)) for at, n in listed.items()]
    assert re.findall(r"^(p\d+) +(\S+) +(\d+)$", plan, re.M) == rows, (vars(election), plan)
    assert ("No errors within" in plan) == (not shown), plan
    assert ("No recount is needed." in plan) == (bool(shown) and not listed and not blocked), plan
    numbers = [", ".join(map(str, blocked))] if blocked else []
    assert re.findall(r"alone can turn calls? (.*)\.", plan) == numbers, (vars(election), plan)
    return shown, listed, blocked


def check_examples(election, most_wrong, shown):
    for number, (figure, call) in enumerate(shown, 1):
        lines = run("--plan", most_wrong, "--replay", number).stdout.splitlines()
        rows = [[int(cell) for cell in line.split(",")[1:]] for line in lines[1:]]
        assert rows == election.leaning(call, election.ranking(call)[:figure]), (vars(election), call)
        assert election.turns(call, totals_of(rows)), (vars(election), call)
    assert run("--plan", most_wrong, "--replay", len(shown) + 1).returncode == 2


def check_every_error(election, most_wrong, shown, listed):
    unlisted = [at for at in range(len(election.rows)) if at not in listed]
    for totals in election.possible_totals(unlisted, most_wrong):
        assert election.allocate(totals) == (election.won, election.tied), (vars(election), totals)
    for figure, call in shown:
        for totals in election.possible_totals(range(len(election.rows)), figure - 1):
            assert not election.turns(call, totals), (vars(election), call, totals)


def check_sealing(election, most_wrong, sealed, is_tiny):
    """Returns the list, or None if there's none."""
    shown, listed, blocked = check_plan(election, most_wrong, sealed)
    if is_tiny:
        possible = election.possible_totals(sealed, most_wrong)
        for number, (_, call) in enumerate(shown, 1):
            can_turn = any(election.turns(call, totals) for totals in possible)
            assert can_turn == (number in blocked), (vars(election), sealed, call)
    if blocked:
        return None
    if is_tiny:
        check_every_error(election, most_wrong, shown, listed)

    unlisted = [at for at in range(len(election.rows)) if at not in listed]
    _, again, blocked = check_plan(election, most_wrong, unlisted)
    assert list(again.items()) == list(listed.items()) and not blocked, (vars(election), sealed)
    return listed


rng, seals, seen = random.Random(1), random.Random(2), Counter()
for is_tiny in [True, False] * 700:
    election, most_wrong = Election(rng, is_tiny), rng.choice([1, 1, 2, 3, 10])
    if not election.won | election.tied:
        continue
    election.save()
    shown, listed, blocked = check_plan(election, most_wrong)
    assert not blocked, vars(election)
    check_examples(election, most_wrong, shown)
    if is_tiny:
        check_every_error(election, most_wrong, shown, listed)

    precincts = range(len(election.rows))
    for size in [1, seals.randint(1, len(precincts))]:
        sealed_list = check_sealing(election, most_wrong, seals.sample(precincts, size), is_tiny)
        seen["sealing leaves no list"] += sealed_list is None
        seen["sealing changes a list"] += sealed_list not in (None, listed)
        seen["sealing keeps a list"] += bool(listed) and sealed_list == listed

    seen["no calls"] += not shown
    seen["a call beyond the plan"] += any(figure > most_wrong for figure, _ in shown)
    seen["a tie"] += any(call.last in election.tied for _, call in shown)
    seen["an unqualified party"] += any(not election.qualifies(call.party, election.totals) for _, call in shown)
    seen["an unlisted precinct that can err"] += any(any(election.limits[at]) for at in precincts if at not in listed)
assert min(seen.values()) >= 30, f"too few of some kind of plan: {seen}"
