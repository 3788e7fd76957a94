#!/usr/bin/env python3
# Runs the built program, $PROGRAM, on a national election with the default 10,000 trials: 100,000
# precincts, 20 parties and 630 seats. The last party is put just above its threshold. Then it
# plans a recount of that election, with and without sealed precincts.
import json
import os
import random
import re
import subprocess
import time

rng = random.Random(1)
rows = [[rng.randint(0, 300 // rank) for rank in range(1, 20)] for _ in range(100_000)]
needed = -(-sum(map(sum, rows)) // 19)
each, extra = divmod(needed, len(rows))
with open("counts.csv", "w") as file:
    print("precinct", *(f"P{n}" for n in range(1, 21)), sep=",", file=file)
    for index, row in enumerate(rows):
        print(f"Precinct {index}", *row, each + (index < extra), sep=",", file=file)
with open("rules.json", "w") as file:
    json.dump({"seats": 630, "divisors": "sainte_lague", "threshold_percent": 5}, file)

start = time.monotonic()
command = [os.environ["PROGRAM"], "rules.json", "counts.csv", "--error", "1"]
report = subprocess.check_output(command, text=True)
print(f"10,000 trials took {time.monotonic() - start:.1f} s")

assert "P20 and its 5% threshold\nP20 would drop out if it lost 1 vote.\n" in report, report
assert "P20 seat 1 -> " in report and "Example: trial " in report, report

# At 50% nearly every call can turn, and a plan against errors in all precincts shows them all.
for error, most_wrong in [("1", "100"), ("50", "100000")]:
    start = time.monotonic()
    options = [*command[:-1], error, "--plan", most_wrong]
    plan = subprocess.check_output(options, text=True)
    replay = subprocess.check_output([*options, "--replay", "1"], text=True)
    took = time.monotonic() - start
    print(f"A plan against {most_wrong} precincts and its example took {took:.1f} s")

    assert re.search(r"^ +\d+ +1  P20 and its 5% threshold$", plan, re.M), plan[:4000]
    listed = re.findall(r"^Precinct (\d+) ", plan, re.M)
    assert f"Recount {len(set(listed)):,} precincts, " in plan and len(set(listed)) == len(listed) > 99_000
    with open("counts.csv") as file:
        assert len(set(replay.splitlines()) - set(file.read().splitlines())) == 1
    assert took < 30, "a national plan should take seconds at most"


def plan_with_sealed(error, most_wrong, sealed):
    start = time.monotonic()
    options = [*command[:-1], error, "--plan", str(most_wrong), *(f"--sealed=Precinct {at}" for at in sealed)]
    plan = subprocess.check_output(options, text=True)
    took = time.monotonic() - start
    print(f"A plan against {most_wrong} precincts, with {len(sealed)} sealed, took {took:.1f} s")

    assert re.findall(r"^Sealed: Precinct (\d+)$", plan, re.M) == sorted(sealed, key=int)
    assert took < 30, "a national plan should take seconds at most"
    return plan, re.findall(r"^Precinct (\d+) ", plan, re.M)


# One sealed precinct is enough to take the last party below its threshold.
plan, listed = plan_with_sealed("50", 100_000, listed[:1000])
assert "Errors in sealed precincts alone can turn calls 1, " in plan and not listed

# With a few seats and no threshold, the margins are wide enough for others to make up for the sealed.
with open("rules.json", "w") as file:
    json.dump({"seats": 5, "divisors": "sainte_lague"}, file)
_, before = plan_with_sealed("50", 20_000, [])
_, listed = plan_with_sealed("50", 20_000, before[:1000])
assert len(listed) > len(before) > 1000 and not set(listed) & set(before[:1000])
