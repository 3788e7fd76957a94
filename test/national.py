#!/usr/bin/env python3
# Runs the built program, $PROGRAM, on a national election with the default 10,000 trials: 100,000
# precincts, 20 parties and 630 seats. The last party is put just above its threshold.
import json
import os
import random
import subprocess
import time

rng = random.Random(1)
rows = [[rng.randint(0, 300 // rank) for rank in range(1, 20)] for _ in range(100_000)]
needed = -(-sum(map(sum, rows)) // 19)
each, extra = divmod(needed, len(rows))
with open("counts.csv", "w") as file:
    print("precinct", *(f"P{n}" for n in range(1, 21)), sep=",", file=file)
    for index, row in enumerate(rows):
        print(f"Precinct {index}", *row, each + (index < extra), sep=",", file=file)
with open("rules.json", "w") as file:
    json.dump({"seats": 630, "divisors": "sainte_lague", "threshold_percent": 5}, file)

start = time.monotonic()
command = [os.environ["PROGRAM"], "rules.json", "counts.csv", "--error", "1"]
report = subprocess.check_output(command, text=True)
print(f"10,000 trials took {time.monotonic() - start:.1f} s")

assert "P20 and its 5% threshold\nP20 would drop out if it lost 1 vote.\n" in report, report
assert "P20 seat 1 -> " in report and "Example: trial " in report, report
