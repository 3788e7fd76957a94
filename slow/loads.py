#!/usr/bin/env python3
# Writes the elections that the program is tuned on into a folder, and times a build on each.
#     slow/loads.py FOLDER PROGRAM...
# With several programs, it also checks that their reports are the same.
import json
import os
import random
import subprocess
import sys
import time

NATION = [28, 20.5, 16, 11.6, 8.6, 5, 3.9, 1.9, 1.4, 1, 0.7, 0.45, 0.3, 0.2, 0.14, 0.1, 0.08, 0.06, 0.04, 0.03]
CITY = [29, 22, 15, 10.5, 7.5, 5.5, 4, 2.7, 1.9, 1.2, 0.7]


def uneven_columns(rng, precincts, shares, votes):
    sizes = [rng.lognormvariate(0, 0.6) for _ in range(precincts)]
    columns = []
    for share in shares:
        weights = [size * rng.lognormvariate(0, 0.35) for size in sizes]
        scale = votes * share / sum(shares) / sum(weights)
        columns.append([int(weight * scale + rng.random()) for weight in weights])
    return columns


def write(name, columns, rules, rates=None):
    with open(f"{name}.csv", "w") as file:
        titles = [f"Party {n + 1}" for n in range(len(columns))] + ["error_percent"] * bool(rates)
        print("precinct", *titles, sep=",", file=file)
        for index, row in enumerate(zip(*columns, *[rates] * bool(rates))):
            print(f"Precinct {index + 1}", *row, sep=",", file=file)
    with open(f"{name}.json", "w") as file:
        json.dump(rules, file)


def write_nation():
    rng = random.Random(1)
    columns = uneven_columns(rng, 90_000, NATION, 50_000_000)
    close = columns[5]
    others = sum(map(sum, columns)) - sum(close)
    missing = -(-others // 19) + 150 - sum(close)
    for index in rng.sample([i for i, votes in enumerate(close) if votes > 0], abs(missing)):
        close[index] += 1 if missing > 0 else -1
    rules = {"seats": 630, "divisors": "sainte_lague", "threshold_percent": 5}
    write("nation", columns, rules)
    write("own_rates", columns, rules, [f"{rng.uniform(0, 3):.4f}" for _ in close])


def write_city(name, seed):
    rng = random.Random(seed)
    shares = [share * rng.uniform(0.9, 1.1) for share in CITY]
    write(name, uneven_columns(rng, 60, shares, 55_000), {"seats": 45, "divisors": "dhondt"})


# How long a city takes depends on how close its last seats are, so there are several.
CITIES = [f"city{seed}" for seed in range(1, 6)]
LOADS = [("nation", 1, 50_000)] + [(city, 3, 10_000_000) for city in CITIES]
UNUSUAL = [("city1", 3, 1), ("city1", 100, 200_000), ("nation", 1, 16), ("own_rates", 1, 2_000)]

programs = [os.path.abspath(program) for program in sys.argv[2:]]
os.makedirs(sys.argv[1], exist_ok=True)
os.chdir(sys.argv[1])
if not os.path.exists(f"{CITIES[-1]}.json"):
    write_nation()
    for seed, city in enumerate(CITIES, 1):
        write_city(city, seed)

for name, error, trials in LOADS + UNUSUAL:
    line, reports = f"{name:10} {error:3}% {trials:10,} trials", set()
    for program in programs:
        options = [f"{name}.json", f"{name}.csv", "--error", str(error), "--trials", str(trials)]
        start = time.monotonic()
        run = subprocess.run(["/usr/bin/time", "-f", "%M", program, *options], capture_output=True, check=True)
        line += f"  {time.monotonic() - start:7.3f} s {int(run.stderr) / 1024:6.1f} MB"
        reports.add(run.stdout)
    print(line, flush=True)
    assert len(reports) <= 1, "the reports differ"
