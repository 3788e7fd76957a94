#!/usr/bin/env python3
# Gives the built program, $PROGRAM, 100,000 precincts with each slip in them, from a file and from
# a pipe, for trials, plans and replays.
import os
import subprocess

MODES = [["--trials", "1"], ["--plan", "2"], ["--replay", "1"], ["--plan", "2", "--replay", "1"]]
HEADER = "precinct,13,45\n"
ROWS = "".join(f"Precinct {number},100,99\n" for number in range(100_000))
SLIPS = [
    (HEADER + ROWS + "Grand Total,10000000,9900000", 'line 100002: the precinct "Grand Total" looks like a total'),
    ("\ufeffTotals,precinct,45\n" + ROWS.replace("Precinct ", "1,").replace(",100,99", ",99"), '"Totals" looks like a total'),
    (HEADER + ROWS + "\ufeff" + HEADER + "South,1,1\n", "line 100002: this looks like a repeated header"),
    (HEADER + '",1,1\n' + ROWS + '",1,1\n', "line 2: the precinct's cell has a line break"),
    (HEADER + ROWS + '"South\r",1,1\n', "line 100002: the precinct's cell has a line break"),
    ("precinct,13,% error\n" + ROWS, '"% error" looks like error rates'),
    (HEADER + ROWS + "PRECINCT 0,100,99\n", 'line 100002: the precinct "PRECINCT 0" is listed twice'),
]


def run_both_ways(counts, options):
    with open("counts.csv", "wb") as file:
        file.write(counts)
    for path, piped in [("counts.csv", b""), ("/dev/stdin", counts)]:
        command = [os.environ["PROGRAM"], "rules.json", path, "--error", "1", *options]
        yield subprocess.run(command, input=piped, capture_output=True)


with open("rules.json", "w") as file:
    file.write('{"seats": 1, "divisors": "dhondt"}')

for options in MODES:
    for counts, problem in SLIPS:
        for run in run_both_ways(counts.encode(), options):
            assert (run.returncode, run.stdout) == (1, b""), (problem, run.args)
            assert problem in run.stderr.decode(), (problem, run)

    from_file, from_pipe = run_both_ways((HEADER + ROWS).encode(), options)
    assert from_file.returncode == from_pipe.returncode == 0 and from_file.stdout == from_pipe.stdout, options
    if "--replay" in options:
        for run in run_both_ways(from_file.stdout, ["--trials", "1"]):
            assert run.returncode == 0, run.stderr
