#!/usr/bin/env python3
"""Runs large simulated commands on the built program, $PROGRAM, several at once on real threads."""
import csv
import random
from concurrent.futures import ThreadPoolExecutor

from program import run

ROWS, PASSES, HOUR = 50_000, 10, 3600


def run_side_by_side(arguments):
    with ThreadPoolExecutor(4) as pool:
        outputs = {finished.stdout for finished in pool.map(run, [arguments] * 4)}
    assert outputs == {run(arguments).stdout}, arguments
    return outputs.pop()


random.seed(1)
with open("table.csv", "w") as table:
    print("a,b,y", file=table)
    for _ in range(ROWS):
        a, b = random.gauss(0, 1), random.gauss(0, 1)
        print(f"{a:.3f},{b:.3f},{int(a - 2 * b + random.gauss(0, 1) > 0)}", file=table)

# On the real clock, these would take days.
timing = f"--passes {PASSES} --delay 1h --slow 2=30m"
swept = run_side_by_side(f"sweep table.csv --workers 8,{ROWS} --bound 3,{ROWS} {timing} --test table.csv")
lines = list(csv.DictReader(swept.splitlines()))
assert len(lines) == 6
for line in lines:
    is_baseline = line["bound"] == "sync"
    gradients = PASSES * (1 if is_baseline else int(line["workers"]))
    assert int(line["accepted"]) + int(line["rejected"]) == gradients, line
    assert abs(float(line["loss"]) - float(line["test_loss"])) < 2e-6, line
    if is_baseline:
        assert float(line["seconds"]) == PASSES * 1.5 * HOUR, line

report = run_side_by_side(f"train table.csv --simulate --workers {ROWS} --bound {ROWS} {timing}")
last_pass = report.split("\n\n")[0].splitlines()[-1].split()
assert last_pass[3:] == [lines[-1]["accepted"], lines[-1]["loss"]], (last_pass, lines[-1])
