#!/usr/bin/env python3
"""Checks on the real clock that the built program, $PROGRAM, makes a worker as slow as was asked.

A simulation can't, since its waits are in whole milliseconds.
"""
from program import run

PASSES = 500

with open("table.csv", "w") as table:
    print("x,y\n1,1\n-1,0", file=table)

for delay_us, extra_us in (1000, 200), (1100, 800):
    timing = f"--delay {delay_us}us --slow 2={extra_us}us"
    report = run(f"train table.csv --workers 2 --passes {PASSES} {timing}").stdout
    _, accepted, rejected = report.split("\n\n")[2].splitlines()[1].split()

    # Each worker's share of the gradients is in proportion to its speed. The tolerance is for the
    # time that it takes to wake a worker and to compute.
    share = (int(accepted) + int(rejected)) / (2 * PASSES)
    expected = (delay_us + extra_us) / (2 * delay_us + extra_us)
    assert abs(share - expected) < 0.05, (timing, share, expected)
