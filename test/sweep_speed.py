#!/usr/bin/env python3
"""Checks that a sweep by the built program, $PROGRAM, isn't slowed by a large test file.

It's measured against a `train` that works out as many losses on the same rows. The time is the
processor's, which depends little on what else is running.
"""
import os
import random
import subprocess

from program import command

FEATURES, TABLE_ROWS, COPIES, RUNS = 20, 500, 400, 315
GRID = "--step 0.05,0.1,0.2,0.5,1 --workers 1,2,4,8,16,32,64 --bound 0,1,2,4,8,16,32,64"


def measure(arguments):
    """Returns what the command printed, its time in seconds and its peak memory."""
    with subprocess.Popen(command(arguments), text=True, stdout=subprocess.PIPE) as process:
        output = process.stdout.read()
        _, status, usage = os.wait4(process.pid, 0)
    assert status == 0, arguments
    return output, usage.ru_utime + usage.ru_stime, usage.ru_maxrss


random.seed(1)
rows = ""
for _ in range(TABLE_ROWS):
    features = [random.gauss(0, 1) for _ in range(FEATURES)]
    label = int(features[0] - features[1] > random.gauss(0, 1))
    rows += "".join(f"{feature:.4f}," for feature in features) + f"{label}\n"

for name, copies in ("table.csv", 1), ("test.csv", COPIES):
    with open(name, "w") as table:
        print(*(f"x{at}" for at in range(FEATURES)), "y", sep=",", file=table)
        table.writelines([rows] * copies)

_, train_time, train_memory = measure(f"train test.csv --simulate --workers 1 --passes {RUNS}")
for scale in "", "--scale":
    output, time, memory = measure(f"sweep table.csv {GRID} --test test.csv {scale}")
    assert time < 2 * train_time, (scale, time, train_time)
    assert memory < 1.25 * train_memory, (scale, memory, train_memory)

    # The test file is the table many times over, so it has the same loss.
    lines = [line.split(",") for line in output.splitlines()[1:]]
    assert len(lines) == RUNS
    for line in lines:
        assert abs(float(line[8]) - float(line[11])) < 1.5e-6, line
