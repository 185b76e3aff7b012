#!/usr/bin/env python3
"""Trains the built program, $PROGRAM, on real threads, with a table made from known weights."""
import math
import random

from program import run

ROWS, WORKERS, PASSES, BOUND = 200_000, 8, 300, 7
WEIGHTS, BIAS = [1.0, -2.0, 0.5, 0.0], 0.25


def probability(weights, bias, features):
    return 1 / (1 + math.exp(-bias - sum(w * x for w, x in zip(weights, features))))


def total(rows, column):
    return sum(int(row[column]) for row in rows)


random.seed(1)
examples = []
for _ in range(ROWS):
    features = [round(random.gauss(0, 1), 3) for _ in WEIGHTS]
    examples.append((features, int(random.random() < probability(WEIGHTS, BIAS, features))))

# Sorting by label is the worst order for cutting a table into shards.
examples.sort(key=lambda example: example[1])
with open("table.csv", "w") as table:
    print("a,b,c,d,y", file=table)
    for features, label in examples:
        print(*features, label, sep=",", file=table)

report = run(f"train table.csv --workers {WORKERS} --passes {PASSES} --bound {BOUND} "
             "--step 2 --slow 1=20ms --out model.json").stdout
passes, stalenesses, workers, final = (
    [line.split() for line in section.splitlines()[1:]] for section in report.split("\n\n"))
stalenesses.pop()  # This is the row of totals.

assert len(passes) == PASSES and len(workers) == WORKERS
version = int(passes[-1][3])
for rows in passes, stalenesses, workers:
    assert (total(rows, 1), total(rows, 2)) == (version, WORKERS * PASSES - version), rows
for staleness, accepted, rejected in stalenesses:
    assert (rejected if int(staleness) <= BOUND else accepted) == "0", stalenesses

# The tolerance is for sampling noise, which is about 0.03 if only one shard's gradients get in.
*weights, bias = (float(weight) for _, weight in final)
for found, expected in zip(weights + [bias], WEIGHTS + [BIAS]):
    assert abs(found - expected) < 0.1, final

scores = [line.split(",") for line in run("score model.json table.csv").stdout.splitlines()[1:]]
assert len(scores) == ROWS
loss = 0
for (features, label), (_, printed, prediction) in zip(examples, scores):
    expected = probability(weights, bias, features)
    assert abs(float(printed) - expected) < 1e-6 and int(prediction) == (expected >= 0.5)
    loss -= math.log(expected if label else 1 - expected) / ROWS
assert abs(float(passes[-1][4]) - loss) < 1e-6, (passes[-1], loss)
