#!/usr/bin/env python3
"""Compares --scale in the built program, $PROGRAM, with scaling a large table by hand."""
import csv
import random
import statistics

from program import run

ROWS = 100_000

# Each column is a whole number times a factor, plus an offset.
UNITS = {"age": (1, 40), "income": (250, 60_000), "nanoseconds": (256, 1.8e18),
         "huge": (1e200, 0), "tiny": (1e-200, 0), "rate": (0, 0.1)}


def draw(count, center):
    rows = [[round(random.gauss(center, 10)) for _ in UNITS] for _ in range(count)]
    return [(row, int(row[0] - row[1] + row[2] - row[3] + row[4] > random.gauss(0, 15)))
            for row in rows]


def write(name, examples, convert):
    with open(name, "w") as table:
        print(*UNITS, "y", sep=",", file=table)
        for row, label in examples:
            print(*convert(row), label, sep=",", file=table)


def in_own_units(row):
    return [x * factor + offset for x, (factor, offset) in zip(row, UNITS.values())]


def by_hand(row):
    return [(x - mean) / deviation if factor else 0
            for x, (mean, deviation), (factor, _) in zip(row, spreads, UNITS.values())]


# The second file has other means, which must play no part.
random.seed(1)
training, second = draw(ROWS, 0), draw(ROWS // 10, 5)
spreads = [(statistics.fmean(column), statistics.pstdev(column))
           for column in zip(*(row for row, _ in training))]
for name, examples in ("table", training), ("second", second):
    write(f"{name}.csv", examples, in_own_units)
    write(f"{name}_by_hand.csv", examples, by_hand)

study = "--step 0.5,2 --workers 8 --bound 3,8 --delay 10ms --slow 2=15ms --target 0.45"
found, expected = (list(csv.DictReader(run(command).stdout.splitlines())) for command in (
    f"sweep table.csv --scale --test second.csv {study}",
    f"sweep table_by_hand.csv --test second_by_hand.csv {study}"))
assert len(found) == len(expected) == 6
for line, other in zip(found, expected):
    for loss in "loss", "test_loss":
        assert abs(float(line.pop(loss)) - float(other.pop(loss))) < 1.5e-6, (line, loss)
    assert line == other

# This run is on real threads, so its loss varies. The labels' noise allows about 0.4 at best, and a
# run that learned nothing would have 0.69.
report = run("train table.csv --scale --workers 8 --out model.json").stdout
last_loss = float(report.split("\n\n")[0].split()[-1])
scored_loss = float(run("score model.json table.csv").stderr.split()[-1])
assert last_loss < 0.5 and abs(scored_loss - last_loss) < 1.5e-6, (last_loss, scored_loss)
