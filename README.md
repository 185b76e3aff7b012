# stale

`stale` shows how delayed updates hurt distributed training, without a cluster. It's a parameter server
that runs on one machine, and trains a logistic regression on a CSV table.

Several *workers* compute gradients side by side, each on its own *shard* of the table's rows. One
*keeper* holds the weights, and applies the gradients as they arrive. A gradient's *staleness* is the
number of gradients that were applied since its worker read the weights. The keeper applies it with a
step of `step / (1 + staleness)`, or rejects it if it's staler than a bound. You can slow any worker
down, and see what that does to the loss.

## A first run

Build the program with `stet build -o tmp/stale`. This command then trains on a table of 60 rows with
three workers. Two of them take 10 ms over each gradient, and the third takes 25 ms. The clock is
simulated, so you'll get exactly this report.

    $ tmp/stale train samples/train.csv --simulate --workers 3 --passes 5 --delay 10ms --slow 3=15ms --out tmp/model.json
    pass  accepted  rejected  version      loss
       1         3         0        3  0.557380
       2         3         0        6  0.522764
       3         3         0        9  0.492422
       4         3         0       12  0.476215
       5         3         0       15  0.458387

    staleness  accepted  rejected
            0         1         0
            1         7         0
            2         4         0
            4         3         0
        total        15         0

    worker  accepted  rejected
         1         6         0
         2         6         0
         3         3         0

    feature  weight
    study    0.7017002640384924
    sleep    0.30545905851805205
    games    -0.4857594460361265
    (bias)   -0.32963923613518153

The report gives the loss after each pass, the gradients by staleness and by worker, and the final
weights. A *pass* is as many gradients as there are workers, whoever sent them, and the *version* counts
the gradients that have been applied. Here the slow worker sent half as many as each of the others, and
its three had a staleness of 4.

The weights were saved in tmp/model.json, and can score a second file.

    $ tmp/stale score tmp/model.json samples/test.csv
    row,probability,prediction
    1,0.314784,0
    2,0.560687,1
    3,0.314181,0
    4,0.481767,0
    5,0.664000,1
    6,0.566876,1
    7,0.103277,0
    8,0.334106,0
    9,0.112377,0
    10,0.254126,0
    9 of 10 predictions are right, and the loss is 0.396918

## Training

`train` reads a CSV table whose first row names its columns. One column has the labels, 0 or 1, and
the others are numeric features. They're used as they are, so give them similar scales, near 1, or pass
`--scale`. The timing is real, so two runs can differ, unless you pass `--simulate`.

| Option | Default | Meaning |
|-|-|-|
| `--label COLUMN` | the last | the column of labels |
| `--scale` | | learn from each feature less its column's mean, divided by its standard deviation |
| `--workers N` | 4 | how many workers to run, at most one for each row |
| `--step N` | 0.5 | the base step size |
| `--bound N` | 8 | the greatest staleness that's accepted |
| `--passes N` | 20 | a pass is as many gradients as there are workers, whoever sent them |
| `--delay TIME` | 0s | how long every worker holds a gradient before sending it |
| `--slow WORKER=TIME` | | how much longer one worker holds it. Workers count from 1. Repeat it for others |
| `--simulate` | | run on a simulated clock |
| `--out MODEL` | | save the final weights, as JSON. It never overwrites the table, and leaves either the old model or the new one |

Use `--delay` with `--slow`, or the fast workers may do the whole run while the slow one holds its first
gradient.

With `--simulate`, nothing waits, and the same command always prints the same output. Every worker
reads version 0 at time 0, and a gradient arrives one *round* after its worker's read: `--delay` plus
that worker's `--slow`. Nothing else takes time. Gradients that are due together arrive in the order of
their reads, and the first reads go by worker number. A worker reads again as soon as its gradient is
judged, before the next arrives.

N equal workers have a staleness of about N - 1, so a lower bound can shut some of them out altogether.
If any worker ends the run with no accepted gradient, `train` says so on standard error, and counts
the rows in those workers' shards. The report, the model and the exit code are as usual.

    stale: warning: 7 of 16 workers had every gradient rejected, so 28 of 60 rows were never learned from

## Scoring

`score` prints `row,probability,prediction` as CSV. It finds the features by name, and ignores other
columns. If any rows have labels, it prints the accuracy and the loss of just those, on standard
error. A label cell that's empty or only spaces means that the label isn't known, and its row is
scored like any other. `train` needs every label.

`score` refuses a model that has a key that it doesn't know, at any depth, and names the key. A feature
may have any name, so a scale for a feature that has no weight isn't an unknown key, and is ignored.

## Running a study

`sweep` makes a simulated run for every combination of `--step`, `--workers` and `--bound`, each of
which takes a list. It also takes `--label`, `--scale`, `--passes`, `--delay` and `--slow`. All have
`train`'s defaults. A run ignores `--slow` for a worker that it doesn't have.

    $ tmp/stale sweep samples/train.csv --workers 4,16 --bound 2,8,32 --delay 10ms --slow 1=40ms --target 0.38 --test samples/test.csv
    step,workers,bound,accepted,rejected,staleness,unused_rows,seconds,loss,target_pass,target_seconds,test_loss
    0.5,4,sync,20,0,0.000000,0,1.000000,0.371963,18,0.900000,0.296910
    0.5,4,2,75,5,1.960000,15,0.250000,0.361094,15,0.190000,0.274288
    0.5,4,8,75,5,1.960000,15,0.250000,0.361094,15,0.190000,0.274288
    0.5,4,32,80,0,2.925000,0,0.250000,0.362381,15,0.190000,0.276840
    0.5,16,sync,20,0,0.000000,0,1.000000,0.371963,18,0.900000,0.296910
    0.5,16,2,63,257,1.952381,51,0.250000,0.403307,,,0.317143
    0.5,16,8,189,131,7.809524,27,0.250000,0.375351,18,0.190000,0.246751
    0.5,16,32,316,4,13.718354,0,0.250000,0.358412,13,0.140000,0.276766

There's a line for each run, by step, then workers, then bound. Each step and count of workers begins
with a baseline, whose bound is `sync`. It stands for waiting for everyone on every pass, so nothing is
stale. It's the run of one worker with the whole table, whose round is the longest of those workers'.

| Column | Meaning |
|-|-|
| `accepted`, `rejected` | the run's totals of gradients |
| `staleness` | the mean over the accepted gradients |
| `unused_rows` | the rows that were never learned from. It stands in for `train`'s warning |
| `seconds`, `loss` | the simulated time and the loss at the end of the last pass. A pass ends when its last gradient arrives |
| `target_pass`, `target_seconds` | the first pass whose loss, before rounding, is at most `--target LOSS`, and when it ended. Empty if there's no such pass, or no target |
| `test_loss` | the loss that `score` would give the final weights on `--test FILE`. Empty if there's no file, or no row has a label |

Read each line against the `sync` line above it. Here, waiting for the slow worker takes 0.9 s to
reach the target. Four workers that don't wait reach it in 0.19 s, though a bound of 2 or 8 shuts out
the slow one and its 15 rows. With 16 workers, a bound of 2 rejects most gradients, leaves 51 of the 60
rows unused and never reaches the target, while a bound of 32 uses every row and gets there soonest.
A baseline's pass is one step, and another run's is up to one for each worker, so compare them by time.

The options, the table and the test file are checked before any run. A run that overflows, in
training or on the test file, has just its first three cells filled. Standard error names it, the
other runs go on, and the sweep exits with 1.

## Scaling the features

With `--scale`, the table can be in its own units, large or small. The means and the deviations
are those of the whole training table, and the variance divides by the number of rows. The figures are
what you'd get by scaling the table by hand, so each weight is per standard deviation of its column,
and the bias is the log odds of a row at the means. The model keeps the scales, so `score` and `--test`
take a second file in the training table's units. A column with the same number in every row counts
as 0, and has no effect on any score.

A scaled run reports each column's mean and deviation, in its own units, unless it's constant.

    feature  weight  mean   deviation
    age      0.125   40     2
    rate     0
    income   -0.125  40000  10000
    (bias)   -0.125

A row's log odds are the bias, plus each weight times `(number - mean) / deviation`. For an age of 50
and an income of 20000, that's -0.125 + 0.125 × 5 - 0.125 × -2 = 0.75.

With `--scale`, `train` and `sweep` name two kinds of feature on standard error, once each, in the
table's order, before any run. The figures and the exit code are as usual.

    stale: warning: column x is constant, so it's ignored
    stale: warning: column rate barely varies, so rounding may decide the scores

The first is for numbers that are all equal once they're read. The second is for any other column whose
largest and smallest differ by at most 1e-12 times its largest magnitude. Its differences are scaled up
like any others, so drop the column if they're only rounding. If they're real, subtract a round number
from it before it's read.

## Tables and exit codes

All commands refuse a table that repeats a column's name, or has a space outside a cell's quotes, as
in `"a", "b"`. They also refuse a first row of only numbers, since it can't be told from a missing header.

A blank line is one that's empty, or has only spaces and tabs, outside quotes. In a table of one
column, one between the header and the last row is a missing value, and every command refuses it. All
others are ignored. They get no row number, but count in the line numbers of messages.

The exit code is 2 for a mistake in the command line, and 1 if the work can't be done. It's a mistake
to give an option that takes a value twice, even with the same value, unless it's `--slow`.

## Limits

**Timing**
- On the simulated clock, `--slow` needs `--delay` whatever the table's size. Without it the other
  workers take no time at all, so a sweep can reach its target at 0.000000 s.
- On the real clock, each wait runs over by about 0.1 ms, so keep `--delay` at 1 ms or more. Thousands
  of real workers need more than `--delay 1ms`, or `--slow` has less effect than was asked.

**Memory**
- A run keeps every pass's weights, so memory grows with passes times features. With 20,000 features,
  1,000 passes take about 180 MB.
- A sweep reads its test file once and keeps its numbers in memory, so a million rows of 20 features
  take about 350 MB.

**Files**
- `--out m.json > m.json` loses the report, since the model replaces the file that it goes to. The exit
  code is still 0.
- A second file whose header has only numbers is refused, even if they're the model's names. Adding an
  empty label column gets round that.
- Don't give a scaled model to a build from before `--scale`, which would ignore its scales.

**Rounding**
- Each number is read as the nearest 64-bit float, which keeps 15 to 17 significant digits, so
  1700000000000000001 and 1700000000000000004 are the same number. Below about 2e-308 it keeps fewer,
  below about 2.5e-324 it's read as 0, and above about 1.8e308 it's refused.
- A step that's too large to settle magnifies rounding, so a column's units can then change a scaled
  run's loss.
- The report rounds each mean and deviation to one float, and the model keeps more. So a score that's
  worked out by hand can be well off if a column barely varies, or if its deviation is below about
  1e-320. The very smallest deviations are printed as 0.

**The warning that a column barely varies**
- It misses coarser rounding, such as a 32-bit float's 0.1 and 0.10000000149, and noise around 0, such
  as 0 and 1e-17. Those can decide the scores too.
- It can't tell rounding from real differences, so it also warns of 4000000000000 and 4000000000003.
- It looks only at the training table's extremes. One distant row is enough to silence it, and a second
  file isn't checked.

## What's proved

Something is *proved* if `stet prove` has shown that it holds for every input, and *only tested* if it
has just been tried on examples and generated inputs. In short, it's proved that the keeper follows its
rules, that the report counts each gradient that the keeper was given, and that each weight meets the
number in its own column. The arithmetic of the loss, its gradient and scaling is only tested, and so are
the options and the wording of what's printed.

The proofs begin once a run has its settings. On both clocks, it's only tested that those are the
`--workers`, `--step`, `--bound`, `--passes`, `--delay` and `--slow` that you gave.

### The keeper
These hold on both clocks, for any gradients in any order.
- It starts at version 0, with zero weights. The version rises by exactly one for each gradient
  applied, and never otherwise.
- A gradient is applied exactly when it's within the bound, and its version is newer than any that
  was applied for that worker. Otherwise it's counted as rejected, and the weights don't change.
- An applied gradient moves each weight by its slope times the base step over one plus the staleness.
- No worker's gradient for a given version is applied twice.
- Its count of the gradients received rises by one for each.

### The workers of a real run
- Every row of the table is in exactly one shard. No shard is empty, and their sizes differ by at
  most one.
- In a run that finishes, each worker ran once, on its own shard.
- A worker sends each gradient that it computes once, tagged with its own number and with the
  version of the weights that it was computed from. It goes on until it's told to stop.
- Between computing a gradient and sending it, a worker waits once, for the delay that it was given.
- The rule for stopping says to stop a worker when the gradients that the others still owe, one
  each, would complete the last pass.

These stop at the mailbox. It's only tested that each gradient gets from there to the keeper, that
the reply has the current parameters, and that a run ends, after workers × passes gradients.

### A simulated run
- It can't read a clock, wait or reach anything else outside the table and its settings. The compiler
  checks this, and the same of each line of a sweep.
- The whole table is dealt as above. The first reads go by worker number, and after that a worker
  reads as soon as its gradient is judged. Each gradient comes from its worker's shard and the
  keeper's latest parameters, and is held for that worker's round.
- A gradient arrives exactly when it's due, and ties go by the order of the reads.
- Exactly workers × passes gradients are computed. Each reaches the keeper once, and is counted once.

Which workers send the last gradients, and the time that's noted for each pass, are only tested.

### A sweep
- Each line's counts, time and loss come from one simulated run on the whole table, with that line's
  settings and the sweep's passes and delays, whatever else is in the lists. A baseline's run has one
  worker, whose round is the longest of those that it stands for.
- Its accepted and rejected gradients add up to the run's workers × passes.
- The search for the target finds the first pass that meets it, and that pass's time, if there is one.
- No CSV is printed until the table, each count of workers and the test file have been through their
  checks. It writes no file, and it fails if any run overflowed.
- No file is read or parsed once the runs have begun.
- A run's test loss comes from every row of the test file. A row's log odds are the run's final bias,
  plus each final weight times the number in its own column, scaled by any scale of the training
  table's. The mean is taken by the function that `score` uses.

What those checks refuse is only tested. So are that every combination gets a line, the order of the
lines, putting the figures into their cells, the mean staleness, the unused rows, the test file's
labels, which of its rows overflows, and the exit codes.

### The report
- Every gradient that the keeper was given is counted once, with its worker and the keeper's verdict.
- Each row by worker, by staleness and by completed pass shows how many of just its own gradients
  were accepted and rejected, and the total shows them all.
- Every worker has a row. So does every staleness that occurred, once, from the lowest up.

These stop at the rows' cells. The headings, the layout, the version and loss columns and the
printed weights, means and deviations are only tested.

### The warning about shut-out workers
- A run that gets as far as a report warns exactly when some worker had no gradient accepted. It
  does so once, before it saves the model or prints the report.
- The warning counts just those workers, out of all of them, and the rows in the shards that they
  worked on, out of the whole table's.

Putting those four counts into words is only tested.

### Saving and scoring
- In training, each feature is read from the column that it's named for. The model has the weights
  from the end of the last pass, each under its feature's name.
- If a model is saved, it's the one that the report is made from, and it reads back with every
  digit. It's saved only after a check has found that its file isn't the table. If the save fails,
  so does the run, with the save's error. That `--out` does save it, where you asked, is only tested.
- Every row of a scored table gets one score. Its log odds are the bias, plus each weight times the
  number under that weight's name, in whatever order the columns come. If the model has scales, that
  number is first scaled by the one under the same name.
- A summary is made exactly when some row was read as having a label.

### Scaling
- `train` and `sweep` scale the table exactly when `--scale` is given.
- Each feature's scale is measured on its own column, in every row, and is applied to each number in
  that column. The labels and the order of the rows don't change.
- The model has those scales, each under its feature's name. Without `--scale` it has none.
- A column is constant exactly when all its numbers are equal once they're read, to about 16 digits.
  It then counts as 0, in training and in every row that's scored.
- Before any run, a scaled `train` or `sweep` warns of each feature whose own column was found to be
  constant or to barely vary, once, by name, in the table's order, and of no other. It's found to be
  constant exactly when it is. Finding that one barely varies is only tested, and so is the wording.

The arithmetic is only tested: that a scale has its column's mean and deviation, at any size, and that
applying it subtracts the one and divides by the other. So is that a second file isn't refused for what it
has in a constant column.

### Where all of these stop
The proofs rely on what Stet's libraries claim, and are about calls that
return. Those about tables cover only the ones that are accepted. A table's rows are what the CSV
library finds once the spaces and tabs are taken out of its blank lines, and it's proved that nothing
else in the text is changed.

## What's only tested

These are only tested, besides what's named above.
- A real run as a whole is compared with a plain model. Simulations try many orders of the workers, and
  after every step they compare the running keeper's version and weights with the spec's. Another model
  works out the report's counts from the workers' delays. Scripts run the built program on real threads.
- A simulated run as a whole is compared with a plain model, and each line of a sweep with what
  `train --simulate` and `score` print. A script runs the same large simulated commands side by side,
  and compares their output.
- Multiplying a column by a positive number, or adding a number to it, doesn't change a scaled,
  simulated run's losses, and scoring the training table gives a scaled run's last loss. Both are
  tried on generated tables, in units from 5e-324 to 1e306. A script compares a large sweep with one
  on the table scaled by hand.
- A row's score follows from the report alone, and a sweep's test loss is `score`'s to the last digit.
  Both are tried on generated tables. A script checks a sweep's time and memory with a large test file.
- A model with an unknown key is refused and the key is named, and a repeated option is refused.
- Tests check which tables are refused, including those with a gap in their one column, and the line
  numbers in messages. They also check that adding blank lines leaves a table's rows as they were.
- They cover the options, opening the files, reading labels, and that a failed save leaves the old model
  or the new one.
- They cover the loss and its gradient, how well the shuffle mixes, and how long the waits really last.
- They cover the probabilities, the predictions and the summary that `score` prints, and that the summary
  leaves out the rows with blank labels.

It's checked at run time that no gradient is from a future version, that the weights and the loss
are finite after each pass, and that each scored row's log odds are finite.

## Working on it

`stet test` runs the tests, and `stet test --scripts` also tries the built program with the scripts in
test/. `stet prove` proves the claims. NOTES.md has the rules that must always hold, and AGENTS.md says
where things are in the code.
