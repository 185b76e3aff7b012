# stale

A parameter server on one machine, for studying how delayed updates hurt training. Workers compute
logistic-regression gradients side by side, each on its own shard of a table. One keeper applies
each with a step of `step / (1 + staleness)`, or rejects it if it's staler than a bound. A gradient's
*staleness* is the number of gradients that were applied since its worker read the parameters.

## Running it

    stet build -o tmp/stale
    tmp/stale train samples/train.csv --workers 3 --passes 20 --bound 4 --delay 5ms --slow 3=12ms --out tmp/model.json
    tmp/stale score tmp/model.json samples/test.csv

`train` reads a CSV table whose first row names its columns. One column has the labels, 0 or 1, and
the others are numeric features. They're used as they are, so give them similar scales, near 1. When
the run ends, it prints the loss after each pass, the accepted and rejected gradients by staleness
and by worker, and the final weights. The timing is real, so two runs can differ.

| Option | Default | Meaning |
|-|-|-|
| `--label COLUMN` | the last | the column of labels |
| `--workers N` | 4 | how many workers to run, at most one for each row |
| `--step N` | 0.5 | the base step size |
| `--bound N` | 8 | the greatest staleness that's accepted |
| `--passes N` | 20 | a pass is as many gradients as there are workers, whoever sent them |
| `--delay TIME` | 0s | how long every worker holds a gradient before sending it |
| `--slow WORKER=TIME` | | how much longer one worker holds it. Workers count from 1. Repeat it for others |
| `--out MODEL` | | save the final weights, as JSON |

Use `--delay` with `--slow` on a small table, or the fast workers will do the whole run while the slow
one holds its first gradient. N equal workers have a staleness of about N - 1, so a lower bound can
shut some of them out altogether. Each wait runs over by about 0.1 ms, so keep `--delay` at 1 ms
or more.

If any worker ends the run with no accepted gradient, `train` says so on standard error, and counts
the rows in those workers' shards. The report, the model and the exit code are as usual.

    stale: warning: 7 of 16 workers had every gradient rejected, so 28 of 60 rows were never learned from

`score` prints `row,probability,prediction` as CSV. It finds the features by name, and ignores other
columns. If any rows have labels, it prints the accuracy and the loss of just those, on standard
error. A label cell that's empty or only spaces means that the label isn't known, and its row is
scored like any other. `train` needs every label.

Both commands refuse a table that repeats a column's name, or has a space outside a cell's quotes, as
in `"a", "b"`. They also refuse a first row of only numbers, since it can't be told from a missing header.

A blank line is one that's empty, or has only spaces and tabs, outside quotes. In a table of one
column, one between the header and the last row is a missing value, and both commands refuse it. All
others are ignored. They get no row number, but count in the line numbers of messages.

The exit code is 2 for a mistake in the command line, and 1 if the work can't be done.

## What's proved

**The keeper,** for any gradients in any order:
- It starts at version 0, with zero weights. The version rises by exactly one for each gradient
  applied, and never otherwise.
- A gradient is applied exactly when it's within the bound, and its version is newer than any that
  was applied for that worker. Otherwise it's counted as rejected, and the weights don't change.
- An applied gradient moves each weight by its slope times the base step over one plus the staleness.
- No worker's gradient for a given version is applied twice.
- Its count of the gradients received rises by one for each.

That it's set up with your `--step` and `--bound` is only tested.

**The workers:**
- Every row of the table becomes one example, and is in exactly one shard. No shard is empty, and
  their sizes differ by at most one.
- In a run that finishes, each worker ran once, on its own shard.
- A worker sends each gradient that it computes once, tagged with its own number and with the
  version of the weights that it was computed from. It goes on until it's told to stop.
- Between computing a gradient and sending it, a worker waits once, for the delay that it was given.
  That this is your `--delay` plus its `--slow` is only tested.
- By the rule for stopping, a worker is done once one gradient from each of the others would
  complete the last pass.

These stop at the mailbox. It's only tested that each gradient gets from there to the keeper, that
the reply has the current parameters, and that a run ends, after workers × passes gradients.

**The report:**
- Every gradient that the keeper was given is counted once, with its worker and the keeper's verdict.
- Each row by worker, by staleness and by completed pass shows how many of just its own gradients
  were accepted and rejected, and the total shows them all.
- Every worker has a row. So does every staleness that occurred, once, from the lowest up.

These stop at the rows' cells. The headings, the layout, the version and loss columns and the
printed weights are only tested.

**The warning:**
- A run that gets as far as a report warns exactly when some worker had no gradient accepted. It
  does so once, before it saves the model or prints the report.
- The warning counts just those workers, out of all of them, and the rows in the shards that they
  worked on, out of the whole table's.

Putting those four counts into words is only tested.

**Saving and scoring:**
- In training, each feature is read from the column that it's named for. The model has the weights
  from the end of the last pass, each under its feature's name.
- The model that's saved is the one that the report is made from, and it reads back with every
  digit. It's saved only after a check has found that `--out` isn't the table. If the save fails,
  so does the run, with the save's error.
- Every row of a scored table gets one score. Its log odds are the bias, plus each weight times the
  number under that weight's name, in whatever order the columns come.
- A summary is made exactly when some row was read as having a label.

The claims about tables cover those that are accepted. They count as rows what the CSV library finds
once the blank lines are emptied, and it's proved that nothing else in the text is changed. That
adding blank lines leaves the rows as they were is only tested. So are which tables are refused
(including those with a gap in their one column), the line numbers in messages, opening the files,
printing the summary, and printing log odds as a probability and a prediction. The proofs rely on
what Stet's libraries claim, and are about calls that return.

## What's only tested

Besides what's named above:
- The run as a whole. Simulations try many orders of the workers against a plain model, and after
  every step they compare the running keeper's version and weights with the spec's. Another model
  works out the report's counts from the workers' delays. Scripts run the built program on real threads.
- The loss and its gradient, how well the shuffle mixes, how long the waits really last, the options,
  reading labels, the accuracy and loss that `score` prints, that those leave out the rows with
  blank labels, and that a failed save leaves the old model or the new one.

It's checked at run time that no gradient is from a future version, that the weights and the loss
are finite after each pass, and that each scored row's log odds are finite.
