# stale

A parameter server on one machine, for studying how delayed updates hurt training. Workers compute
logistic-regression gradients side by side, each on its own shard of a table. One keeper applies
each with a step of `step / (1 + staleness)`, or rejects it if it's staler than a bound. A gradient's
*staleness* is the number of gradients that were applied since its worker read the parameters.

## Running it

    stet build -o tmp/stale
    tmp/stale train samples/train.csv --workers 3 --passes 20 --bound 4 --delay 5ms --slow 3=12ms --out tmp/model.json
    tmp/stale score tmp/model.json samples/test.csv

`train` reads a CSV table whose first row names its columns. One column has the labels, 0 or 1, and
the others are numeric features. They're used as they are, so give them similar scales, near 1. When
the run ends, it prints the loss after each pass, the accepted and rejected gradients by staleness
and by worker, and the final weights. The timing is real, so two runs can differ.

| Option | Default | Meaning |
|-|-|-|
| `--label COLUMN` | the last | the column of labels |
| `--workers N` | 4 | how many workers to run, at most one for each row |
| `--step N` | 0.5 | the base step size |
| `--bound N` | 8 | the greatest staleness that's accepted |
| `--passes N` | 20 | a pass is as many gradients as there are workers, whoever sent them |
| `--delay TIME` | 0s | how long every worker holds a gradient before sending it |
| `--slow WORKER=TIME` | | how much longer one worker holds it. Workers count from 1. Repeat it for others |
| `--out MODEL` | | save the final weights, as JSON |

Use `--delay` with `--slow` on a small table, or the fast workers will do the whole run while the slow
one holds its first gradient. N equal workers have a staleness of about N - 1, so a lower bound can
shut some of them out altogether.

`score` prints `row,probability,prediction` as CSV. It finds the features by name, and ignores other
columns. If the label column is there too, it prints the accuracy and the loss on standard error.

The exit code is 2 for a mistake in the command line, and 1 if the work can't be done.

## What's proved

Of the keeper, for any gradients in any order:
- The version rises by exactly one for each gradient applied, and never otherwise.
- A gradient is applied exactly when it's within the bound, and its version is newer than any that
  was applied for that worker. Otherwise it's counted as rejected, and the weights don't change.
- An applied gradient moves each weight by its slope times the base step over one plus the staleness.
- No worker's gradient for a given version is applied twice.

Also, cutting the shuffled rows into shards loses none, repeats none and leaves no worker without any.

## What's only tested

- That workers tag each gradient with the version that they read, and that each gradient reaches the
  keeper and the report once. Simulations try many orders of the workers against a plain model, and
  check at every step that the version counts the gradients applied.
- The loss and its gradient, the shuffle, the delays, the options, reading tables, saving and scoring.

It's checked at run time that no gradient is from a future version, and that no number has overflowed.
