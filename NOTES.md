# Notes

## Rules that must always hold
Rules 1 to 7 hold on both clocks.

1. The version rises by exactly one for each gradient applied, and at no other time.
2. A gradient that is staler than the bound never changes the weights. It is rejected and counted.
3. The step used is the base step divided by one plus the staleness.
4. No worker's gradient for a given version is ever applied twice.
5. Every gradient that a worker computes is in the report, once.
6. Every row of the table is in exactly one worker's shard.
7. A run warns exactly when some worker had no gradient accepted, and the warning's counts are true.
8. The same simulated command always prints the same output, however busy the machine is.
9. Each line of a sweep is what `train --simulate` gives for that run, and its test loss is what
   `score` gives with that run's weights, whatever else is in the sweep.
10. A row is scored with exactly the weights that the run reported, so its score follows from the
    report alone, apart from rounding. Its log odds are the bias, plus each weight times its own
    column's number, scaled by any reported mean and deviation.
11. Blanking a label never changes any row's score, and keeps that row out of the summary.
12. Adding blank lines to a table of two or more columns never changes its rows.
13. Multiplying a column by a positive number, or adding a number to it, doesn't change the losses of
    a scaled, simulated run, apart from rounding.
14. Scoring the training table with a scaled run's model gives the loss of its last pass, apart from
    rounding.
15. A scaled run warns of exactly the columns that are constant or barely vary.

## Other rules
**Training**
- The rows are shuffled before they're dealt, in the same way on every run.
- Every worker begins by reading version 0, on the real clock too. It sends at least one gradient, and
  the run waits for all that were begun, however slow.
- A gradient is the mean over the worker's whole shard. A pass's loss is the mean log loss over the
  whole table, with the weights at the end of that pass.
- A rejected gradient isn't sent again. Its worker reads the current parameters, and goes on.
- The simulated clock is exact to the microsecond, however long a run lasts.
- `train` and `sweep` refuse a `--slow` that names a worker twice, or a worker that no run has.
- If the model can't be saved, the report is still printed, and the run says why and exits with 1,
  even if nobody reads the report.

**Tables**
- A table is refused if a feature isn't a finite number, or a label is given and isn't 0 or 1. For
  training, every column needs a name.
- Spaces around a name or a number are ignored, unless they're outside its quotes.
- If a table of one column has a blank line among its rows, the first such line is reported ahead of
  any other fault in its rows.

**Scoring**
- A probability of one half or more is predicted as 1. If any row can't be scored, no scores are printed.
- A label cell that's empty or only spaces may be in quotes. One that's a tab is refused.
- A second file must have a column that was constant in a scaled run, but its cells may hold anything,
  even text or nothing.
- A saved model is refused if it has scales, but not one for each weight.

**Sweeps**
- An item that's repeated in one of the lists gets its lines again.
- Each line is printed as its run ends.

**Warnings**
- The warnings about columns come after the checks, so a command that's refused before any run gives
  none. A name that isn't one plain word is in quotes, as in other messages.
- The warning about shut-out workers says "workers" and "rows" even for a count of 1.

**Overflow**
- If the weights or the loss overflow, the run fails, and reports and saves nothing. So it does if a
  row's log odds overflow, in a gradient that's applied or at the end of a pass.
- A row of a second file is too large to score if its log odds or one of its scaled numbers overflow,
  even if it has no label. In a sweep, that's an overflow of each run that `score` would refuse the
  file for, and not a fault that's found before the runs.
