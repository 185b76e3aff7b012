# Notes

## Open questions
- Should `score` refuse a model that has a scale for a feature with no weight? That key is a feature's
  name, which may be anything, so it isn't taken as unknown, and the scale is ignored.

## Rules that must always hold
1. The version rises by exactly one for each gradient applied, and at no other time.
2. A gradient that is staler than the bound never changes the weights. It is rejected and counted.
3. The step used is the base step divided by one plus the staleness.
4. No worker's gradient for a given version is ever applied twice.
5. Every gradient that a worker computes is in the report, once.
6. Every row of my table is in exactly one worker's shard.
7. A second file is scored with exactly the weights that the run reported, each on its own column,
   scaled by any mean and deviation that the run reported.
8. A run warns exactly when some worker had no gradient accepted, and the warning's counts are true.
9. Adding blank lines to a table of two or more columns never changes its rows.
10. Blanking a label never changes any row's score, and keeps that row out of the summary.
11. A simulated run keeps every rule of a real one: rules 1 to 4, and each gradient counted once.
12. The same simulated command always prints the same output, however busy the machine is.
13. Each line of a sweep is what `train --simulate` gives for that run, whatever else is in the sweep.
14. Multiplying a column by a positive number, or adding a number to it, doesn't change the losses of
    a scaled, simulated run, apart from rounding.
15. Scoring the training table with a scaled run's model gives the loss of its last pass, apart from
    rounding.
16. A scaled run warns of exactly the columns that are constant or barely vary.
17. A row's score follows from the report alone, apart from rounding: its log odds are the bias, plus
    each weight times its own column's number, scaled by any reported mean and deviation.
18. A sweep's test loss is what `score` gives with that run's weights.

## Other rules
- The weights and the bias start at zero, and every worker begins by reading version 0.
- A gradient is the mean over the worker's whole shard. A pass's loss is the mean log loss over the
  whole table, with the weights at the end of that pass.
- The rows are shuffled before they're dealt, in the same way on every run. Shards differ in size by
  at most one row.
- A rejected gradient isn't sent again. Its worker reads the current parameters, and goes on.
- Every worker sends at least one gradient, and the run waits for all that were begun, however slow.
- The warning about shut-out workers comes before the save and the report, so neither can lose it.
  Its wording is the same for a count of 1.
- A table is refused if a feature isn't a finite number, or a label is given and isn't 0 or 1. For
  training, every column needs a name. Spaces around a name or a number are ignored, unless they're
  outside its quotes.
- If a table of one column has a blank line among its rows, the first such line is reported ahead of
  any other fault in its rows.
- In `score`, a label cell that's empty or only spaces may be in quotes. One that's a tab is refused.
- If the weights or the loss overflow, the run fails, and reports and saves nothing. So it does if a
  row's log odds overflow, in a gradient that's applied or at the end of a pass.
- `--out` never overwrites the table, and leaves either the old model or the new one. If it can't be
  saved, the report is still printed, and the run says why and exits with 1, even if nobody reads
  the report.
- A probability of one half or more is predicted as 1. If any row can't be scored, no scores are printed.
- The simulated clock is exact to the microsecond, however long a run lasts.
- An item that's repeated in one of `sweep`'s lists gets its lines again. `sweep` refuses a `--slow`
  that names a worker twice, as `train` does.
- A sweep prints each line as its run ends.
- A run overflows on the test file whenever `score` would refuse it with that run's weights, even for
  a row that has no label.
- The warnings about columns come after the checks, so a command that's refused before any run gives
  none. A name that isn't one plain word is in quotes, as in other messages.
- A second file must still have a column that was constant in a scaled run, but its cells may hold
  anything, even text or nothing.
- A row of a second file is too large to score if one of its scaled numbers overflows. In a sweep,
  that's an overflow of each run, and not a fault that's found before the runs.
- A saved model is refused if it has scales, but not one for each weight.
