# Notes

## Open questions about the spec
- **What is a pass, when the workers run at different speeds?** Here it is as many gradients as
  there are workers, applied or rejected, whoever sent them. So runs with the same options do the
  same amount of work, and a fast worker sends more of it than a slow one. If each worker had to
  send one gradient a pass, the fast ones would either wait, which hides the staleness, or finish
  early and leave the slowest to train alone on its own shard.
- **Should `score` accept a header that has only numbers?** A model that was trained on columns
  named `0,1,y` can't score a file headed `0,1`, because a first row of only numbers is taken for a
  missing header. Any column with a word for its name, such as an id, gets round it.

## Rules that must always hold
1. The version rises by exactly one for each gradient applied, and at no other time.
2. A gradient that is staler than the bound never changes the weights. It is rejected and counted.
3. The step used is the base step divided by one plus the staleness.
4. No worker's gradient for a given version is ever applied twice.
5. Every gradient that a worker computes is in the report, once.
6. Every row of my table is in exactly one worker's shard.
7. A second file is scored with exactly the weights that the run reported, each on its own column.

## Other rules
- The weights and the bias start at zero, and every worker begins by reading version 0.
- A gradient is the mean over the worker's whole shard. A pass's loss is the mean log loss over the
  whole table, with the weights at the end of that pass.
- The rows are shuffled before they're dealt, in the same way on every run. Shards differ in size by
  at most one row.
- A rejected gradient isn't sent again. Its worker reads the current parameters, and goes on.
- Every worker sends at least one gradient, and the run waits for all that were begun, however slow.
- A table is refused if a cell isn't a finite number, a label isn't 0 or 1, a column's name is repeated,
  or the first row has only numbers. For training, every column needs a name. Spaces around a cell and
  blank lines are ignored.
- If the weights or the loss overflow, the run fails, and reports and saves nothing. So it does if a
  row's log odds overflow, in a gradient that's applied or at the end of a pass.
- `--out` never overwrites the table, and leaves either the old model or the new one. If it can't be
  saved, the report is still printed, and the run says why and exits with 1, even if nobody reads the report.
- A probability of one half or more is predicted as 1. If any row can't be scored, no scores are printed.
