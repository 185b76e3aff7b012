# Notes

## Open questions about the spec
- **What is a pass, when the workers run at different speeds?** Here it is as many gradients as
  there are workers, applied or rejected, whoever sent them. So runs with the same options do the
  same amount of work, and a fast worker sends more of it than a slow one. If each worker had to
  send one gradient a pass, the fast ones would either wait, which hides the staleness, or finish
  early and leave the slowest to train alone on its own shard.
- **Should `score` accept a header that has only numbers?** A model that was trained on columns
  named `0,1,y` can't score a file headed `0,1`, because a first row of only numbers is taken for a
  missing header. Any column with a word for its name, such as an id, gets round it. If it were
  accepted, a file with no header whose first row is `1,0` would quietly lose that row, and have its
  columns swapped.
- **Should a run warn when a worker's gradients are all rejected?** Equal workers settle into a fixed
  order, so the same ones are shut out on every pass, and their rows are never learned from. With
  `--workers 16` and the default bound that's 7 of the 16, and the sample's loss ends at 0.377 and
  not 0.320. It follows from the spec's rule, and only the table by worker shows it.
- **In a table of one column, is an empty line a missing value?** It's skipped, as in any table, so
  `score` numbers the later rows one lower, and its output no longer lines up with the file's lines.
  The alternative is to refuse it, as a missing value is refused when there are more columns.
- **Should tables be read more leniently?** These are refused: a space outside a cell's quotes, as in
  `"a", "b"`, a line of only spaces, and in `score`, a label column that's left empty or a repeated
  name among the columns that it doesn't use.

## Rules that must always hold
1. The version rises by exactly one for each gradient applied, and at no other time.
2. A gradient that is staler than the bound never changes the weights. It is rejected and counted.
3. The step used is the base step divided by one plus the staleness.
4. No worker's gradient for a given version is ever applied twice.
5. Every gradient that a worker computes is in the report, once.
6. Every row of my table is in exactly one worker's shard.
7. A second file is scored with exactly the weights that the run reported, each on its own column.

## Other rules
- The weights and the bias start at zero, and every worker begins by reading version 0.
- A gradient is the mean over the worker's whole shard. A pass's loss is the mean log loss over the
  whole table, with the weights at the end of that pass.
- The rows are shuffled before they're dealt, in the same way on every run. Shards differ in size by
  at most one row.
- A rejected gradient isn't sent again. Its worker reads the current parameters, and goes on.
- Every worker sends at least one gradient, and the run waits for all that were begun, however slow.
- A table is refused if a cell isn't a finite number, a label isn't 0 or 1, a column's name is repeated,
  or the first row has only numbers. For training, every column needs a name. Empty lines are ignored,
  and so are spaces around a name or a number, unless they're outside its quotes.
- If the weights or the loss overflow, the run fails, and reports and saves nothing. So it does if a
  row's log odds overflow, in a gradient that's applied or at the end of a pass.
- `--out` never overwrites the table, and leaves either the old model or the new one. If it can't be
  saved, the report is still printed, and the run says why and exits with 1, even if nobody reads
  the report.
- A probability of one half or more is predicted as 1. If any row can't be scored, no scores are printed.
