# Notes

## Open questions about the spec
- **What is a pass, when the workers run at different speeds?** Here it is as many gradients as
  there are workers, applied or rejected, whoever sent them. So runs with the same options do the
  same amount of work, and a fast worker sends more of it than a slow one. If each worker had to
  send one gradient a pass, the fast ones would either wait, which hides the staleness, or finish
  early and leave the slowest to train alone on its own shard.

## Rules that must always hold
1. The version rises by exactly one for each gradient applied, and at no other time.
2. A gradient that is staler than the bound never changes the weights. It is rejected and counted.
3. The step used is the base step divided by one plus the staleness.
4. No worker's gradient for a given version is ever applied twice.
5. Every gradient that a worker computes is in the report, once.
6. Every row of my table is in exactly one worker's shard.
7. A second file is scored with exactly the weights that the run reported, each on its own column.
