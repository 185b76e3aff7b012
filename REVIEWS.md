# Reviews

## 2027-01-07, after `--scale`
No bug was found.

### What was tried, on the built program
- 1,500 random tables, against the same tables scaled by hand in exact fractions, through `train`,
  `score` and `sweep --test`. Their columns were constant, subnormal, near the largest float, far from
  0, or different only in the last digit, and came in any order. The reports all agreed, and scoring
  the table always gave its last loss. 26 test losses differed, each with a test row over 1e12
  deviations from the mean, which magnifies a weight's last digit.
- 600 simulated runs with many ties, against a separate model of the clock, the keeper and a sweep's line.
- The builds before and after `--scale`, without it: the same report, model, scores and sweep.
- Odd second files: CR and CR LF, a byte order mark, stray and unclosed quotes, ragged rows, text in a
  constant column, and names with commas or line breaks. Odd options, and steps that overflow.
- A model cut short at every byte, doubled, or with bad scales. `--out` through links, to a folder, from
  eight runs at once, and in a run that's interrupted. A full output, and `score` piped into `train`.
- A million rows, 100,000 columns, 100,000 real workers and a million passes, each in under 3 s, and a
  worker that holds its gradient for 75 s.

### For the owner to decide
None of these breaks the spec, but each could hurt a user. The worst is first.

1. **A column that's constant but for rounding can decide every score, with no warning.** Take the
   ticket's table of 7 rows whose `rate` is 0.1, and make it 0.10000000000000002 in the third, as a
   computed column might. With `--scale`, `rate` gets a weight of 0.47. A second file's row with age 40
   and income 95000 then scores 0.917540 at a rate of 0.1, and 0.000000 at 0.0999999. Without that last
   digit, both score 0.940275. The ticket's rule asks for this, and NOTES.md names it. Should a run warn?
2. **A column that varies can count as constant, with no warning.** Numbers are read to about 16
   digits, and as 0 below about 5e-324. With labels 0, 0, 1, 1, `sweep --scale` ends at a loss of
   0.190478 on the column 1, 2, 3, 4. It ends at 0.693362 on 1700000000000000001 to 1700000000000000004,
   and on 1e-400 to 4e-400. NOTES.md says "equal once they're read", but README.md says "however large
   or small". Should a run name the columns that it took as constant?
3. **A build from before `--scale` scores a scaled model wrongly, and exits with 0.** On the ticket's
   table it gives a loss of 29557.563278, where this build gives 0.358254. README.md warns of it. This
   build does the same if the model's `scales` key is misspelled. Should a scaled model be saved in a
   form that older builds refuse?
4. **A table whose features are named by numbers trains, but its unlabeled second file is refused.**
   Train on the header `0,1,y`, and `score` refuses a file with the header `0,1`, as a missing header,
   though those are just the model's names. README.md gives the rule. Adding an empty `y` column gets
   round it.

## 2027-01-07, a second look
One bug was found: a sweep that's too slow. No wrong answer, panic or lost model was found.

### The bug
**A sweep with a large `--test` file takes minutes, where seconds would do.** The input is a table of
5,000 rows and a test file of a million (152 MB). Each has 20 features, drawn from a normal
distribution and written to four decimals, and a label. This makes 315 runs:

    stale sweep table.csv --step 0.05,0.1,0.2,0.5,1 --workers 1,2,4,8,16,32,64 --bound 0,1,2,4,8,16,32,64 --test test.csv

- It should take about 15 s or less. The sweep takes 1.7 s without `--test`, which adds 315 losses over
  the million rows. `train test.csv --simulate --workers 1 --passes 315` works out 315 such losses, and
  315 gradients as well, in 14 s on four cores, or 22 s on one.
- It took 163 s, and 162 s with `--delay 10ms`. With the test file's first 200,000 rows, it took 35 s.
  It only hurts when the test file is much larger than the table: 1,250 rows add about 0.1 s.

### What was tried, on the built program
- 30,000 generated second files, some of them damaged, against a separate CSV reader. They had blank
  lines and headers inside quotes, mixed line endings, unnamed columns and blank labels. The scores, the
  counts of right predictions and the refusals all agreed.
- 300 tables with names such as `(bias)`, `scales`, a NUL and two spellings of `é`, saved and then scored
  with their columns shuffled. A table joined to itself, UTF-16, Windows-1252 and semicolons are refused.
- Real runs against simulated ones, with 4 to 2,000 workers. Real runs with up to 100,000 waiting
  workers, on one core, with 64 file descriptors, and suspended for 40 s. SIGINT, SIGTERM and SIGHUP.
- Inputs through pipes. `--out` naming the table by a hard link, by standard input and by odd paths. A
  save past the limit on file size, and a closed or full standard error.
- 32 ways to write a time, bad `--slow` values, and 20,000 `--slow` options at once.

### For the owner to decide
None of these is counted as a bug, but each could hurt a user. The worst is first.

1. **With a step that's too large to settle, a column's units do change a scaled run's loss.**
   `sweep samples/train.csv --scale --step 60 --passes 1000` ends its `sync` line at 2.695066. With `study`
   multiplied by 10, it ends at 0.748028. Such a run magnifies rounding, and a separate model in Python
   differs too, so it's within rule 14's "apart from rounding". Steps of 0.5 to 30 agreed to every
   digit, as did all steps up to 100 at 20 passes. Should README.md warn of it?
2. **With many workers on the real clock, `--slow` has much less effect than was asked.** On 5,000 rows
   of 10 features, take `--workers 2000 --delay 1ms --slow 1=1ms --passes 200 --bound 10000`. Worker 1
   should send about half as many gradients as the others' 201, and sends 101 with `--simulate`. In four
   real runs it sent 165 to 173, with no warning. With 256 workers it sent 105. The timing is real, but
   README.md suggests that a `--delay` of 1 ms is enough. Should it say that more workers need more?
3. **`--slow` without `--delay` makes a sweep's runs look instant.**
   `sweep samples/train.csv --slow 1=40ms --target 0.38` reaches the target at 0.720000 s for `sync`, and
   at 0.000000 s for a bound of 8. That follows README.md's clock, but its advice to add `--delay` is
   only for a small table, and on the simulated clock the size makes no difference. Should a run warn?
4. **Memory grows with passes times features.** A table of 60 rows and 20,000 features takes 182 MB for
   1,000 simulated passes, and 3.2 GB for 20,000. README.md doesn't mention it, and a run that's killed
   reports and saves nothing.
5. **A report can be lost with an exit code of 0.** `train samples/train.csv --out m.json > m.json` leaves
   only the model. Should `--out` refuse the file that the report goes to, as it does the table?
