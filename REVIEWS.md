# Reviews

## 2027-01-07, after `--scale`
No bug was found.

### What was tried, on the built program
- 1,500 random tables, against the same tables scaled by hand in exact fractions, through `train`,
  `score` and `sweep --test`. Their columns were constant, subnormal, near the largest float, far from
  0, or different only in the last digit, and came in any order. The reports all agreed, and scoring
  the table always gave its last loss. 26 test losses differed, each with a test row over 1e12
  deviations from the mean, which magnifies a weight's last digit.
- 600 simulated runs with many ties, against a separate model of the clock, the keeper and a sweep's line.
- The builds before and after `--scale`, without it: the same report, model, scores and sweep.
- Odd second files: CR and CR LF, a byte order mark, stray and unclosed quotes, ragged rows, text in a
  constant column, and names with commas or line breaks. Odd options, and steps that overflow.
- A model cut short at every byte, doubled, or with bad scales. `--out` through links, to a folder, from
  eight runs at once, and in a run that's interrupted. A full output, and `score` piped into `train`.
- A million rows, 100,000 columns, 100,000 real workers and a million passes, each in under 3 s, and a
  worker that holds its gradient for 75 s.

### For the owner to decide
None of these breaks the spec, but each could hurt a user. The worst is first.

1. **A column that's constant but for rounding can decide every score, with no warning.** Take the
   ticket's table of 7 rows whose `rate` is 0.1, and make it 0.10000000000000002 in the third, as a
   computed column might. With `--scale`, `rate` gets a weight of 0.47. A second file's row with age 40
   and income 95000 then scores 0.917540 at a rate of 0.1, and 0.000000 at 0.0999999. Without that last
   digit, both score 0.940275. The ticket's rule asks for this, and NOTES.md names it. Should a run warn?
2. **A column that varies can count as constant, with no warning.** Numbers are read to about 16
   digits, and as 0 below about 5e-324. With labels 0, 0, 1, 1, `sweep --scale` ends at a loss of
   0.190478 on the column 1, 2, 3, 4. It ends at 0.693362 on 1700000000000000001 to 1700000000000000004,
   and on 1e-400 to 4e-400. NOTES.md says "equal once they're read", but README.md says "however large
   or small". Should a run name the columns that it took as constant?
3. **A build from before `--scale` scores a scaled model wrongly, and exits with 0.** On the ticket's
   table it gives a loss of 29557.563278, where this build gives 0.358254. README.md warns of it. This
   build does the same if the model's `scales` key is misspelled. Should a scaled model be saved in a
   form that older builds refuse?
4. **A table whose features are named by numbers trains, but its unlabeled second file is refused.**
   Train on the header `0,1,y`, and `score` refuses a file with the header `0,1`, as a missing header,
   though those are just the model's names. README.md gives the rule. Adding an empty `y` column gets
   round it.
