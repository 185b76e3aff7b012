// The warning about workers that had every gradient rejected. report.tests also checks its counts
// against a plain model.
import server/scenarios { CommandResult, read_file, run_command, start_command, write_file }
import ./main { seven_rows, with_tool }

// Worker 2 has 3 of the 5 rows, and its only gradient has a staleness of 1.
const uneven_run = "train five.csv --workers 2 --passes 1 --step 1 --slow 2=500ms"
const five_rows = "x,y\n1,1\n1,1\n1,1\n1,1\n1,1\n"
const shut_out_warning = "stale: warning: 1 of 2 workers had every gradient rejected, so 3 of 5 rows were never learned from\n"

test "a run warns of a worker that was shut out, and reports as usual" with scenarios {
  report = """
    pass  accepted  rejected  version      loss
       1         1         1        1  0.313262

    staleness  accepted  rejected
            0         1         0
            1         0         1
        total         1         1

    worker  accepted  rejected
         1         1         0
         2         0         1

    feature  weight
    x        0.5
    (bias)   0.5

    """
  with_tool(() => {
    write_file("five.csv", five_rows)
    expect run_command("{uneven_run} --bound 0")
      == CommandResult { stdout: report, stderr: shut_out_warning }
  })
}

test "there's no warning if every worker had a gradient accepted" with scenarios {
  report = """
    pass  accepted  rejected  version      loss
       1         2         0        2  0.201413

    staleness  accepted  rejected
            0         1         0
            1         1         0
        total         2         0

    worker  accepted  rejected
         1         1         0
         2         1         0

    feature  weight
    x        0.75
    (bias)   0.75

    """
  with_tool(() => {
    write_file("five.csv", five_rows)
    expect run_command("{uneven_run} --bound 1") == CommandResult { stdout: report }
  })
}

test "the shut-out warning comes even if the save fails, or nobody reads the report"
    with scenarios {
  (is_saved, is_read, exit_code) = each((false, true, 1), (true, false, 141), (false, false, 1))
  out = if is_saved { "model.json" } else { "gone/model.json" }
  complaint = if is_saved { "" } else { "stale: \"{out}\": no such file or folder\n" }
  with_tool(() => {
    write_file("five.csv", five_rows)
    process = start_command("{uneven_run} --bound 0 --out {out}")
    if not is_read { process.close_output() }
    expect process.wait_for_exit(1m) == exit_code
    expect process.stderr() == shut_out_warning + complaint
    expect (read_file(out) is not none) == is_saved
  })
}

test "a simulated run warns of a worker that was shut out" with scenarios {
  report = """
    pass  accepted  rejected  version      loss
       1         2         1        2  0.550547
       2         2         1        4  0.490756

    staleness  accepted  rejected
            0         1         0
            1         3         0
            2         0         2
        total         4         2

    worker  accepted  rejected
         1         2         0
         2         2         0
         3         0         2

    feature  weight
    a        0.13560492295677365
    b        -0.6588487112507851
    (bias)   0.010195449761309115

    """
  with_tool(() => {
    write_file("t.csv", seven_rows)
    expect run_command("train t.csv --workers 3 --bound 1 --passes 2 --simulate") == CommandResult {
      stdout: report,
      stderr: "stale: warning: 1 of 3 workers had every gradient rejected, so 3 of 7 rows were never learned from\n",
    }
  })
}
