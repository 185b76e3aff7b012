import server/scenarios {
  CommandResult, check_all_or_nothing, read_file, run_command, start_command, write_file,
}
import ./main { failure, one_step_run, seven_rows, with_tool }

// At zero weights the errors are -1/2, -1/2, 1/2 and -1/2, so the slopes are -1/4, -1/2 and -1/4.
test "a run reports its loss, its staleness and its weights" with scenarios {
  report = """
    pass  accepted  rejected  version      loss
       1         1         0        1  0.291047

    staleness  accepted  rejected
            0         1         0
        total         1         0

    worker  accepted  rejected
         1         1         0

    feature  weight
    x        0.5
    z        1
    (bias)   0.5

    """
  with_tool(() => {
    expect run_command("train table.csv --workers 1 --step 2 --passes 1")
      == CommandResult { stdout: report }
  })
}

test "workers that read the same version are ever staler" with scenarios {
  staleness = """
    staleness  accepted  rejected
            0         1         0
            1         1         0
            2         0         2
        total         2         2
    """
  with_tool(() => {
    result = run_command("train table.csv --workers 4 --bound 1 --passes 1")
    expect result.stdout.contains(staleness)
  })
}

test "the worker that --slow names is the one that falls behind" with scenarios {
  workers = """
    worker  accepted  rejected
         1         0         1
         2         9         0
    """
  with_tool(() => {
    result = run_command("train table.csv --workers 2 --passes 5 --delay 10ms --slow 1=5s")
    expect result.stdout.contains(workers)
    expect result.stdout.contains("\n        9         0         1\n")
  })
}

// Worker 1 sends at 1 s, 2 s and 3 s, and worker 2 at 2.5 s.
test "--slow adds to --delay" with scenarios {
  staleness = """
    staleness  accepted  rejected
            0         2         0
            1         1         0
            2         1         0
        total         4         0
    """
  with_tool(() => {
    result = run_command("train table.csv --workers 2 --passes 2 --delay 1s --slow 2=1500ms")
    expect result.stdout.contains(staleness)
  })
}

test "a run that can't be done says why" with scenarios {
  with_tool(() => {
    expect run_command("train gone.csv") == failure("\"gone.csv\": no such file or folder")
    expect run_command("train table.csv --label w") == failure("there's no column named w")
    expect run_command("train table.csv --label x")
      == failure("line 3: column x needs a label of 0 or 1")
    expect run_command("train table.csv --workers 5")
      == failure("each worker needs a row, so --workers can be at most 4")
  })
}

test "a simulated run takes no time, however long its delays" with scenarios {
  report = """
    pass  accepted  rejected  version      loss
       1         2         0        2  0.562806
       2         2         0        4  0.489876
       3         1         1        5  0.459556

    staleness  accepted  rejected
            0         3         0
            1         2         0
            2         0         1
        total         5         1

    worker  accepted  rejected
         1         4         0
         2         1         1

    feature  weight
    a        0.23539673902075448
    b        -0.7750460923601684
    (bias)   0.1280747372615019

    """
  with_tool(() => {
    write_file("t.csv", seven_rows)
    process = start_command(
      "train t.csv --workers 2 --bound 1 --passes 3 --simulate --delay 1h --slow 2=1h"
    )
    expect process.wait_for_exit(1s) == 0
    expect process.stdout() == report and process.stderr() == ""
  })
}

// No two gradients are due within a second of each other, so the real run has just one order.
test "a simulated run prints and saves what a real one does, if there are no ties" with scenarios {
  options = "--workers 3 --passes 5 --bound {each(0, 2, 8)} --delay 127s --slow 1=166s --slow 3=4s"
  with_tool(() => {
    write_file("t.csv", seven_rows)
    real = start_command("train t.csv {options} --out real.json")
    expect real.wait_for_exit(1h) == 0
    expect run_command("train t.csv {options} --out simulated.json --simulate")
      == CommandResult { stdout: real.stdout(), stderr: real.stderr() }
    expect read_file("simulated.json") is some(saved) and saved == read_file("real.json")
  })
}

fn expect_one_step_saved() {
  saved = read_file("model.json") else panic("no model was saved")
  weights: Map<Text, F64> = Map.of_pairs([("x", 0.5), ("z", 1.0)])
  expect Model.decode(saved) == Model { label: "y", weights, bias: 0.5 }
}

test "--out saves the weights that were reported" with scenarios {
  with_tool(() => {
    expect run_command("{one_step_run} --out model.json") == run_command(one_step_run)
    expect_one_step_saved()
  })
}

test "the weights are saved even if nobody reads the report" with scenarios {
  with_tool(() => {
    process = start_command("{one_step_run} --out model.json")
    process.close_output()
    expect process.wait_for_exit(1m) == 141
    expect_one_step_saved()
  })
}

test "the weights are reported even if they can't be saved" with scenarios {
  with_tool(() => {
    result = run_command("{one_step_run} --out gone/model.json")
    expect result.exit_code == 1 and result.stderr.contains("no such file or folder")
    expect result.stdout == run_command(one_step_run).stdout
  })
}

test "a spreadsheet's table is read, and its names reported, though the save fails" with scenarios {
  report = """
    pass  accepted  rejected  version      loss
       1         1         0        1  0.206734

    staleness  accepted  rejected
            0         1         0
        total         1         0

    worker  accepted  rejected
         1         1         0

    feature  weight
    a,b      0.75
    c        -0.5
    (bias)   0

    """
  with_tool(() => {
    write_file("t.csv", "\u{feff}y,\"a,b\", c \r\n1,\"2\",1\r\n0,-1, 3\r\n")
    expect run_command("train t.csv --label y --workers 1 --passes 1 --step 1 --out gone/m.json")
      == CommandResult { ..failure("\"gone/m.json\": no such file or folder"), stdout: report }
  })
}

test "a failed save is reported even if nobody reads the report" with scenarios {
  with_tool(() => {
    process = start_command("{one_step_run} --out gone/model.json")
    process.close_output()
    expect process.wait_for_exit(1m) == 1
    expect process.stderr() == "stale: \"gone/model.json\": no such file or folder\n"
  })
}

test "--out never overwrites the table" with scenarios {
  with_tool(() => {
    before = read_file("table.csv")
    expect run_command("{one_step_run} --out ./table.csv")
      == failure("--out would overwrite the table")
    expect read_file("table.csv") == before
  })
}

test "whatever fails, the saved model is the old one or the new one" with scenarios {
  with_tool(() => {
    expect run_command("train table.csv --workers 1 --out model.json").exit_code == 0
    check_all_or_nothing("{one_step_run} --out model.json")
  })
}
