// These tests run the real main on a simulated machine.
import server/scenarios {
  CommandResult, check_all_or_nothing, read_file, run_command, start_command, write_file,
}
import ./helpers { Few }
import ./printed { csv_cells, float, integer, loss_in_summary, parse_report, words }

pub fn with_tool(scene: fn()) {
  table = "x,z,y\n1,0,1\n2,1,1\n-1,0,0\n-2,3,1\n"
  scenarios.run(main, autostart: false, files: [("table.csv", table)], scene)
}

pub fn failure(message: Str) -> CommandResult {
  CommandResult { exit_code: 1, stderr: "stale: {message}\n" }
}

pub const sweep_header = "step,workers,bound,accepted,rejected,staleness,unused_rows,seconds,loss,target_pass,target_seconds,test_loss\n"

pub const seven_rows = "a,b,y\n1,0.5,1\n-1,2,0\n2,-1,1\n0.5,1,0\n-2,-0.5,0\n-0.5,-1,1\n1.5,1,0\n"

pub const one_step_run = "train table.csv --workers 1 --step 2 --passes 1"
pub const half_x_model = `{"label":"y","weights":{"x":0.5},"bias":0}`

// As many workers as `seven_rows` can have.
pub type Workers = Int where 1 <= it <= 7

// At zero weights the errors are -1/2, -1/2, 1/2 and -1/2, so the slopes are -1/4, -1/2 and -1/4.
test "a run reports its loss, its staleness and its weights" with scenarios {
  report = """
    pass  accepted  rejected  version      loss
       1         1         0        1  0.291047

    staleness  accepted  rejected
            0         1         0
        total         1         0

    worker  accepted  rejected
         1         1         0

    feature  weight
    x        0.5
    z        1
    (bias)   0.5

    """
  with_tool(() => {
    expect run_command("train table.csv --workers 1 --step 2 --passes 1")
      == CommandResult { stdout: report }
  })
}

test "workers that read the same version are ever staler" with scenarios {
  staleness = """
    staleness  accepted  rejected
            0         1         0
            1         1         0
            2         0         2
        total         2         2
    """
  with_tool(() => {
    result = run_command("train table.csv --workers 4 --bound 1 --passes 1")
    expect result.stdout.contains(staleness)
  })
}

test "the worker that --slow names is the one that falls behind" with scenarios {
  workers = """
    worker  accepted  rejected
         1         0         1
         2         9         0
    """
  with_tool(() => {
    result = run_command("train table.csv --workers 2 --passes 5 --delay 10ms --slow 1=5s")
    expect result.stdout.contains(workers)
    expect result.stdout.contains("\n        9         0         1\n")
  })
}

test "the defaults are those in the README" {
  expect Train { label: none, scale: false, slow: [], simulate: false, out: none }.plan()
    == Plan { workers: 4, step: 0.5, bound: 8, passes: 20, delay: 0s }
}

// Worker 1 sends at 1 s, 2 s and 3 s, and worker 2 at 2.5 s.
test "--slow adds to --delay" with scenarios {
  staleness = """
    staleness  accepted  rejected
            0         2         0
            1         1         0
            2         1         0
        total         4         0
    """
  with_tool(() => {
    result = run_command("train table.csv --workers 2 --passes 2 --delay 1s --slow 2=1500ms")
    expect result.stdout.contains(staleness)
  })
}

test "a run that can't be done says why" with scenarios {
  with_tool(() => {
    expect run_command("train gone.csv") == failure("\"gone.csv\": no such file or folder")
    expect run_command("train table.csv --label w") == failure("there's no column named w")
    expect run_command("train table.csv --label x")
      == failure("line 3: column x needs a label of 0 or 1")
    expect run_command("train table.csv --workers 5")
      == failure("each worker needs a row, so --workers can be at most 4")
  })
}

fn expect_one_step_saved() {
  saved = read_file("model.json") else panic("no model was saved")
  weights: Map<Text, F64> = Map.of_pairs([("x", 0.5), ("z", 1.0)])
  expect Model.decode(saved) == Model { label: "y", weights, bias: 0.5 }
}

test "--out saves the weights that were reported" with scenarios {
  with_tool(() => {
    expect run_command("{one_step_run} --out model.json") == run_command(one_step_run)
    expect_one_step_saved()
  })
}

test "the weights are saved even if nobody reads the report" with scenarios {
  with_tool(() => {
    process = start_command("{one_step_run} --out model.json")
    process.close_output()
    expect process.wait_for_exit(1m) == 141
    expect_one_step_saved()
  })
}

test "the weights are reported even if they can't be saved" with scenarios {
  with_tool(() => {
    result = run_command("{one_step_run} --out gone/model.json")
    expect result.exit_code == 1 and result.stderr.contains("no such file or folder")
    expect result.stdout == run_command(one_step_run).stdout
  })
}

test "a failed save is reported even if nobody reads the report" with scenarios {
  with_tool(() => {
    process = start_command("{one_step_run} --out gone/model.json")
    process.close_output()
    expect process.wait_for_exit(1m) == 1
    expect process.stderr() == "stale: \"gone/model.json\": no such file or folder\n"
  })
}

test "--out never overwrites the table" with scenarios {
  with_tool(() => {
    before = read_file("table.csv")
    expect run_command("{one_step_run} --out ./table.csv")
      == failure("--out would overwrite the table")
    expect read_file("table.csv") == before
  })
}

test "whatever fails, the saved model is the old one or the new one" with scenarios {
  with_tool(() => {
    expect run_command("train table.csv --workers 1 --out model.json").exit_code == 0
    check_all_or_nothing("{one_step_run} --out model.json")
  })
}

test "a simulated run takes no time, however long its delays" with scenarios {
  report = """
    pass  accepted  rejected  version      loss
       1         2         0        2  0.562806
       2         2         0        4  0.489876
       3         1         1        5  0.459556

    staleness  accepted  rejected
            0         3         0
            1         2         0
            2         0         1
        total         5         1

    worker  accepted  rejected
         1         4         0
         2         1         1

    feature  weight
    a        0.23539673902075448
    b        -0.7750460923601684
    (bias)   0.1280747372615019

    """
  with_tool(() => {
    write_file("t.csv", seven_rows)
    process = start_command(
      "train t.csv --workers 2 --bound 1 --passes 3 --simulate --delay 1h --slow 2=1h"
    )
    expect process.wait_for_exit(1s) == 0
    expect process.stdout() == report and process.stderr() == ""
  })
}

// No two gradients are due within a second of each other, so the real run has just one order.
test "a simulated run prints and saves what a real one does, if there are no ties" with scenarios {
  options = "--workers 3 --passes 5 --bound {each(0, 2, 8)} --delay 127s --slow 1=166s --slow 3=4s"
  with_tool(() => {
    write_file("t.csv", seven_rows)
    real = start_command("train t.csv {options} --out real.json")
    expect real.wait_for_exit(1h) == 0
    expect run_command("train t.csv {options} --out simulated.json --simulate")
      == CommandResult { stdout: real.stdout(), stderr: real.stderr() }
    expect read_file("simulated.json") is some(saved) and saved == read_file("real.json")
  })
}

test "a sweep with no options has a baseline and a run, with train's defaults" with scenarios {
  lines = """
    0.5,4,sync,20,0,0.000000,0,0.000000,0.306077,,,
    0.5,4,8,80,0,2.925000,0,0.000000,0.299332,,,

    """
  with_tool(() => {
    write_file("t.csv", seven_rows)
    expect run_command("sweep t.csv") == CommandResult { stdout: sweep_header + lines }
  })
}

test "a sweep refuses a table that train would, before any run" with scenarios {
  with_tool(() => {
    write_file("t.csv", seven_rows)
    expect run_command("sweep t.csv --workers 2,8")
      == failure("each worker needs a row, so --workers can be at most 7")
    expect run_command("sweep gone.csv") == failure("\"gone.csv\": no such file or folder")
    expect run_command("sweep table.csv --label x")
      == failure("line 3: column x needs a label of 0 or 1")
  })
}

test "a sweep has a line for each run, and says when it met the target" with scenarios {
  lines = """
    2,3,sync,4,0,0.000000,0,0.140000,0.310970,1,0.035000,
    2,3,4,11,1,1.181818,0,0.070000,0.333661,1,0.020000,
    2,3,0,5,7,0.000000,5,0.070000,0.900486,,,
    2,1,sync,4,0,0.000000,0,0.040000,0.310970,1,0.010000,
    2,1,4,4,0,0.000000,0,0.040000,0.310970,1,0.010000,
    2,1,0,4,0,0.000000,0,0.040000,0.310970,1,0.010000,
    0.5,3,sync,4,0,0.000000,0,0.140000,0.467997,,,
    0.5,3,4,11,1,1.181818,0,0.070000,0.407384,3,0.040000,
    0.5,3,0,5,7,0.000000,5,0.070000,0.645392,,,
    0.5,1,sync,4,0,0.000000,0,0.040000,0.467997,,,
    0.5,1,4,4,0,0.000000,0,0.040000,0.467997,,,
    0.5,1,0,4,0,0.000000,0,0.040000,0.467997,,,

    """
  grid = "--step 2.0,0.5 --workers 3,1 --bound 4,0"
  with_tool(() => {
    write_file("t.csv", seven_rows)
    expect run_command("sweep t.csv {grid} --passes 4 --delay 10ms --slow 3=25ms --target 0.45")
      == CommandResult { stdout: sweep_header + lines }
  })
}

test "a sweep scores each run on the labeled rows of the test file" with scenarios {
  lines = """
    0.5,2,sync,3,0,0.000000,0,21600.000000,0.500258,,,0.629418
    0.5,2,0,4,2,0.000000,4,14400.000000,0.468247,,,0.523034
    0.5,2,1,5,1,0.400000,0,14400.000000,0.459556,,,0.541123

    """
  with_tool(() => {
    write_file("t.csv", seven_rows)
    write_file("held.csv", "y,id,b,a\n1,p,-1,1\n\n,q,3,3\n0,r,0.5,2\n")
    expect run_command(
      "sweep t.csv --workers 2 --bound 0,1 --passes 3 --delay 1h --slow 2=1h --test held.csv"
    ) == CommandResult { stdout: sweep_header + lines }
  })
}

test "a test file with no labels leaves the test loss empty" with scenarios {
  with_tool(() => {
    write_file("held.csv", each("x,z\n1,2\n", "x,z,y\n1,2,\n", "x,z,y\n"))
    expect run_command("sweep table.csv --test held.csv") == run_command("sweep table.csv")
  })
}

test "a sweep refuses a test file that score always would, before any run" with scenarios {
  (text, reason) = each(
    ("", "the table has no rows"),
    ("x,y\n1,1\n", "there's no column named z"),
    ("x,z,y\n1,1,2\n", "line 2: column y needs a label of 0 or 1"),
    ("x,z\n1.7e308,1.7e308\n1,ten\n", "line 3: column z needs a finite number"),
  )
  with_tool(() => {
    write_file("held.csv", text)
    expect run_command("sweep table.csv --test held.csv") == failure("in the test file: {reason}")
    expect run_command("sweep table.csv --test gone.csv")
      == failure("\"gone.csv\": no such file or folder")
  })
}

// Copies a run's cells from `accepted` to `unused_rows`, and then its two losses, out of what
// `train --simulate` and `score` print.
fn cells_from_train_and_score(options: Str) -> List<Text> {
  trained = run_command("train t.csv --simulate --out model.json {options}")
  report = parse_report(trained.stdout)
  staleness = report.stalenesses.sum(row => integer(row[0]) * integer(row[1]))
  [
    report.total[1],
    report.total[2],
    (F64(staleness) / float(report.total[1])).to_fixed(6),
    if trained.stderr.cut_text(" so ").1 is some(rest) { words(rest)[0] } else { "0" },
    report.losses()[report.passes.size - 1],
    loss_in_summary(run_command("score model.json held.csv").stderr),
  ]
}

test "each line of a sweep is what train and score give for that run alone" (
  counts: [Workers; 2],
  bounds: [Few; 2],
  delay: Few,
  extra: Few,
  slow_worker: Workers,
  is_scaled: Bool,
) with scenarios {
  slow = min(slow_worker, max(counts[0], counts[1]))
  shared_options = "--passes 3 --delay {delay}ms" + if is_scaled { " --scale" } else { "" }
  with_tool(() => {
    write_file("t.csv", seven_rows)
    write_file("held.csv", "y,b,a\n1,-1,1\n,3,3\n0,0.5,2\n")
    grid = "--step 2,0.25 --workers {counts[0]},{counts[1]} --bound {bounds[0]},{bounds[1]}"
    swept =
      run_command("sweep t.csv {grid} {shared_options} --slow {slow}={extra}ms --test held.csv")
    lines = swept.stdout.lines()[1..]
    expect swept.exit_code == 0 and swept.stderr == "" and lines.size == 12
    for line in lines {
      cells = csv_cells(line)
      own = if cells[2] == "sync" {
        "--workers 1"
      } else {
        "--workers {cells[1]} --bound {cells[2]}"
      }

      slowed = if cells[2] != "sync" and slow <= integer(cells[1]) {
        " --slow {slow}={extra}ms"
      } else {
        ""
      }

      expect cells[3..7] + [cells[8], cells[11]]
        == cells_from_train_and_score("--step {cells[0]} {own} {shared_options}{slowed}")
    }
  })
}
