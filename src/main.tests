// These tests run the real main on a simulated machine.
import unicode
import server/scenarios {
  CommandResult, check_all_or_nothing, read_file, run_command, start_command, write_file,
}
import ./column_warnings { constant_warning }
import ./helpers { Few }
import ./printed { Report, csv_cells, float, integer, loss_in_summary, parse_report, words }

pub fn with_tool(scene: fn()) {
  table = "x,z,y\n1,0,1\n2,1,1\n-1,0,0\n-2,3,1\n"
  scenarios.run(main, autostart: false, files: [("table.csv", table)], scene)
}

pub fn failure(message: Str) -> CommandResult {
  CommandResult { exit_code: 1, stderr: "stale: {message}\n" }
}

pub const sweep_header = "step,workers,bound,accepted,rejected,staleness,unused_rows,seconds,loss,target_pass,target_seconds,test_loss\n"

pub const seven_rows = "a,b,y\n1,0.5,1\n-1,2,0\n2,-1,1\n0.5,1,0\n-2,-0.5,0\n-0.5,-1,1\n1.5,1,0\n"

// At zero weights the errors are -1/2, -1/2, 1/2 and -1/2, so the slopes are -1/4, -1/2 and -1/4.
test "a run reports its loss, its staleness and its weights" with scenarios {
  report = """
    pass  accepted  rejected  version      loss
       1         1         0        1  0.291047

    staleness  accepted  rejected
            0         1         0
        total         1         0

    worker  accepted  rejected
         1         1         0

    feature  weight
    x        0.5
    z        1
    (bias)   0.5

    """
  with_tool(() => {
    expect run_command("train table.csv --workers 1 --step 2 --passes 1")
      == CommandResult { stdout: report }
  })
}

test "workers that read the same version are ever staler" with scenarios {
  staleness = """
    staleness  accepted  rejected
            0         1         0
            1         1         0
            2         0         2
        total         2         2
    """
  with_tool(() => {
    result = run_command("train table.csv --workers 4 --bound 1 --passes 1")
    expect result.stdout.contains(staleness)
  })
}

test "the worker that --slow names is the one that falls behind" with scenarios {
  workers = """
    worker  accepted  rejected
         1         0         1
         2         9         0
    """
  with_tool(() => {
    result = run_command("train table.csv --workers 2 --passes 5 --delay 10ms --slow 1=5s")
    expect result.stdout.contains(workers)
    expect result.stdout.contains("\n        9         0         1\n")
  })
}

test "the defaults are those in the README" {
  expect Train { label: none, scale: false, slow: [], simulate: false, out: none }.plan()
    == Plan { workers: 4, step: 0.5, bound: 8, passes: 20, delay: 0s }
}

// Worker 1 sends at 1 s, 2 s and 3 s, and worker 2 at 2.5 s.
test "--slow adds to --delay" with scenarios {
  staleness = """
    staleness  accepted  rejected
            0         2         0
            1         1         0
            2         1         0
        total         4         0
    """
  with_tool(() => {
    result = run_command("train table.csv --workers 2 --passes 2 --delay 1s --slow 2=1500ms")
    expect result.stdout.contains(staleness)
  })
}

test "a run that can't be done says why" with scenarios {
  with_tool(() => {
    expect run_command("train gone.csv") == failure("\"gone.csv\": no such file or folder")
    expect run_command("train table.csv --label w") == failure("there's no column named w")
    expect run_command("train table.csv --label x")
      == failure("line 3: column x needs a label of 0 or 1")
    expect run_command("train table.csv --workers 5")
      == failure("each worker needs a row, so --workers can be at most 4")
  })
}

const one_step = "train table.csv --workers 1 --step 2 --passes 1"

fn expect_one_step_saved() {
  saved = read_file("model.json") else panic("no model was saved")
  weights: Map<Text, F64> = Map.of_pairs([("x", 0.5), ("z", 1.0)])
  expect Model.decode(saved) == Model { label: "y", weights, bias: 0.5 }
}

test "--out saves the weights that were reported" with scenarios {
  with_tool(() => {
    expect run_command("{one_step} --out model.json") == run_command(one_step)
    expect_one_step_saved()
  })
}

test "the weights are saved even if nobody reads the report" with scenarios {
  with_tool(() => {
    process = start_command("{one_step} --out model.json")
    process.close_output()
    expect process.wait_for_exit(1m) == 141
    expect_one_step_saved()
  })
}

test "the weights are reported even if they can't be saved" with scenarios {
  with_tool(() => {
    result = run_command("{one_step} --out gone/model.json")
    expect result.exit_code == 1 and result.stderr.contains("no such file or folder")
    expect result.stdout == run_command(one_step).stdout
  })
}

test "a failed save is reported even if nobody reads the report" with scenarios {
  with_tool(() => {
    process = start_command("{one_step} --out gone/model.json")
    process.close_output()
    expect process.wait_for_exit(1m) == 1
    expect process.stderr() == "stale: \"gone/model.json\": no such file or folder\n"
  })
}

test "--out never overwrites the table" with scenarios {
  with_tool(() => {
    before = read_file("table.csv")
    expect run_command("{one_step} --out ./table.csv") == failure("--out would overwrite the table")
    expect read_file("table.csv") == before
  })
}

test "whatever fails, the saved model is the old one or the new one" with scenarios {
  with_tool(() => {
    expect run_command("train table.csv --workers 1 --out model.json").exit_code == 0
    check_all_or_nothing("{one_step} --out model.json")
  })
}

test "saved weights score a second file, by the names of its columns" with scenarios {
  with_tool(() => {
    expect run_command("{one_step} --out model.json").exit_code == 0
    write_file("new.csv", "z,id,x\n1,ann,1\n0,bo,-3\n")
    expect run_command("score model.json new.csv")
      == CommandResult { stdout: "row,probability,prediction\n1,0.880797,1\n2,0.268941,0\n" }

    // This is the loss that the run reported.
    expect run_command("score model.json table.csv").stderr
      == "3 of 4 predictions are right, and the loss is 0.291047\n"
  })
}

test "a file that can't be scored prints no scores, and says why" with scenarios {
  with_tool(() => {
    write_file("model.json", `{"label":"y","weights":{"x":1e300},"bias":0}`)
    write_file("other.csv", "z\n1\n")
    write_file("damaged.csv", "x\n1\nten\n")
    expect run_command("score model.json other.csv") == failure("there's no column named x")
    expect run_command("score model.json damaged.csv")
      == failure("line 3: column x needs a finite number")

    swapped = run_command("score table.csv model.json")
    expect swapped.exit_code == 1 and swapped.stderr.contains("isn't a saved model")
  })
}

const half_x = `{"label":"y","weights":{"x":0.5},"bias":0}`

test "a blank line in a table of one column is refused, as a missing value" with scenarios {
  refusal = failure("line 3: a blank line in a table of one column is a missing value")
  with_tool(() => {
    write_file("model.json", half_x)
    write_file("features.csv", "x\n2\n\n-2\n")
    write_file("labels.csv", "y\n1\n\n0\n")
    expect run_command("score model.json features.csv") == refusal
    expect run_command("train labels.csv --workers 1") == refusal
  })
}

test "a line of spaces in a wider table is ignored" with scenarios {
  report = """
    pass  accepted  rejected  version      loss
       1         1         0        1  0.474077

    staleness  accepted  rejected
            0         1         0
        total         1         0

    worker  accepted  rejected
         1         1         0

    feature  weight
    x        0.5
    (bias)   0

    """
  with_tool(() => {
    write_file("spaced.csv", "x,y\n1,1\n  \n-1,0\n")
    expect run_command("train spaced.csv --workers 1 --passes 1 --step 1 --out model.json")
      == CommandResult { stdout: report }
    expect run_command("score model.json spaced.csv").stdout
      == "row,probability,prediction\n1,0.622459,1\n2,0.377541,0\n"
  })
}

test "blank lines around a table of one column are ignored" with scenarios {
  with_tool(() => {
    write_file("model.json", half_x)
    write_file("spaced.csv", " \nx\n2\n-2\n\n \t\n")
    expect run_command("score model.json spaced.csv")
      == CommandResult { stdout: "row,probability,prediction\n1,0.731059,1\n2,0.268941,0\n" }
  })
}

test "rows whose labels aren't known are scored, and left out of the summary" with scenarios {
  with_tool(() => {
    write_file("model.json", half_x)
    write_file("some.csv", "x,y\n6,\n2,1\n\t\n0, \n-4,1\n")
    expect run_command("score model.json some.csv") == CommandResult {
      stdout: "row,probability,prediction\n1,0.952574,1\n2,0.731059,1\n3,0.500000,1\n4,0.119203,0\n",
      stderr: "1 of 2 predictions are right, and the loss is 1.220095\n",
    }

    write_file("none.csv", "y,x\n,2\n,-2\n")
    expect run_command("score model.json none.csv")
      == CommandResult { stdout: "row,probability,prediction\n1,0.731059,1\n2,0.268941,0\n" }
  })
}

test "only score takes an empty label, and neither command takes any other" with scenarios {
  with_tool(() => {
    write_file("model.json", half_x)
    write_file("unsure.csv", "x,y\n2,\n  \n-2,?\n")
    expect run_command("score model.json unsure.csv")
      == failure("line 4: column y needs a label of 0 or 1")
    expect run_command("train unsure.csv") == failure("line 2: column y needs a label of 0 or 1")
  })
}

test "a simulated run takes no time, however long its delays" with scenarios {
  report = """
    pass  accepted  rejected  version      loss
       1         2         0        2  0.562806
       2         2         0        4  0.489876
       3         1         1        5  0.459556

    staleness  accepted  rejected
            0         3         0
            1         2         0
            2         0         1
        total         5         1

    worker  accepted  rejected
         1         4         0
         2         1         1

    feature  weight
    a        0.23539673902075448
    b        -0.7750460923601684
    (bias)   0.1280747372615019

    """
  with_tool(() => {
    write_file("t.csv", seven_rows)
    process = start_command(
      "train t.csv --workers 2 --bound 1 --passes 3 --simulate --delay 1h --slow 2=1h"
    )
    expect process.wait_for_exit(1s) == 0
    expect process.stdout() == report and process.stderr() == ""
  })
}

// No two gradients are due within a second of each other, so the real run has just one order.
test "a simulated run prints and saves what a real one does, if there are no ties" with scenarios {
  options = "--workers 3 --passes 5 --bound {each(0, 2, 8)} --delay 127s --slow 1=166s --slow 3=4s"
  with_tool(() => {
    write_file("t.csv", seven_rows)
    real = start_command("train t.csv {options} --out real.json")
    expect real.wait_for_exit(1h) == 0
    expect run_command("train t.csv {options} --out simulated.json --simulate")
      == CommandResult { stdout: real.stdout(), stderr: real.stderr() }
    expect read_file("simulated.json") is some(saved) and saved == read_file("real.json")
  })
}

test "a sweep with no options has a baseline and a run, with train's defaults" with scenarios {
  lines = """
    0.5,4,sync,20,0,0.000000,0,0.000000,0.306077,,,
    0.5,4,8,80,0,2.925000,0,0.000000,0.299332,,,

    """
  with_tool(() => {
    write_file("t.csv", seven_rows)
    expect run_command("sweep t.csv") == CommandResult { stdout: sweep_header + lines }
  })
}

test "a sweep refuses a table that train would, before any run" with scenarios {
  with_tool(() => {
    write_file("t.csv", seven_rows)
    expect run_command("sweep t.csv --workers 2,8")
      == failure("each worker needs a row, so --workers can be at most 7")
    expect run_command("sweep gone.csv") == failure("\"gone.csv\": no such file or folder")
    expect run_command("sweep table.csv --label x")
      == failure("line 3: column x needs a label of 0 or 1")
  })
}

test "a sweep has a line for each run, and says when it met the target" with scenarios {
  lines = """
    2,3,sync,4,0,0.000000,0,0.140000,0.310970,1,0.035000,
    2,3,4,11,1,1.181818,0,0.070000,0.333661,1,0.020000,
    2,3,0,5,7,0.000000,5,0.070000,0.900486,,,
    2,1,sync,4,0,0.000000,0,0.040000,0.310970,1,0.010000,
    2,1,4,4,0,0.000000,0,0.040000,0.310970,1,0.010000,
    2,1,0,4,0,0.000000,0,0.040000,0.310970,1,0.010000,
    0.5,3,sync,4,0,0.000000,0,0.140000,0.467997,,,
    0.5,3,4,11,1,1.181818,0,0.070000,0.407384,3,0.040000,
    0.5,3,0,5,7,0.000000,5,0.070000,0.645392,,,
    0.5,1,sync,4,0,0.000000,0,0.040000,0.467997,,,
    0.5,1,4,4,0,0.000000,0,0.040000,0.467997,,,
    0.5,1,0,4,0,0.000000,0,0.040000,0.467997,,,

    """
  grid = "--step 2.0,0.5 --workers 3,1 --bound 4,0"
  with_tool(() => {
    write_file("t.csv", seven_rows)
    expect run_command("sweep t.csv {grid} --passes 4 --delay 10ms --slow 3=25ms --target 0.45")
      == CommandResult { stdout: sweep_header + lines }
  })
}

test "a sweep scores each run on the labeled rows of the test file" with scenarios {
  lines = """
    0.5,2,sync,3,0,0.000000,0,21600.000000,0.500258,,,0.629418
    0.5,2,0,4,2,0.000000,4,14400.000000,0.468247,,,0.523034
    0.5,2,1,5,1,0.400000,0,14400.000000,0.459556,,,0.541123

    """
  with_tool(() => {
    write_file("t.csv", seven_rows)
    write_file("held.csv", "y,id,b,a\n1,p,-1,1\n\n,q,3,3\n0,r,0.5,2\n")
    expect run_command(
      "sweep t.csv --workers 2 --bound 0,1 --passes 3 --delay 1h --slow 2=1h --test held.csv"
    ) == CommandResult { stdout: sweep_header + lines }
  })
}

test "a test file with no labels leaves the test loss empty" with scenarios {
  with_tool(() => {
    write_file("held.csv", each("x,z\n1,2\n", "x,z,y\n1,2,\n", "x,z,y\n"))
    expect run_command("sweep table.csv --test held.csv") == run_command("sweep table.csv")
  })
}

test "a sweep refuses a test file that score always would, before any run" with scenarios {
  (text, reason) = each(
    ("", "the table has no rows"),
    ("x,y\n1,1\n", "there's no column named z"),
    ("x,z,y\n1,1,2\n", "line 2: column y needs a label of 0 or 1"),
    ("x,z\n1.7e308,1.7e308\n1,ten\n", "line 3: column z needs a finite number"),
  )
  with_tool(() => {
    write_file("held.csv", text)
    expect run_command("sweep table.csv --test held.csv") == failure("in the test file: {reason}")
    expect run_command("sweep table.csv --test gone.csv")
      == failure("\"gone.csv\": no such file or folder")
  })
}

// Copies a run's cells from `accepted` to `unused_rows`, and then its two losses, out of what
// `train --simulate` and `score` print.
fn cells_from_train_and_score(options: Str) -> List<Text> {
  trained = run_command("train t.csv --simulate --out model.json {options}")
  report = parse_report(trained.stdout)
  staleness = report.stalenesses.sum(row => integer(row[0]) * integer(row[1]))
  [
    report.total[1],
    report.total[2],
    (F64(staleness) / float(report.total[1])).to_fixed(6),
    if trained.stderr.cut_text(" so ").1 is some(rest) { words(rest)[0] } else { "0" },
    report.losses()[report.passes.size - 1],
    loss_in_summary(run_command("score model.json held.csv").stderr),
  ]
}

type Workers = Int where 1 <= it <= 7

test "each line of a sweep is what train and score give for that run alone" (
  counts: [Workers; 2],
  bounds: [Few; 2],
  delay: Few,
  extra: Few,
  slow_worker: Workers,
  is_scaled: Bool,
) with scenarios {
  slow = min(slow_worker, max(counts[0], counts[1]))
  shared_options = "--passes 3 --delay {delay}ms" + if is_scaled { " --scale" } else { "" }
  with_tool(() => {
    write_file("t.csv", seven_rows)
    write_file("held.csv", "y,b,a\n1,-1,1\n,3,3\n0,0.5,2\n")
    grid = "--step 2,0.25 --workers {counts[0]},{counts[1]} --bound {bounds[0]},{bounds[1]}"
    swept =
      run_command("sweep t.csv {grid} {shared_options} --slow {slow}={extra}ms --test held.csv")
    lines = swept.stdout.lines()[1..]
    expect swept.exit_code == 0 and swept.stderr == "" and lines.size == 12
    for line in lines {
      cells = csv_cells(line)
      own = if cells[2] == "sync" {
        "--workers 1"
      } else {
        "--workers {cells[1]} --bound {cells[2]}"
      }

      slowed = if cells[2] != "sync" and slow <= integer(cells[1]) {
        " --slow {slow}={extra}ms"
      } else {
        ""
      }

      expect cells[3..7] + [cells[8], cells[11]]
        == cells_from_train_and_score("--step {cells[0]} {own} {shared_options}{slowed}")
    }
  })
}

// The second table is the first in other units, so the weight is that of the scaled feature.
test "a scaled run's model scores a second file in the table's own units" with scenarios {
  (table, second, scale) = each(
    ("x,y\n-1,0\n1,1\n", "x\n4\n8\n", "0     1"),
    ("x,y\n90,0\n110,1\n", "x\n140\n180\n", "100   10"),
  )
  report = """
    pass  accepted  rejected  version      loss
       1         1         0        1  0.575939

    staleness  accepted  rejected
            0         1         0
        total         1         0

    worker  accepted  rejected
         1         1         0

    feature  weight  mean  deviation
    x        0.25    {scale}
    (bias)   0

    """
  clock = each("", " --simulate")
  with_tool(() => {
    write_file("t.csv", table)
    write_file("s.csv", second)
    expect run_command("train t.csv --scale --workers 1 --passes 1 --out m.json{clock}")
      == CommandResult { stdout: report }
    expect run_command("score m.json s.csv")
      == CommandResult { stdout: "row,probability,prediction\n1,0.731059,1\n2,0.880797,1\n" }
  })
}

// The report of a run on a table that was scaled by hand, with these cells after its weights.
fn with_scales(report: Report, cells: [Str]) -> Text {
  var rows = [words("feature weight mean deviation")] + report.weights
  for at, added in cells { rows[at + 1].append(words(added)) }
  report.counts + unicode.format_table(rows, [])
}

// The means are 40 and 3000, and the deviations are 10 and 2000. No shard has the same.
test "a scaled run prints what a run on the table scaled by hand does" with scenarios {
  own_units =
    "a,y,rate,b\n20,0,0.1,2000\n45,1,0.1,7000\n45,0,0.1,2000\n45,1,0.1,2000\n45,1,0.1,2000\n"
  by_hand = "a,y,rate,b\n-2,0,0,-0.5\n0.5,1,0,2\n0.5,0,0,-0.5\n0.5,1,0,-0.5\n0.5,1,0,-0.5\n"
  options = "--label y --workers 3 --passes 4 --bound {each(0, 8)} --delay 127ms --slow 1=166ms --slow 3=4ms"
  clock = each("", " --simulate")
  with_tool(() => {
    write_file("own.csv", own_units)
    write_file("hand.csv", by_hand)
    scaled = run_command("train own.csv --scale {options}{clock}")
    plain = run_command("train hand.csv {options}{clock}")
    expect plain.exit_code == 0
    expect scaled == CommandResult {
      stdout: with_scales(parse_report(plain.stdout), ["40 10", "", "3000 2000"]),
      stderr: constant_warning("rate") + plain.stderr,
    }
  })
}

test "a table of one row, or of labels alone, can be scaled" with scenarios {
  (table, by_hand, stderr) =
    each(("x,y\n7,1\n", "x,y\n0,1\n", constant_warning("x")), ("y\n1\n0\n1\n", "y\n1\n0\n1\n", ""))
  with_tool(() => {
    write_file("own.csv", table)
    write_file("hand.csv", by_hand)
    scaled = run_command("train own.csv --workers 1 --scale --out own.json")
    plain = run_command("train hand.csv --workers 1 --out hand.json")
    expect plain.exit_code == 0 and plain.stderr == ""
    expect scaled == CommandResult { stdout: with_scales(parse_report(plain.stdout), []), stderr }
    expect run_command("score own.json own.csv") == run_command("score hand.json hand.csv")
  })
}

const ages = "age,income,y\n23,31000,0\n35,52000,0\n47,88000,1\n52,46000,1\n29,73000,1\n61,39000,0\n40,95000,1\n"

test "a scaled sweep is the same in any units" with scenarios {
  table = each(
    ages,
    "y,age,income\n0,1923,31.0\n0,1935,52.0\n1,1947,88.0\n1,1952,46.0\n1,1929,73.0\n0,1961,39.0\n1,1940,95.0\n",
    "huge,tiny,y\n23e199,31000e-204,0\n35e199,52000e-204,0\n47e199,88000e-204,1\n52e199,46000e-204,1\n29e199,73000e-204,1\n61e199,39000e-204,0\n40e199,95000e-204,1\n",
  )
  label = if table.starts_with("y,") { " --label y" } else { "" }
  options = "--workers 1,3 --bound 1,8 --passes 6 --delay 10ms --slow 2=15ms --target 0.5"
  lines = """
    0.5,1,sync,6,0,0.000000,0,0.060000,0.454997,5,0.050000,
    0.5,1,1,6,0,0.000000,0,0.060000,0.454997,5,0.050000,
    0.5,1,8,6,0,0.000000,0,0.060000,0.454997,5,0.050000,
    0.5,3,sync,6,0,0.000000,0,0.150000,0.454997,5,0.125000,
    0.5,3,1,15,3,0.933333,2,0.080000,0.468433,5,0.070000,
    0.5,3,8,18,0,1.833333,0,0.080000,0.461660,5,0.070000,

    """
  with_tool(() => {
    write_file("t.csv", table)
    expect run_command("sweep t.csv --scale {options}{label}")
      == CommandResult { stdout: sweep_header + lines }
  })
}

test "a test file is in the table's own units, and a constant column has no effect" with scenarios {
  (table, held, stderr) = each(
    (ages, "age,income,y\n70,120000,1\n66,20000,1\n18,500000,\n", ""),
    (
      "age,rate,income,y\n23,0.1,31000,0\n35,0.1,52000,0\n47,0.1,88000,1\n52,0.1,46000,1\n29,0.1,73000,1\n61,0.1,39000,0\n40,0.1,95000,1\n",
      "age,rate,income,y\n70,9,120000,1\n66,-400,20000,1\n",
      constant_warning("rate"),
    ),
  )
  lines = """
    0.5,2,sync,4,0,0.000000,0,0.000000,0.501218,,,0.657044
    0.5,2,8,8,0,0.875000,0,0.000000,0.492876,,,0.672912
    2,2,sync,4,0,0.000000,0,0.000000,0.349161,,,1.050040
    2,2,8,8,0,0.875000,0,0.000000,0.339627,,,1.150563

    """
  with_tool(() => {
    write_file("t.csv", table)
    write_file("s.csv", held)
    expect run_command("sweep t.csv --scale --step 0.5,2 --workers 2 --passes 4 --test s.csv")
      == CommandResult { stdout: sweep_header + lines, stderr }
  })
}

test "a constant column has to be in a second file, but may hold anything" with scenarios {
  cell = each("0", "-1.7e308", "1e999", "n/a", "")
  swept = "sweep t.csv --scale --workers 2 --test"
  with_tool(() => {
    write_file("t.csv", "rate,x,y\n1e-200,1,0\n1e-200,2,1\n1e-200,4,1\n")
    write_file("same.csv", "rate,x,y\n1e-200,3,1\n")
    write_file("other.csv", "rate,x,y\n{cell},3,1\n")
    expect run_command("train t.csv --scale --workers 2 --out m.json").exit_code == 0

    scored = run_command("score m.json other.csv")
    expect scored.exit_code == 0 and scored == run_command("score m.json same.csv")
    expect run_command("{swept} other.csv") == run_command("{swept} same.csv")

    write_file("without.csv", "x,y\n3,1\n")
    write_file("damaged.csv", "rate,x,y\n{cell},ten,1\n")
    expect run_command("score m.json without.csv") == failure("there's no column named rate")
    expect run_command("score m.json damaged.csv")
      == failure("line 2: column x needs a finite number")
  })
}

// Each way to write a whole number keeps a column's shape. A float holds the long sums exactly.
table Units | factor: F64 | offset: F64 {
  plain     | 1.0         | 0.0
  years     | 1.0         | 1900.0
  tenths    | 0.1         | -7.3
  far       | 1.0         | 9e15
  huge      | 1e200       | 5e202
  tiny      | 1e-200      | 0.0
  largest   | 1.4e306     | 0.0
  smallest  | 5e-324      | 0.0
}

type Sample = List<(i8, i8, Bool)> where it.size > 0

fn table_in(units: [Units; 2], rows: Sample) -> Text {
  var text = "a,b,y\n"
  for (a, b, label) in rows {
    for at, value in [a, b] {
      text.add("{F64(value) * units[at].factor + units[at].offset},")
    }

    text.add("{Int(label)}\n")
  }

  text
}

// Two losses that differ only by rounding can still be printed with different last digits.
const last_digit = 1.5e-6

test "a column's units don't change the losses of a scaled, simulated run" (
  rows: Sample,
  units: [Units; 2],
  workers: Workers,
  bound: Few,
) with scenarios {
  options = "--scale --simulate --passes 4 --workers {min(workers, rows.size)} --bound {bound}"
  with_tool(() => {
    write_file("plain.csv", table_in([:plain, :plain], rows))
    write_file("other.csv", table_in(units, rows))
    expected = parse_report(run_command("train plain.csv {options}").stdout).losses()
    found = parse_report(run_command("train other.csv {options}").stdout).losses()
    expect found.size == 4
    for pass, loss in found {
      expect float(loss).is_near(float(expected[pass]), last_digit)
    }
  })
}

test "scoring the table with a scaled run's model gives the loss of its last pass" (
  rows: Sample,
  units: [Units; 2],
  workers: Workers,
  is_simulated: Bool,
) with scenarios {
  options = "--scale --passes 4 --workers {min(workers, rows.size)} --out m.json"
  clock = if is_simulated { " --simulate" } else { "" }
  with_tool(() => {
    write_file("t.csv", table_in(units, rows))
    losses = parse_report(run_command("train t.csv {options}{clock}").stdout).losses()
    scored = loss_in_summary(run_command("score m.json t.csv").stderr)
    expect float(scored).is_near(float(losses[3]), last_digit)
  })
}

test "a model with a misspelled key is refused, and the key is named" with scenarios {
  with_tool(() => {
    write_file(
      "m.json",
      `{"label": "y", "weights": {"age": 0.25}, "bias": 0, "Scales": {"age": {"varying": {"unit": 64, "mean": 0.625, "mean_remainder": 0, "deviation": 0.03125}}}}`,
    )
    write_file("s.csv", "age\n42\n")
    expect run_command("score m.json s.csv")
      == failure("\"m.json\" isn't a saved model: the key Scales isn't known")
  })
}

test "a scaled run reports each column's mean and deviation" with scenarios {
  report = """
    pass  accepted  rejected  version      loss
       1         1         0        1  0.605230

    staleness  accepted  rejected
            0         1         0
        total         1         0

    worker  accepted  rejected
         1         1         0

    feature  weight  mean   deviation
    age      0.125   40     2
    scales   0
    income   -0.125  40000  10000
    (bias)   -0.125

    """
  table = "age,scales,income,y\n38,0.1,30000,0\n42,0.1,30000,1\n38,0.1,50000,0\n42,0.1,50000,0\n"
  with_tool(() => {
    write_file("t.csv", table)
    write_file("s.csv", "income,scales,age\n20000,7,50\n90000,0.1,36\n")
    expect run_command("train t.csv --scale --workers 1 --passes 1 --out m.json")
      == CommandResult { stdout: report, stderr: constant_warning("scales") }
    expect run_command("score m.json s.csv")
      == CommandResult { stdout: "row,probability,prediction\n1,0.679179,1\n2,0.268941,0\n" }
  })
}

// Works out a row's log odds from a report, and how far off the report's rounding could put them.
fn odds_by_hand(report: Report, numbers: Map<Text, F64>) -> (F64, F64) {
  var odds = 0.0, slack = 0.0
  for row in report.weights {
    match row {
      ["(bias)", bias] => odds += float(bias)
      [name, weight] => odds += float(weight) * numbers[name]
      [name, weight, printed_mean, printed_deviation] => {
        (mean, deviation) = (float(printed_mean), float(printed_deviation))

        // A deviation that's below the smallest float is rounded to 0, which leaves no digits.
        if deviation == 0.0 { return (0.0, F64.infinity()) }

        // Each is divided first, since their difference could overflow.
        scaled = if mean.abs() > 1e300 {
          numbers[name] / deviation - mean / deviation
        } else {
          (numbers[name] - mean) / deviation
        }

        odds += float(weight) * scaled
        slack += float(weight).abs()
          * (gap_at(mean) / deviation + gap_at(deviation) / deviation * scaled.abs())
      }
      else => panic("{row} isn't a row of weights")
    }
  }

  (odds, slack)
}

fn gap_at(number: F64) -> F64 { number.abs().nextafter(F64.infinity()) - number.abs() }

test "a row's score follows from the report alone" (
  rows: Sample,
  others: Sample,
  units: [Units; 2],
  is_scaled: Bool,
) with scenarios {
  (options, used) = if is_scaled { (" --scale", units) } else { ("", [Units.plain, Units.tenths]) }
  second = table_in(used, others)
  with_tool(() => {
    write_file("t.csv", table_in(used, rows))
    write_file("s.csv", second)
    trained = run_command("train t.csv --workers 1 --passes 2 --out m.json{options}")
    report = parse_report(trained.stdout)
    scores = run_command("score m.json s.csv").stdout.lines()
    expect scores.size == others.size + 1
    for at, line in second.lines()[1..] {
      cells = csv_cells(line).map(cell => float(cell))
      (odds, slack) = odds_by_hand(report, Map.of_pairs([("a", cells[0]), ("b", cells[1])]))
      probability = float(csv_cells(scores[at + 1])[1])
      expect (probability - 1.0 / (1.0 + (-odds).exp())).abs() <= last_digit + slack
    }
  })
}
