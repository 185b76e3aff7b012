import server/scenarios { CommandResult, run_command, write_file }
import ./helpers { Few }
import ./main { Workers, failure, seven_rows, sweep_header, with_tool }
import ./printed { csv_cells, float, integer, loss_in_summary, parse_report, words }

test "a sweep with no options has a baseline and a run, with train's defaults" with scenarios {
  lines = """
    0.5,4,sync,20,0,0.000000,0,0.000000,0.306077,,,
    0.5,4,8,80,0,2.925000,0,0.000000,0.299332,,,

    """
  with_tool(() => {
    write_file("t.csv", seven_rows)
    expect run_command("sweep t.csv") == CommandResult { stdout: sweep_header + lines }
  })
}

test "a sweep has a line for each run, and says when it met the target" with scenarios {
  lines = """
    2,3,sync,4,0,0.000000,0,0.140000,0.310970,1,0.035000,
    2,3,4,11,1,1.181818,0,0.070000,0.333661,1,0.020000,
    2,3,0,5,7,0.000000,5,0.070000,0.900486,,,
    2,1,sync,4,0,0.000000,0,0.040000,0.310970,1,0.010000,
    2,1,4,4,0,0.000000,0,0.040000,0.310970,1,0.010000,
    2,1,0,4,0,0.000000,0,0.040000,0.310970,1,0.010000,
    0.5,3,sync,4,0,0.000000,0,0.140000,0.467997,,,
    0.5,3,4,11,1,1.181818,0,0.070000,0.407384,3,0.040000,
    0.5,3,0,5,7,0.000000,5,0.070000,0.645392,,,
    0.5,1,sync,4,0,0.000000,0,0.040000,0.467997,,,
    0.5,1,4,4,0,0.000000,0,0.040000,0.467997,,,
    0.5,1,0,4,0,0.000000,0,0.040000,0.467997,,,

    """
  grid = "--step 2.0,0.5 --workers 3,1 --bound 4,0"
  with_tool(() => {
    write_file("t.csv", seven_rows)
    expect run_command("sweep t.csv {grid} --passes 4 --delay 10ms --slow 3=25ms --target 0.45")
      == CommandResult { stdout: sweep_header + lines }
  })
}

test "a sweep refuses a table that train would, before any run" with scenarios {
  with_tool(() => {
    write_file("t.csv", seven_rows)
    expect run_command("sweep t.csv --workers 2,8")
      == failure("each worker needs a row, so --workers can be at most 7")
    expect run_command("sweep gone.csv") == failure("\"gone.csv\": no such file or folder")
    expect run_command("sweep table.csv --label x")
      == failure("line 3: column x needs a label of 0 or 1")
  })
}

test "a sweep scores each run on the labeled rows of the test file" with scenarios {
  lines = """
    0.5,2,sync,3,0,0.000000,0,21600.000000,0.500258,,,0.629418
    0.5,2,0,4,2,0.000000,4,14400.000000,0.468247,,,0.523034
    0.5,2,1,5,1,0.400000,0,14400.000000,0.459556,,,0.541123

    """
  with_tool(() => {
    write_file("t.csv", seven_rows)
    write_file("held.csv", "y,id,b,a\n1,p,-1,1\n\n,q,3,3\n0,r,0.5,2\n")
    expect run_command(
      "sweep t.csv --workers 2 --bound 0,1 --passes 3 --delay 1h --slow 2=1h --test held.csv"
    ) == CommandResult { stdout: sweep_header + lines }
  })
}

test "a test file with no labels leaves the test loss empty" with scenarios {
  with_tool(() => {
    write_file("held.csv", each("x,z\n1,2\n", "x,z,y\n1,2,\n", "x,z,y\n"))
    expect run_command("sweep table.csv --test held.csv") == run_command("sweep table.csv")
  })
}

test "a sweep refuses a test file that score always would, before any run" with scenarios {
  (text, reason) = each(
    ("", "the table has no rows"),
    ("x,y\n1,1\n", "there's no column named z"),
    ("x,z,y\n1,1,2\n", "line 2: column y needs a label of 0 or 1"),
    ("x,z\n1.7e308,1.7e308\n1,ten\n", "line 3: column z needs a finite number"),
  )
  with_tool(() => {
    write_file("held.csv", text)
    expect run_command("sweep table.csv --test held.csv") == failure("in the test file: {reason}")
    expect run_command("sweep table.csv --test gone.csv")
      == failure("\"gone.csv\": no such file or folder")
  })
}

// Copies a run's cells from `accepted` to `unused_rows`, and then its two losses, out of what
// `train --simulate` and `score` print.
fn cells_from_train_and_score(options: Str) -> List<Text> {
  trained = run_command("train t.csv --simulate --out model.json {options}")
  report = parse_report(trained.stdout)
  staleness = report.stalenesses.sum(row => integer(row[0]) * integer(row[1]))
  [
    report.total[1],
    report.total[2],
    (F64(staleness) / float(report.total[1])).to_fixed(6),
    if trained.stderr.cut_text(" so ").1 is some(rest) { words(rest)[0] } else { "0" },
    report.losses()[report.passes.size - 1],
    loss_in_summary(run_command("score model.json held.csv").stderr),
  ]
}

test "each line of a sweep is what train and score give for that run alone" (
  counts: [Workers; 2],
  bounds: [Few; 2],
  delay: Few,
  extra: Few,
  slow_worker: Workers,
  is_scaled: Bool,
) with scenarios {
  slow = min(slow_worker, max(counts[0], counts[1]))
  shared_options = "--passes 3 --delay {delay}ms" + if is_scaled { " --scale" } else { "" }
  with_tool(() => {
    write_file("t.csv", seven_rows)
    write_file("held.csv", "y,b,a\n1,-1,1\n,3,3\n0,0.5,2\n")
    grid = "--step 2,0.25 --workers {counts[0]},{counts[1]} --bound {bounds[0]},{bounds[1]}"
    swept =
      run_command("sweep t.csv {grid} {shared_options} --slow {slow}={extra}ms --test held.csv")
    lines = swept.stdout.lines()[1..]
    expect swept.exit_code == 0 and swept.stderr == "" and lines.size == 12
    for line in lines {
      cells = csv_cells(line)
      own = if cells[2] == "sync" {
        "--workers 1"
      } else {
        "--workers {cells[1]} --bound {cells[2]}"
      }

      slowed = if cells[2] != "sync" and slow <= integer(cells[1]) {
        " --slow {slow}={extra}ms"
      } else {
        ""
      }

      expect cells[3..7] + [cells[8], cells[11]]
        == cells_from_train_and_score("--step {cells[0]} {own} {shared_options}{slowed}")
    }
  })
}
