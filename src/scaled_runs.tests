// What --scale does to whole commands. scaling.tests has the arithmetic of one column.
import unicode
import server/scenarios { CommandResult, run_command, write_file }
import ./column_warnings { constant_warning }
import ./helpers { Few }
import ./main { Workers, failure, sweep_header, with_tool }
import ./printed { Report, csv_cells, float, loss_in_summary, parse_report, words }

// The second table is the first in other units, so the weight is that of the scaled feature.
test "a scaled run's model scores a second file in the table's own units" with scenarios {
  (table, second, scale) = each(
    ("x,y\n-1,0\n1,1\n", "x\n4\n8\n", "0     1"),
    ("x,y\n90,0\n110,1\n", "x\n140\n180\n", "100   10"),
  )
  report = """
    pass  accepted  rejected  version      loss
       1         1         0        1  0.575939

    staleness  accepted  rejected
            0         1         0
        total         1         0

    worker  accepted  rejected
         1         1         0

    feature  weight  mean  deviation
    x        0.25    {scale}
    (bias)   0

    """
  clock = each("", " --simulate")
  with_tool(() => {
    write_file("t.csv", table)
    write_file("s.csv", second)
    expect run_command("train t.csv --scale --workers 1 --passes 1 --out m.json{clock}")
      == CommandResult { stdout: report }
    expect run_command("score m.json s.csv")
      == CommandResult { stdout: "row,probability,prediction\n1,0.731059,1\n2,0.880797,1\n" }
  })
}

test "a scaled run reports each column's mean and deviation" with scenarios {
  report = """
    pass  accepted  rejected  version      loss
       1         1         0        1  0.605230

    staleness  accepted  rejected
            0         1         0
        total         1         0

    worker  accepted  rejected
         1         1         0

    feature  weight  mean   deviation
    age      0.125   40     2
    scales   0
    income   -0.125  40000  10000
    (bias)   -0.125

    """
  table = "age,scales,income,y\n38,0.1,30000,0\n42,0.1,30000,1\n38,0.1,50000,0\n42,0.1,50000,0\n"
  with_tool(() => {
    write_file("t.csv", table)
    write_file("s.csv", "income,scales,age\n20000,7,50\n90000,0.1,36\n")
    expect run_command("train t.csv --scale --workers 1 --passes 1 --out m.json")
      == CommandResult { stdout: report, stderr: constant_warning("scales") }
    expect run_command("score m.json s.csv")
      == CommandResult { stdout: "row,probability,prediction\n1,0.679179,1\n2,0.268941,0\n" }
  })
}

// The report of a run on a table that was scaled by hand, with these cells after its weights.
fn with_scales(report: Report, cells: [Str]) -> Text {
  var rows = [words("feature weight mean deviation")] + report.weights
  for at, added in cells { rows[at + 1].append(words(added)) }
  report.counts + unicode.format_table(rows, [])
}

// The means are 40 and 3000, and the deviations are 10 and 2000. No shard has the same.
test "a scaled run prints what a run on the table scaled by hand does" with scenarios {
  own_units =
    "a,y,rate,b\n20,0,0.1,2000\n45,1,0.1,7000\n45,0,0.1,2000\n45,1,0.1,2000\n45,1,0.1,2000\n"
  by_hand = "a,y,rate,b\n-2,0,0,-0.5\n0.5,1,0,2\n0.5,0,0,-0.5\n0.5,1,0,-0.5\n0.5,1,0,-0.5\n"
  options = "--label y --workers 3 --passes 4 --bound {each(0, 8)} --delay 127ms --slow 1=166ms --slow 3=4ms"
  clock = each("", " --simulate")
  with_tool(() => {
    write_file("own.csv", own_units)
    write_file("hand.csv", by_hand)
    scaled = run_command("train own.csv --scale {options}{clock}")
    plain = run_command("train hand.csv {options}{clock}")
    expect plain.exit_code == 0
    expect scaled == CommandResult {
      stdout: with_scales(parse_report(plain.stdout), ["40 10", "", "3000 2000"]),
      stderr: constant_warning("rate") + plain.stderr,
    }
  })
}

test "a table of one row, or of labels alone, can be scaled" with scenarios {
  (table, by_hand, stderr) =
    each(("x,y\n7,1\n", "x,y\n0,1\n", constant_warning("x")), ("y\n1\n0\n1\n", "y\n1\n0\n1\n", ""))
  with_tool(() => {
    write_file("own.csv", table)
    write_file("hand.csv", by_hand)
    scaled = run_command("train own.csv --workers 1 --scale --out own.json")
    plain = run_command("train hand.csv --workers 1 --out hand.json")
    expect plain.exit_code == 0 and plain.stderr == ""
    expect scaled == CommandResult { stdout: with_scales(parse_report(plain.stdout), []), stderr }
    expect run_command("score own.json own.csv") == run_command("score hand.json hand.csv")
  })
}

const ages = "age,income,y\n23,31000,0\n35,52000,0\n47,88000,1\n52,46000,1\n29,73000,1\n61,39000,0\n40,95000,1\n"

test "a scaled sweep is the same in any units" with scenarios {
  table = each(
    ages,
    "y,age,income\n0,1923,31.0\n0,1935,52.0\n1,1947,88.0\n1,1952,46.0\n1,1929,73.0\n0,1961,39.0\n1,1940,95.0\n",
    "huge,tiny,y\n23e199,31000e-204,0\n35e199,52000e-204,0\n47e199,88000e-204,1\n52e199,46000e-204,1\n29e199,73000e-204,1\n61e199,39000e-204,0\n40e199,95000e-204,1\n",
  )
  label = if table.starts_with("y,") { " --label y" } else { "" }
  options = "--workers 1,3 --bound 1,8 --passes 6 --delay 10ms --slow 2=15ms --target 0.5"
  lines = """
    0.5,1,sync,6,0,0.000000,0,0.060000,0.454997,5,0.050000,
    0.5,1,1,6,0,0.000000,0,0.060000,0.454997,5,0.050000,
    0.5,1,8,6,0,0.000000,0,0.060000,0.454997,5,0.050000,
    0.5,3,sync,6,0,0.000000,0,0.150000,0.454997,5,0.125000,
    0.5,3,1,15,3,0.933333,2,0.080000,0.468433,5,0.070000,
    0.5,3,8,18,0,1.833333,0,0.080000,0.461660,5,0.070000,

    """
  with_tool(() => {
    write_file("t.csv", table)
    expect run_command("sweep t.csv --scale {options}{label}")
      == CommandResult { stdout: sweep_header + lines }
  })
}

test "a test file is in the table's own units, and a constant column has no effect" with scenarios {
  (table, held, stderr) = each(
    (ages, "age,income,y\n70,120000,1\n66,20000,1\n18,500000,\n", ""),
    (
      "age,rate,income,y\n23,0.1,31000,0\n35,0.1,52000,0\n47,0.1,88000,1\n52,0.1,46000,1\n29,0.1,73000,1\n61,0.1,39000,0\n40,0.1,95000,1\n",
      "age,rate,income,y\n70,9,120000,1\n66,-400,20000,1\n",
      constant_warning("rate"),
    ),
  )
  lines = """
    0.5,2,sync,4,0,0.000000,0,0.000000,0.501218,,,0.657044
    0.5,2,8,8,0,0.875000,0,0.000000,0.492876,,,0.672912
    2,2,sync,4,0,0.000000,0,0.000000,0.349161,,,1.050040
    2,2,8,8,0,0.875000,0,0.000000,0.339627,,,1.150563

    """
  with_tool(() => {
    write_file("t.csv", table)
    write_file("s.csv", held)
    expect run_command("sweep t.csv --scale --step 0.5,2 --workers 2 --passes 4 --test s.csv")
      == CommandResult { stdout: sweep_header + lines, stderr }
  })
}

test "a constant column has to be in a second file, but may hold anything" with scenarios {
  cell = each("0", "-1.7e308", "1e999", "n/a", "")
  swept = "sweep t.csv --scale --workers 2 --test"
  with_tool(() => {
    write_file("t.csv", "rate,x,y\n1e-200,1,0\n1e-200,2,1\n1e-200,4,1\n")
    write_file("same.csv", "rate,x,y\n1e-200,3,1\n")
    write_file("other.csv", "rate,x,y\n{cell},3,1\n")
    expect run_command("train t.csv --scale --workers 2 --out m.json").exit_code == 0

    scored = run_command("score m.json other.csv")
    expect scored.exit_code == 0 and scored == run_command("score m.json same.csv")
    expect run_command("{swept} other.csv") == run_command("{swept} same.csv")

    write_file("without.csv", "x,y\n3,1\n")
    write_file("damaged.csv", "rate,x,y\n{cell},ten,1\n")
    expect run_command("score m.json without.csv") == failure("there's no column named rate")
    expect run_command("score m.json damaged.csv")
      == failure("line 2: column x needs a finite number")
  })
}

// Each way to write a whole number keeps a column's shape. A float holds the long sums exactly.
table Units | factor: F64 | offset: F64 {
  plain     | 1.0         | 0.0
  years     | 1.0         | 1900.0
  tenths    | 0.1         | -7.3
  far       | 1.0         | 9e15
  huge      | 1e200       | 5e202
  tiny      | 1e-200      | 0.0
  largest   | 1.4e306     | 0.0
  smallest  | 5e-324      | 0.0
}

type Sample = List<(i8, i8, Bool)> where it.size > 0

fn table_in(units: [Units; 2], rows: Sample) -> Text {
  var text = "a,b,y\n"
  for (a, b, label) in rows {
    for at, value in [a, b] {
      text.add("{F64(value) * units[at].factor + units[at].offset},")
    }

    text.add("{Int(label)}\n")
  }

  text
}

// Two losses that differ only by rounding can still be printed with different last digits.
const last_digit = 1.5e-6

test "a column's units don't change the losses of a scaled, simulated run" (
  rows: Sample,
  units: [Units; 2],
  workers: Workers,
  bound: Few,
) with scenarios {
  options = "--scale --simulate --passes 4 --workers {min(workers, rows.size)} --bound {bound}"
  with_tool(() => {
    write_file("plain.csv", table_in([:plain, :plain], rows))
    write_file("other.csv", table_in(units, rows))
    expected = parse_report(run_command("train plain.csv {options}").stdout).losses()
    found = parse_report(run_command("train other.csv {options}").stdout).losses()
    expect found.size == 4
    for pass, loss in found {
      expect float(loss).is_near(float(expected[pass]), last_digit)
    }
  })
}

test "scoring the table with a scaled run's model gives the loss of its last pass" (
  rows: Sample,
  units: [Units; 2],
  workers: Workers,
  is_simulated: Bool,
) with scenarios {
  options = "--scale --passes 4 --workers {min(workers, rows.size)} --out m.json"
  clock = if is_simulated { " --simulate" } else { "" }
  with_tool(() => {
    write_file("t.csv", table_in(units, rows))
    losses = parse_report(run_command("train t.csv {options}{clock}").stdout).losses()
    scored = loss_in_summary(run_command("score m.json t.csv").stderr)
    expect float(scored).is_near(float(losses[3]), last_digit)
  })
}

// Works out a row's log odds from a report, and how far off the report's rounding could put them.
fn odds_by_hand(report: Report, numbers: Map<Text, F64>) -> (F64, F64) {
  var odds = 0.0, slack = 0.0
  for row in report.weights {
    match row {
      ["(bias)", bias] => odds += float(bias)
      [name, weight] => odds += float(weight) * numbers[name]
      [name, weight, printed_mean, printed_deviation] => {
        (mean, deviation) = (float(printed_mean), float(printed_deviation))

        // A deviation that's below the smallest float is rounded to 0, which leaves no digits.
        if deviation == 0.0 { return (0.0, F64.infinity()) }

        // Each is divided first, since their difference could overflow.
        scaled = if mean.abs() > 1e300 {
          numbers[name] / deviation - mean / deviation
        } else {
          (numbers[name] - mean) / deviation
        }

        odds += float(weight) * scaled
        slack += float(weight).abs()
          * (gap_at(mean) / deviation + gap_at(deviation) / deviation * scaled.abs())
      }
      else => panic("{row} isn't a row of weights")
    }
  }

  (odds, slack)
}

fn gap_at(number: F64) -> F64 { number.abs().nextafter(F64.infinity()) - number.abs() }

test "a row's score follows from the report alone" (
  rows: Sample,
  others: Sample,
  units: [Units; 2],
  is_scaled: Bool,
) with scenarios {
  (options, used) = if is_scaled { (" --scale", units) } else { ("", [Units.plain, Units.tenths]) }
  second = table_in(used, others)
  with_tool(() => {
    write_file("t.csv", table_in(used, rows))
    write_file("s.csv", second)
    trained = run_command("train t.csv --workers 1 --passes 2 --out m.json{options}")
    report = parse_report(trained.stdout)
    scores = run_command("score m.json s.csv").stdout.lines()
    expect scores.size == others.size + 1
    for at, line in second.lines()[1..] {
      cells = csv_cells(line).map(cell => float(cell))
      (odds, slack) = odds_by_hand(report, Map.of_pairs([("a", cells[0]), ("b", cells[1])]))
      probability = float(csv_cells(scores[at + 1])[1])
      expect (probability - 1.0 / (1.0 + (-odds).exp())).abs() <= last_digit + slack
    }
  })
}
