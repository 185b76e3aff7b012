// The warnings about columns that are constant or barely vary.
import server/scenarios { CommandResult, run_command, start_command, write_file }
import ./helpers { Few }
import ./main { failure, sweep_header, with_tool }
import ./overflow { overflow_in_pass_1 }

pub fn constant_warning(name: Str) -> Text {
  "stale: warning: column {name} is constant, so it's ignored\n"
}

fn barely_varies_warning(name: Str) -> Text {
  "stale: warning: column {name} barely varies, so rounding may decide the scores\n"
}

test "a scaled run warns of a column that's constant but for its last digit" with scenarios {
  table = "age,rate,income,y\n23,0.1,31000,0\n35,0.1,52000,0\n47,0.10000000000000002,88000,1\n52,0.1,46000,1\n29,0.1,73000,1\n61,0.1,39000,0\n40,0.1,95000,1\n"
  lines = """
    0.5,1,sync,5,0,0.000000,0,0.000000,0.464165,,,
    0.5,1,8,5,0,0.000000,0,0.000000,0.464165,,,

    """
  with_tool(() => {
    write_file("t.csv", table)
    expect run_command("sweep t.csv --scale --workers 1 --passes 5")
      == CommandResult { stdout: sweep_header + lines, stderr: barely_varies_warning("rate") }
  })
}

test "a scaled run warns of a column that's constant once it's read" with scenarios {
  table = "x,edge,y\n1700000000000000001,4000000000000,0\n1700000000000000002,4000000000000,0\n1700000000000000003,4000000000003,1\n1700000000000000004,4000000000003,1\n"
  lines = """
    0.5,1,sync,2,0,0.000000,0,0.000000,0.485928,,,
    0.5,1,8,2,0,0.000000,0,0.000000,0.485928,,,

    """
  with_tool(() => {
    write_file("t.csv", table)
    expect run_command("sweep t.csv --scale --workers 1 --passes 2") == CommandResult {
      stdout: sweep_header + lines,
      stderr: constant_warning("x") + barely_varies_warning("edge"),
    }
  })
}

// A column is a base plus a little, times a power of two, so a float holds each number exactly.
// At most of these bases, a gap of one more or less decides whether it barely varies.
table Base   | value: Int {
  zero       | 0
  below_one  | 600_000_000_000
  just_below | 999_999_999_998
  one        | 1_000_000_000_000
  three      | 2_999_999_999_997
  last_digit | 9_000_000_000_000_000
}

table Power | factor: F64 {
  one       | 1.0
  smallest  | 5e-324
  small     | F64(1).ldexp(-60)
  largest   | F64(1).ldexp(971)
}

data Column { base: Base, power: Power, is_negative: Bool, extras: [Few; 3] }

fn Column.cell(self, row: Int) -> F64 {
  F64(@base.value + @extras[row]) * @power.factor * if @is_negative { -1.0 } else { 1.0 }
}

// README.md's rule for the two warnings, worked out in whole numbers so that nothing is rounded.
fn Column.expected_warning(self, name: Str) -> Text {
  least = min(@extras[0], min(@extras[1], @extras[2]))
  most = max(@extras[0], max(@extras[1], @extras[2]))
  if least == most { return constant_warning(name) }
  if (most - least) * 1_000_000_000_000 <= @base.value + most {
    barely_varies_warning(name)
  } else {
    ""
  }
}

test "a scaled run warns of exactly the columns that are constant or barely vary" (
  columns: [Column; 4],
) with scenarios {
  command = each("train t.csv", "train t.csv --simulate", "sweep t.csv --step 1,2 --test t.csv")
  names = ["d", "a", "c", "b"]

  // The label is constant too, but it isn't a feature.
  var table = "y,{names.join(",")}\n", expected = ""
  for row in 0..3 {
    table.add("1,{columns.map(column => "{column.cell(row)}").join(",")}\n")
  }

  for at, column in columns { expected.add(column.expected_warning(names[at])) }
  with_tool(() => {
    write_file("t.csv", table)
    result = run_command("{command} --label y --workers 1 --passes 1 --scale")
    expect result.exit_code == 0 and result.stderr == expected
  })
}

test "the columns' warnings come before the run, even one that's slow or overflows" with scenarios {
  with_tool(() => {
    write_file("t.csv", "a,b,c,unit price,y\n1,1,1,5,0\n2,2,2,5,1\n")
    process = start_command("train t.csv --scale --workers 1 --passes 1 --step 1.7e308 --delay 1h")
    expect process.wait_for_exit(1m) is none
      and process.stderr() == constant_warning("\"unit price\"")
    expect process.wait_for_exit(2h) == 1
    expect process.stderr()
      == constant_warning("\"unit price\"") + failure(overflow_in_pass_1).stderr
  })
}

test "no column is warned of without --scale, or by a command that's refused" with scenarios {
  command = each("train", "sweep")
  with_tool(() => {
    write_file("t.csv", "a,b,y\n5,0.1,0\n5,0.10000000000000002,1\n")
    plain = run_command("{command} t.csv --workers 1")
    expect plain.exit_code == 0 and plain.stderr == ""
    expect run_command("{command} t.csv --workers 3 --scale")
      == failure("each worker needs a row, so --workers can be at most 2")
  })
}

test "a column's warning comes before the one about shut-out workers" with scenarios {
  report = """
    pass  accepted  rejected  version      loss
       1         1         1        1  0.575939

    staleness  accepted  rejected
            0         1         0
            1         0         1
        total         1         1

    worker  accepted  rejected
         1         1         0
         2         0         1

    feature     weight  mean  deviation
    unit price  0
    (bias)      0.25

    """
  stderr = constant_warning("\"unit price\"")
    + "stale: warning: 1 of 2 workers had every gradient rejected, so 2 of 3 rows were never learned from\n"
  with_tool(() => {
    write_file("t.csv", "unit price,y\n5,1\n5,1\n5,1\n")
    expect run_command("train t.csv --scale --simulate --workers 2 --bound 0 --passes 1")
      == CommandResult { stdout: report, stderr }
  })
}
