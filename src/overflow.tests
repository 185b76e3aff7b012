// What each command does when its numbers overflow.
import server/scenarios { CommandResult, read_file, run_command, write_file }
import ./main { failure, sweep_header, with_tool }

pub const overflow_in_pass_1 =
  "the numbers overflowed in pass 1: use a smaller step, or scale the features down"

fn overflow_on_test_line(line: Int) -> Text {
  "the numbers overflowed on line {line} of the test file"
}

test "a run that overflows says in which pass" with scenarios {
  with_tool(() => {
    write_file("huge.csv", "x,y\n3e200,1\n1e200,0\n")
    expect run_command("train huge.csv --workers 1") == failure(overflow_in_pass_1)
  })
}

test "a scaled run that overflows all the same fails, and saves nothing" with scenarios {
  with_tool(() => {
    write_file("t.csv", "a,b,c,y\n1,1,1,0\n2,2,2,1\n")
    expect run_command("train t.csv --scale --workers 1 --step 1.7e308 --out m.json")
      == failure(overflow_in_pass_1)
    expect read_file("m.json") is none
  })
}

test "score prints no scores if a row overflows, and names its line" with scenarios {
  with_tool(() => {
    write_file("model.json", `{"label":"y","weights":{"x":1e300},"bias":0}`)
    write_file("huge.csv", "x\n1\n1e300\n")
    expect run_command("score model.json huge.csv")
      == failure("line 3: the numbers are too large to score")
  })
}

test "a sweep goes on after a run overflows in training" with scenarios {
  lines = """
    2.5,1,sync,,,,,,,,,
    2.5,1,8,,,,,,,,,
    0.5,1,sync,1,0,0.000000,0,0.000000,0.000000,,,
    0.5,1,8,1,0,0.000000,0,0.000000,0.000000,,,

    """
  stderr = """
    stale: step 2.5, workers 1, bound sync: {overflow_in_pass_1}
    stale: step 2.5, workers 1, bound 8: {overflow_in_pass_1}
    stale: 2 of 4 runs overflowed

    """
  with_tool(() => {
    write_file("t.csv", "x,y\n1.5e154,1\n")
    expect run_command("sweep t.csv --step 2.5,0.5 --workers 1 --passes 1")
      == CommandResult { exit_code: 1, stdout: sweep_header + lines, stderr }
  })
}

// The weight and the bias are half the step, so at a step of 2 the first row's log odds are 0.
test "a sweep goes on after a run overflows on a test row, even one with no label" with scenarios {
  lines = """
    4,1,sync,,,,,,,,,
    4,1,8,,,,,,,,,
    2,1,sync,1,0,0.000000,0,0.000000,0.126928,,,0.693147
    2,1,8,1,0,0.000000,0,0.000000,0.126928,,,0.693147

    """
  stderr = """
    stale: step 4, workers 1, bound sync: {overflow_on_test_line(3)}
    stale: step 4, workers 1, bound 8: {overflow_on_test_line(3)}
    stale: 2 of 4 runs overflowed

    """
  with_tool(() => {
    write_file("t.csv", "x,y\n1,1\n")
    write_file("held.csv", "x,y\n-1,1\n1e308,\n")
    expect run_command("sweep t.csv --step 4,2 --workers 1 --passes 1 --test held.csv")
      == CommandResult { exit_code: 1, stdout: sweep_header + lines, stderr }
  })
}

test "a sweep names a test row by its line in the file, blank lines and all" with scenarios {
  lines = """
    8,1,sync,,,,,,,,,
    8,1,8,,,,,,,,,
    0.5,1,sync,1,0,0.000000,0,0.000000,0.575939,,,0.650008
    0.5,1,8,1,0,0.000000,0,0.000000,0.575939,,,0.650008

    """
  stderr = """
    stale: step 8, workers 1, bound sync: {overflow_on_test_line(4)}
    stale: step 8, workers 1, bound 8: {overflow_on_test_line(4)}
    stale: 2 of 4 runs overflowed

    """
  with_tool(() => {
    write_file("t.csv", "x,y\n-1,0\n1,1\n")
    write_file("s.csv", "x,y\n2,1\n\n1e308,\n-1,1\n")
    expect run_command("sweep t.csv --step 8,0.5 --workers 1 --passes 1 --test s.csv")
      == CommandResult { exit_code: 1, stdout: sweep_header + lines, stderr }
  })
}

test "a test row that overflows as it's scaled fails each run, like any overflow" with scenarios {
  stderr = """
    stale: step 0.5, workers 1, bound sync: {overflow_on_test_line(2)}
    stale: step 0.5, workers 1, bound 8: {overflow_on_test_line(2)}
    stale: 2 of 2 runs overflowed

    """
  command = "sweep t.csv --scale --workers 1 --test held.csv"
  with_tool(() => {
    write_file("t.csv", "x,y\n1e-200,0\n3e-200,1\n")
    write_file("held.csv", "x,y\n1e200,1\n")
    expect run_command(command) == CommandResult {
      exit_code: 1,
      stdout: sweep_header + "0.5,1,sync,,,,,,,,,\n0.5,1,8,,,,,,,,,\n",
      stderr,
    }

    // It doesn't hide a later fault from the check that comes before the runs.
    write_file("held.csv", "x,y\n1e200,1\nten,1\n")
    expect run_command(command)
      == failure("in the test file: line 3: column x needs a finite number")
  })
}
