import server/scenarios { CommandResult, run_command, write_file }
import ./main { failure, half_x_model, with_tool }

test "blank lines before the header or after the last row aren't gaps" {
  expect first_gap(each("", " \n\n", "x", "\u{feff}\t\r\n\r\nx\r\n1\r\n\r\n ")) is none
}

test "a gap's number counts every line before it" {
  expect first_gap("\n \n\"two\nlines\"\n\t\n1\n\n2") == 5
}

test "a line isn't blank inside quotes, or if it has anything but spaces and tabs" {
  line = each("\"\"", "\" \"", "\"\n \n\"", "\"\"\"\n\n\"", "\u{a0}", "\u{c}", "\r ")
  expect first_gap("x\n{line}\n1\n") is none
}

test "a blank line in a table of one column is refused, as a missing value" with scenarios {
  refusal = failure("line 3: a blank line in a table of one column is a missing value")
  with_tool(() => {
    write_file("model.json", half_x_model)
    write_file("features.csv", "x\n2\n\n-2\n")
    write_file("labels.csv", "y\n1\n\n0\n")
    expect run_command("score model.json features.csv") == refusal
    expect run_command("train labels.csv --workers 1") == refusal
  })
}

test "blank lines around a table of one column are ignored" with scenarios {
  with_tool(() => {
    write_file("model.json", half_x_model)
    write_file("spaced.csv", " \nx\n2\n-2\n\n \t\n")
    expect run_command("score model.json spaced.csv")
      == CommandResult { stdout: "row,probability,prediction\n1,0.731059,1\n2,0.268941,0\n" }
  })
}

test "a line of spaces in a wider table is ignored" with scenarios {
  report = """
    pass  accepted  rejected  version      loss
       1         1         0        1  0.474077

    staleness  accepted  rejected
            0         1         0
        total         1         0

    worker  accepted  rejected
         1         1         0

    feature  weight
    x        0.5
    (bias)   0

    """
  with_tool(() => {
    write_file("spaced.csv", "x,y\n1,1\n  \n-1,0\n")
    expect run_command("train spaced.csv --workers 1 --passes 1 --step 1 --out model.json")
      == CommandResult { stdout: report }
    expect run_command("score model.json spaced.csv").stdout
      == "row,probability,prediction\n1,0.622459,1\n2,0.377541,0\n"
  })
}
