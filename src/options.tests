// Which command lines are accepted, and which are refused.
import server/scenarios { CommandResult, read_file, run_command, write_file }
import ./main { sweep_header, with_tool }

test "the defaults are those in the README" {
  expect Train { label: none, scale: false, slow: [], simulate: false, out: none }.plan()
    == Plan { workers: 4, step: 0.5, bound: 8, passes: 20, delay: 0s }
}

test "train refuses an option that's out of range" with scenarios {
  option = each(
    "--workers 0",
    "--step 0",
    "--step -1",
    "--step nan",
    "--bound -1",
    "--passes 0",
    "--delay -1s",
    "--slow 0=1s",
    "--slow 5=1s",
    "--slow 1=-1s",
    "--slow 1",
    "--slow 1=1s --slow 1=2s",
  )
  with_tool(() => {
    result = run_command("train table.csv {option}")
    expect result.exit_code == 2 and result.stdout == ""
    expect result.stderr.contains(option.cut(' ').0)
  })
}

test "a sweep refuses a bad option before any run" with scenarios {
  option = each(
    "--workers 2,0",
    "--workers 2,,3",
    "--workers 2,",
    "--workers=",
    "--step ,1",
    "--step 1,nan",
    "--bound 1,-1",
    "--bound sync",
    "--passes 0",
    "--passes 1,2",
    "--delay -1s",
    "--slow 0=1s",
    "--target 0",
    "--target -1",
    "--target nan",
    "--target inf",
    "--target 1e999",
    "--slow 4=1ms --workers 2,3",
    "--slow 1=1s --slow 1=2s",
  )
  with_tool(() => {
    result = run_command("sweep table.csv {option}")
    expect result.exit_code == 2 and result.stdout == ""
    expect result.stderr.contains(option.cut(' ').0.cut('=').0)
  })
}

test "a list takes just the items that train takes" with scenarios {
  name = each("step", "workers", "bound")
  items = "|0|-0|+2|02|-1|2.|2.0|.5|1e0|1e-999|1e999|inf|0x2|1_0|2s|9223372036854775808"
  with_tool(() => {
    for item in items.split('|') {
      expect run_command("sweep table.csv --passes 1 --{name}=1,{item}").exit_code
        == run_command("train table.csv --passes 1 --{name}={item} --simulate").exit_code
    }
  })
}

test "score has no --scale, since the model has the scales" with scenarios {
  with_tool(() => {
    expect run_command("train table.csv --scale --out m.json").exit_code == 0
    refused = run_command("score m.json table.csv --scale")
    expect refused.exit_code == 2 and refused.stdout == "" and refused.stderr.contains("--scale")
  })
}

test "an option that takes a value is refused if it's given twice" with scenarios {
  (command, name, first, second) = each(
    ("train", "--label", "y", "z"),
    ("train", "--workers", "1", "2"),
    ("train", "--step", "1", "2"),
    ("train", "--bound", "1", "2"),
    ("train", "--passes", "1", "2"),
    ("train", "--delay", "1ms", "2ms"),
    ("train", "--out", "a.json", "b.json"),
    ("sweep", "--label", "y", "z"),
    ("sweep", "--workers", "1", "2,3"),
    ("sweep", "--step", "1", "2,3"),
    ("sweep", "--bound", "1", "2"),
    ("sweep", "--passes", "1", "2"),
    ("sweep", "--delay", "1ms", "2ms"),
    ("sweep", "--target", "1", "2"),
    ("sweep", "--test", "table.csv", "gone.csv"),
  )
  again = each("{name} {second}", "{name}={first}")
  with_tool(() => {
    result = run_command("{command} {name} {first} table.csv {again}")
    expect result.exit_code == 2 and result.stdout == ""
    expect result.stderr.contains("{name} was given twice")
    expect read_file("a.json") is none and read_file("b.json") is none
  })
}

test "-o and --out are the same option" with scenarios {
  with_tool(() => {
    result = run_command("train table.csv --out a.json -o b.json")
    expect result.exit_code == 2 and result.stderr.contains("--out was given twice")
  })
}

test "--slow, a list's item and a flag can be repeated" with scenarios {
  lines = """
    0.5,2,sync,2,0,0.000000,0,0.060000,0.485928,,,
    0.5,2,8,4,0,0.750000,0,0.030000,0.460022,,,
    0.5,2,8,4,0,0.750000,0,0.030000,0.460022,,,

    """
  with_tool(() => {
    write_file("t.csv", "x,y\n-1,0\n1,1\n")
    expect run_command("sweep t.csv --workers 2 --bound 8,8 --passes 2 --slow 1=10ms --slow 2=30ms")
      == CommandResult { stdout: sweep_header + lines }

    twice = run_command("train table.csv --scale --simulate --scale --simulate")
    expect twice.exit_code == 0 and twice == run_command("train table.csv --scale --simulate")
  })
}
