import server/scenarios { CommandResult, run_command, write_file }
import ./main { failure, half_x_model, one_step_run, with_tool }

test "saved weights score a second file, by the names of its columns" with scenarios {
  with_tool(() => {
    expect run_command("{one_step_run} --out model.json").exit_code == 0
    write_file("new.csv", "z,id,x\n1,ann,1\n0,bo,-3\n")
    expect run_command("score model.json new.csv")
      == CommandResult { stdout: "row,probability,prediction\n1,0.880797,1\n2,0.268941,0\n" }

    // This is the loss that the run reported.
    expect run_command("score model.json table.csv").stderr
      == "3 of 4 predictions are right, and the loss is 0.291047\n"
  })
}

test "a file that can't be scored prints no scores, and says why" with scenarios {
  with_tool(() => {
    write_file("model.json", `{"label":"y","weights":{"x":1e300},"bias":0}`)
    write_file("other.csv", "z\n1\n")
    write_file("damaged.csv", "x\n1\nten\n")
    expect run_command("score model.json other.csv") == failure("there's no column named x")
    expect run_command("score model.json damaged.csv")
      == failure("line 3: column x needs a finite number")

    swapped = run_command("score table.csv model.json")
    expect swapped.exit_code == 1 and swapped.stderr.contains("isn't a saved model")
  })
}

test "rows whose labels aren't known are scored, and left out of the summary" with scenarios {
  with_tool(() => {
    write_file("model.json", half_x_model)
    write_file("some.csv", "x,y\n6,\n2,1\n\t\n0, \n-4,1\n")
    expect run_command("score model.json some.csv") == CommandResult {
      stdout: "row,probability,prediction\n1,0.952574,1\n2,0.731059,1\n3,0.500000,1\n4,0.119203,0\n",
      stderr: "1 of 2 predictions are right, and the loss is 1.220095\n",
    }

    write_file("none.csv", "y,x\n,2\n,-2\n")
    expect run_command("score model.json none.csv")
      == CommandResult { stdout: "row,probability,prediction\n1,0.731059,1\n2,0.268941,0\n" }
  })
}

test "only score takes an empty label, and neither command takes any other" with scenarios {
  with_tool(() => {
    write_file("model.json", half_x_model)
    write_file("unsure.csv", "x,y\n2,\n  \n-2,?\n")
    expect run_command("score model.json unsure.csv")
      == failure("line 4: column y needs a label of 0 or 1")
    expect run_command("train unsure.csv") == failure("line 2: column y needs a label of 0 or 1")
  })
}

test "a model with a misspelled key is refused, and the key is named" with scenarios {
  with_tool(() => {
    write_file(
      "m.json",
      `{"label": "y", "weights": {"age": 0.25}, "bias": 0, "Scales": {"age": {"varying": {"unit": 64, "mean": 0.625, "mean_remainder": 0, "deviation": 0.03125}}}}`,
    )
    write_file("s.csv", "age\n42\n")
    expect run_command("score m.json s.csv")
      == failure("\"m.json\" isn't a saved model: the key Scales isn't known")
  })
}
