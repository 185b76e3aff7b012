import server/scenarios { CommandResult, run_command, write_file }
import ./main { failure, half_x_model, one_step_run, with_tool }

test "saved weights score a second file, by the names of its columns" with scenarios {
  with_tool(() => {
    expect run_command("{one_step_run} --out model.json").exit_code == 0
    write_file("new.csv", "z,id,x\n1,ann,1\n0,bo,-3\n")
    expect run_command("score model.json new.csv")
      == CommandResult { stdout: "row,probability,prediction\n1,0.880797,1\n2,0.268941,0\n" }

    // This is the loss that the run reported.
    expect run_command("score model.json table.csv").stderr
      == "3 of 4 predictions are right, and the loss is 0.291047\n"
  })
}

test "a file that can't be scored prints no scores, and says why" with scenarios {
  with_tool(() => {
    write_file("model.json", `{"label":"y","weights":{"x":1e300},"bias":0}`)
    write_file("other.csv", "z\n1\n")
    write_file("damaged.csv", "x\n1\nten\n")
    expect run_command("score model.json other.csv") == failure("there's no column named x")
    expect run_command("score model.json damaged.csv")
      == failure("line 3: column x needs a finite number")

    swapped = run_command("score table.csv model.json")
    expect swapped.exit_code == 1 and swapped.stderr.contains("isn't a saved model")
  })
}

test "rows whose labels aren't known are scored, and left out of the summary" with scenarios {
  with_tool(() => {
    write_file("model.json", half_x_model)
    write_file("some.csv", "x,y\n6,\n2,1\n\t\n0, \n-4,1\n")
    expect run_command("score model.json some.csv") == CommandResult {
      stdout: "row,probability,prediction\n1,0.952574,1\n2,0.731059,1\n3,0.500000,1\n4,0.119203,0\n",
      stderr: "1 of 2 predictions are right, and the loss is 1.220095\n",
    }

    write_file("none.csv", "y,x\n,2\n,-2\n")
    expect run_command("score model.json none.csv")
      == CommandResult { stdout: "row,probability,prediction\n1,0.731059,1\n2,0.268941,0\n" }
  })
}

test "only score takes an empty label, and neither command takes any other" with scenarios {
  with_tool(() => {
    write_file("model.json", half_x_model)
    write_file("unsure.csv", "x,y\n2,\n  \n-2,?\n")
    expect run_command("score model.json unsure.csv")
      == failure("line 4: column y needs a label of 0 or 1")
    expect run_command("train unsure.csv") == failure("line 2: column y needs a label of 0 or 1")
  })
}

test "a model with a misspelled key is refused, and the key is named" with scenarios {
  with_tool(() => {
    write_file(
      "m.json",
      `{"label": "y", "weights": {"age": 0.25}, "bias": 0, "Scales": {"age": {"varying": {"unit": 64, "mean": 0.625, "mean_remainder": 0, "deviation": 0.03125}}}}`,
    )
    write_file("s.csv", "age\n42\n")
    expect run_command("score m.json s.csv")
      == failure("\"m.json\" isn't a saved model: the key Scales isn't known")
  })
}

// Age has a mean of 40 and a deviation of 2, rate was constant, and gone has no weight.
const model_with_spare_scale = `{"label": "y", "weights": {"age": 0.25, "rate": 0}, "bias": -0.5, "scales": {"gone": {"varying": {"unit": 64, "mean": 0.625, "mean_remainder": 0, "deviation": 0.03125}}, "rate": "constant", "age": {"varying": {"unit": 64, "mean": 0.625, "mean_remainder": 0, "deviation": 0.03125}}}}`

test "a scale for a feature with no weight is ignored, and needs no column" with scenarios {
  with_tool(() => {
    write_file("m.json", model_with_spare_scale)
    write_file("s.csv", "rate,age,y\nn/a,44,1\n,36,0\n1e999,52,\n")
    expect run_command("score m.json s.csv") == CommandResult {
      stdout: "row,probability,prediction\n1,0.500000,1\n2,0.268941,0\n3,0.731059,1\n",
      stderr: "2 of 2 predictions are right, and the loss is 0.503204\n",
    }

    write_file("s.csv", "age\n44\n")
    expect run_command("score m.json s.csv") == failure("there's no column named rate")
  })
}

test "an unknown key is refused even in a scale that would be ignored" with scenarios {
  (before, some(after)) = model_with_spare_scale.cut_text("mean_remainder") else panic("it has one")
  with_tool(() => {
    write_file("m.json", "{before}remainder{after}")
    write_file("s.csv", "rate,age\n1,44\n")
    expect run_command("score m.json s.csv")
      == failure("\"m.json\" isn't a saved model: the key remainder isn't known")
  })
}

test "a header of only numbers is refused, until an empty label column is added" with scenarios {
  with_tool(() => {
    write_file("m.json", `{"label":"y","weights":{"0":0.5,"1":-1},"bias":0}`)
    write_file("s.csv", "1,0\n1,4\n3,2\n")
    expect run_command("score m.json s.csv")
      == failure("the first row has only numbers, but has to name the columns")

    write_file("s.csv", "1,0,y\n1,4,\n3,2,\n")
    expect run_command("score m.json s.csv")
      == CommandResult { stdout: "row,probability,prediction\n1,0.731059,1\n2,0.119203,0\n" }
  })
}
