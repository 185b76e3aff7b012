// The command line, and the files that it names.
import cli
import error
import io
import ./dataset
import ./history
import ./keeper { Bound, Step }
import ./model { Model }
import ./report
import ./training { Count, Plan }

// Shows how stale gradients affect distributed training of a logistic regression.
type Command =
  | train(table: cli.File, Train)  // train on a CSV table, and report on the run

data Train {
  label: Text?,        // the column of 0s and 1s, if it isn't the last
  workers: Count = 4,  // how many workers to run
  step: Step = 0.5,    // the base step size
  bound: Bound = 8,    // reject a gradient that's more than this many versions old
  passes: Count = 20,  // each pass is as many gradients as there are workers
}

Command is cli.Cli
Train is cli.Cli { label as "--label COLUMN" }

fn train(table: Path, options: Train) {
  loaded = dataset.read_labeled(io.read_text(table), options.label)
  rows = loaded.examples.size
  if options.workers > rows {
    fail error.other("each worker needs a row, so --workers can be at most {rows}")
  }

  plan = Plan {
    workers: options.workers,
    step: options.step,
    bound: options.bound,
    passes: options.passes,
  }

  recorded = history.record(loaded.examples, plan)
  trained = Model(loaded, recorded.final_parameters().weights)
  io.with_stdout(add => add(report.render(recorded, trained)))
}

fn main() -> u8 {
  command = cli.read<Command>("stale") catch e { return cli.report(e) }
  match command {
    :train(table, options) => train(table.path(), options)
  } catch e {
    return io.report(1, "stale: {e}")
  }

  0
}
