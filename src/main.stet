// Reads the command line, and runs the command that it names.
import cli
import io
import ./options { Sweep, Train }
import ./score_command
import ./sweep_command
import ./train_command

// Shows how stale gradients affect distributed training of a logistic regression.
type Command =
  | train(table: cli.File, Train)            // train on a CSV table, and report on the run
  | sweep(table: cli.File, Sweep)            // compare simulated runs with many settings, as CSV
  | score(model: cli.File, table: cli.File)  // score a CSV table with saved weights

Command is cli.Cli

fn main() -> u8 {
  command = cli.read<Command>("stale", reject_repeats: true) catch e { return cli.report(e) }
  match command {
    :train(table, options) => train_command.run(table.path(), options)
    :sweep(table, options) => sweep_command.run(table.path(), options)
    :score(model_file, table) => score_command.run(model_file.path(), table.path())
  } catch e {
    return io.report(1, "stale: {e}")
  }

  0
}
