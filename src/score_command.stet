// The command `score`, which scores a table with a saved model.
import error
import io
import ./model { Model }
import ./scoring

// The summary goes to standard error, so that the output is only CSV.
pub fn run(model_file: Path, table: Path) {
  saved = io.read(model_file)
  trained = Model.decode(saved) catch e {
    fail error.other("{model_file} isn't a saved model: {e}")
  }

  scores = scoring.score(trained, io.read_text(table))
  io.with_stdout(add => add(scoring.to_csv(scores)))
  if scoring.summary(scores) is some(line) { Log.line(line) }
}
