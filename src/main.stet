// The command line, and the files that it names.
import cli
import csv
import error
import io
import ./column_warnings
import ./dataset { Dataset }
import ./history { History }
import ./logistic { Example }
import ./model { Model }
import ./options { Sweep, Train }
import ./report
import ./scaled_dataset
import ./scoring
import ./second_file { Row }
import ./shut_out
import ./sweep { Study }
import ./training { Count }

// Shows how stale gradients affect distributed training of a logistic regression.
type Command =
  | train(table: cli.File, Train)            // train on a CSV table, and report on the run
  | sweep(table: cli.File, Sweep)            // compare simulated runs with many settings, as CSV
  | score(model: cli.File, table: cli.File)  // score a CSV table with saved weights

Command is cli.Cli

fn load(table: Path, label: Str?, is_scaled: Bool) -> Dataset {
  // It's the table that was read, and it's scaled exactly when that was asked for.
  claim if succeeds {
    last dataset.read_labeled returned read
      and if is_scaled {
        last scaled_dataset.scaled(given) returned made
          and identical(given, read)
          and identical(result, made)
      } else {
        identical(result, read)
      }
  }

  read = dataset.read_labeled(io.read_text(table), label)
  if is_scaled { scaled_dataset.scaled(read) } else { read }
}

fn load_test_rows(file: Path, loaded: Dataset) -> List<Row> {
  text = io.read_text(file)
  second_file.read_rows(loaded, text) catch e { fail error.other("in the test file: {e}") }
}

fn check_workers(workers: Count, loaded: Dataset) {
  rows = loaded.examples.size
  if workers > rows {
    fail error.other("each worker needs a row, so --workers can be at most {rows}")
  }
}

fn record(examples: [Example], options: Train) -> History {
  // It's the history of a run on these examples, by the clock that was asked for.
  claim if succeeds {
    if options.simulate {
      last history.record_simulated(used, _) returned run
        and identical(used, examples)
        and identical(result, run.history)
    } else {
      last history.record(used, _) returned run
        and identical(used, examples)
        and identical(result, run)
    }
  }

  claim if options.simulate { history.record never called }

  if options.simulate {
    history.record_simulated(examples, options.plan()).history
  } else {
    history.record(examples, options.plan())
  }
}

// Any workers that the recorded run shut out have been warned of, once.
spec fn has_warned_of_shut_out() -> Bool {
  shut_out.warn.calls.size == 1
    and last record returned recorded
    and last shut_out.warn(warned) returned _
    and identical(warned, recorded)
}

// The loaded table's columns have been warned of, once.
spec fn has_warned_of_columns() -> Bool {
  column_warnings.warn.calls.size == 1
    and last load returned loaded
    and last column_warnings.warn(warned) returned _
    and identical(warned, loaded)
}

fn train(table: Path, options: Train) {
  // The model is made of the run's final weights, and the names in the table that it trained on.
  claim before Model.new(named, weights) {
    (last load returned loaded and identical(loaded, named))
      and last record(examples, _) returned recorded
      and identical(examples, named.examples)
      and recorded.ledger.passes.last() is some(pass)
      and identical(weights, pass.parameters.weights)
  }

  // The table is scaled exactly when that was asked for.
  claim before load(_, _, is_scaled) { is_scaled == options.scale }

  // Its doubtful columns are warned of once, before the run.
  claim before record(_, _) { has_warned_of_columns() }
  claim column_warnings.warn.calls.size <= 1

  // The report is of that run and that model.
  claim before report.render(run, shown) {
    (last record returned recorded and identical(run, recorded))
      and last Model.new returned made
      and identical(shown, made)
  }

  // The model that's saved is the one that's reported, and it's never saved over the table.
  claim before io.save(path, saved, _) {
    io.is_same_file(path, table) returned false
      and last report.render(_, shown) returned _
      and last Model.encode(written) returned text
      and identical(written, shown)
      and saved == text.bytes
  }

  // Nothing hides a failed save. `with_stdout` would, since it ends the program at a closed pipe.
  claim every io.save failed problem { fails io.Error(reported) and reported == problem }
  claim before io.with_stdout(_) { io.save never failed }

  // Shut-out workers are warned of once, before anything that could end the program.
  claim before io.save(_, _, _) { has_warned_of_shut_out() }
  claim before io.with_stdout(_) { has_warned_of_shut_out() }
  claim before io.write_stdout(_) { has_warned_of_shut_out() }
  claim if succeeds { has_warned_of_shut_out() }
  claim shut_out.warn.calls.size <= 1

  claim never uses files except [files.read, io.save]

  out = options.out?.path()
  if out is some(path) and io.is_same_file(path, table) {
    fail error.other("--out would overwrite the table")
  }

  loaded = load(table, options.label, options.scale)
  check_workers(options.workers, loaded)
  column_warnings.warn(loaded)

  recorded = record(loaded.examples, options)
  trained = Model(loaded, recorded.final_parameters().weights)
  text = report.render(recorded, trained)

  // This comes first, since a failed save or a closed pipe ends the run.
  shut_out.warn(recorded)

  // A real run can't be repeated exactly, so neither a closed pipe nor a failed save may lose the
  // weights.
  if out is some(path) {
    io.save(path, trained.encode()) catch e {
      io.write_stdout(text) catch lost {
        if lost.reason is not :closed { Log.line("stale: {lost}") }
      }

      fail e
    }
  }

  io.with_stdout(add => add(text))
}

fn run_sweep(table: Path, options: Sweep) {
  // Nothing is printed until the table, the counts of workers and the test file have passed.
  claim before io.with_stdout(_) {
    dataset.read_labeled returned _
      and (every workers in options.workers.items { check_workers(workers, _) returned _ })
      and (options.test_file is none or second_file.read_rows returned _)
  }

  // Every run is on that one table, which is scaled exactly when that was asked for.
  claim before load(_, _, is_scaled) { is_scaled == options.scale }
  claim before Study.line(_, _, used, _) { last load returned loaded and identical(used, loaded) }

  // Its doubtful columns are warned of once, before the first run.
  claim before Study.line(_, _, _, _) { has_warned_of_columns() }
  claim column_warnings.warn.calls.size <= 1

  // Every run is scored on the test file's rows, which were read with that table's names and
  // scales.
  claim before scoring.score_rows(_, rows) {
    if options.test_file is none {
      rows.is_empty()
    } else {
      last load returned loaded
        and last second_file.read_rows(used, _) returned read
        and identical(used, loaded)
        and identical(rows, read)
    }
  }

  // The files are read and parsed before the first run, and never again.
  claim before io.read_text(_, _) { Study.line never called }
  claim before csv.Reader.next(_) { Study.line never called }

  // A sweep that succeeds had no run that overflowed.
  claim if succeeds { Study.line never failed }

  claim never uses files except [files.read]

  study = options.study()
  loaded = load(table, options.label, options.scale)
  for workers in study.worker_counts { check_workers(workers, loaded) }
  test_rows = if options.test_file is some(file) { load_test_rows(file.path(), loaded) } else { [] }
  column_warnings.warn(loaded)

  // Each line is flushed by itself, so that a long sweep shows how far it has got.
  io.with_stdout(add => add(sweep.header))
  settings = study.settings()
  var overflowed = 0
  for setting in settings {
    line = study.line(setting, loaded, test_rows) catch sweep.Overflow(e) {
      Log.line("stale: {setting}: {e}")
      overflowed += 1
      setting.empty_line()
    }

    io.with_stdout(add => add(line))
  }

  if overflowed > 0 {
    fail error.other("{overflowed} of {settings.size} runs overflowed")
  }
}

// The summary goes to standard error, so that the output is only CSV.
fn score(model_file: Path, table: Path) {
  saved = io.read(model_file)
  trained = Model.decode(saved) catch e {
    fail error.other("{model_file} isn't a saved model: {e}")
  }

  scores = scoring.score(trained, io.read_text(table))
  io.with_stdout(add => add(scoring.to_csv(scores)))
  if scoring.summary(scores) is some(line) { Log.line(line) }
}

fn main() -> u8 {
  command = cli.read<Command>("stale", reject_repeats: true) catch e { return cli.report(e) }
  match command {
    :train(table, options) => train(table.path(), options)
    :sweep(table, options) => run_sweep(table.path(), options)
    :score(model_file, table) => score(model_file.path(), table.path())
  } catch e {
    return io.report(1, "stale: {e}")
  }

  0
}
