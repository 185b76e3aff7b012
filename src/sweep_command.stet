// The command `sweep`, which prints a line of CSV for each of many simulated runs.
import csv
import error
import io
import ./column_warnings
import ./dataset { Dataset }
import ./loading { check_workers, has_warned_of_columns, load }
import ./options { Sweep }
import ./scoring
import ./second_file { Row }
import ./sweep { Figures, Study }
import ./sweep_csv

pub fn run(table: Path, options: Sweep) {
  // Nothing is printed until the table, the counts of workers and the test file have passed.
  claim before io.with_stdout(_) {
    dataset.read_labeled returned _
      and (every workers in options.workers.items { check_workers(workers, _) returned _ })
      and (options.test_file is none or second_file.read_rows returned _)
  }

  // Every run is on that one table, which is scaled exactly when that was asked for.
  claim before load(_, _, is_scaled) { is_scaled == options.scale }
  claim before Study.run(_, _, used, _) { last load returned loaded and identical(used, loaded) }

  // Its doubtful columns are warned of once, before the first run.
  claim before Study.run(_, _, _, _) { has_warned_of_columns() }
  claim column_warnings.warn.calls.size <= 1

  // Every run is scored on the test file's rows, which were read with that table's names and
  // scales.
  claim before scoring.score_rows(_, rows) {
    if options.test_file is none {
      rows.is_empty()
    } else {
      last load returned loaded
        and last second_file.read_rows(used, _) returned read
        and identical(used, loaded)
        and identical(rows, read)
    }
  }

  // The files are read and parsed before the first run, and never again.
  claim before io.read_text(_, _) { Study.run never called }
  claim before csv.Reader.next(_) { Study.run never called }

  // A sweep that succeeds had no run that overflowed.
  claim if succeeds { Study.run never failed }

  claim never uses files except [files.read]

  study = options.study()
  loaded = load(table, options.label, options.scale)
  for workers in study.worker_counts { check_workers(workers, loaded) }
  test_rows = if options.test_file is some(file) { load_test_rows(file.path(), loaded) } else { [] }
  column_warnings.warn(loaded)

  // Each line is flushed by itself, so that a long sweep shows how far it has got.
  io.with_stdout(add => add(sweep_csv.header()))
  settings = study.settings()
  var overflowed = 0
  for setting in settings {
    figures: Figures? = study.run(setting, loaded, test_rows) catch sweep.Overflow(e) {
      Log.line("stale: {setting}: {e}")
      overflowed += 1
      none
    }

    io.with_stdout(add => add(sweep_csv.line(setting, figures)))
  }

  if overflowed > 0 {
    fail error.other("{overflowed} of {settings.size} runs overflowed")
  }
}

fn load_test_rows(file: Path, loaded: Dataset) -> List<Row> {
  text = io.read_text(file)
  second_file.read_rows(loaded, text) catch e { fail error.other("in the test file: {e}") }
}
