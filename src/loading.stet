// What `train` and `sweep` both do with their table before any run.
import error
import io
import ./column_warnings
import ./dataset { Dataset }
import ./plan { Count }
import ./scaled_dataset

pub fn load(table: Path, label: Str?, is_scaled: Bool) -> Dataset {
  // It's the table that was read, and it's scaled exactly when that was asked for.
  claim if succeeds {
    last dataset.read_labeled returned read
      and if is_scaled {
        last scaled_dataset.scaled(given) returned made
          and identical(given, read)
          and identical(result, made)
      } else {
        identical(result, read)
      }
  }

  read = dataset.read_labeled(io.read_text(table), label)
  if is_scaled { scaled_dataset.scaled(read) } else { read }
}

pub fn check_workers(workers: Count, loaded: Dataset) {
  rows = loaded.examples.size
  if workers > rows {
    fail error.other("each worker needs a row, so --workers can be at most {rows}")
  }
}

// The loaded table's columns have been warned of, once.
pub spec fn has_warned_of_columns() -> Bool {
  column_warnings.warn.calls.size == 1
    and last load returned loaded
    and last column_warnings.warn(warned) returned _
    and identical(warned, loaded)
}
