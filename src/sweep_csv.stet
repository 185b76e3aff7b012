// The CSV that a sweep prints, which has a line for each run.
import ./schedule { Time }
import ./sweep { Figures, Setting }

// The columns, in order, by their names in the header.
type Column =
  | step
  | workers
  | bound
  | accepted
  | rejected
  | staleness
  | unused_rows
  | seconds
  | loss
  | target_pass
  | target_seconds
  | test_loss

pub fn header() -> Text { Column.all.map(column => column.name).join(",") + "\n" }

// A run that overflowed has no figures.
pub fn line(setting: Setting, figures: Figures?) -> Text uses nothing {
  Column.all.map(column => column.cell(setting, figures) else "").join(",") + "\n"
}

// Returns none for a cell that's left empty.
fn Column.cell(self, setting: Setting, figures: Figures?) -> Text? {
  match self {
    :step => "{setting.step}"
    :workers => "{setting.workers}"
    :bound => setting.bound_name()
    :accepted => "{try figures?.accepted}"
    :rejected => "{try figures?.rejected}"
    :staleness => figures?.staleness.to_fixed(6)
    :unused_rows => "{try figures?.unused_rows}"
    :seconds => seconds(try figures?.time)
    :loss => figures?.loss.to_fixed(6)
    :target_pass => "{try figures?.reached?.pass}"
    :target_seconds => seconds(try figures?.reached?.time)
    :test_loss => figures?.test_loss?.to_fixed(6)
  }
}

// A float would lose the microseconds of a long run.
fn seconds(time: Time) -> Text { "{time / 1_000_000}.{Int(time % 1_000_000).zero_pad(6)}" }
