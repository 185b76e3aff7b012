// The CSV that a sweep prints, which has a line for each run.
import ./schedule { Time }
import ./sweep { Figures, Setting }

// The columns, in order, by their names in the header.
type Column =
  | step
  | workers
  | bound
  | accepted
  | rejected
  | staleness
  | unused_rows
  | seconds
  | loss
  | target_pass
  | target_seconds
  | test_loss

pub fn header() -> Text { Column.all.map(column => column.name).join(",") + "\n" }

// A run that overflowed has no figures.
pub fn line(setting: Setting, figures: Figures?) -> Text uses nothing {
  var text = ""
  for at, column in Column.all {
    if at > 0 { text.push(',') }
    column.add_cell(edit text, setting, figures)
  }

  text + "\n"
}

// Adds nothing if the run has no such figure.
fn Column.add_cell(self, edit text: Text, setting: Setting, figures: Figures?) {
  match self {
    :step => text.add("{setting.step}")
    :workers => text.add_int(setting.workers)
    :bound => text.add(setting.bound_name())
    :accepted => text.add_int(figures?.accepted else return)
    :rejected => text.add_int(figures?.rejected else return)
    :staleness => text.add(figures?.staleness.to_fixed(6) else return)
    :unused_rows => text.add_int(figures?.unused_rows else return)
    :seconds => text.add(seconds(figures?.time else return))
    :loss => text.add(figures?.loss.to_fixed(6) else return)
    :target_pass => text.add_int(figures?.reached?.pass else return)
    :target_seconds => text.add(seconds(figures?.reached?.time else return))
    :test_loss => text.add(figures?.test_loss?.to_fixed(6) else return)
  }
}

// A float would lose the microseconds of a long run.
fn seconds(time: Time) -> Text { "{time / 1_000_000}.{Int(time % 1_000_000).zero_pad(6)}" }
