// Warns of the columns of a scaled table that are constant or barely vary.
import ./dataset { Dataset }
import ./scaling { Doubt }

pub fn warn(table: Dataset) {
  // Each feature that has a doubt gets one warning, in order, with its own name and that doubt.
  spec columns = table.measured else []
  spec doubted = range_list(0, columns.size).filter(at => columns[at].doubt is not none)
  claim print.calls.size == doubted.size
  claim before print(name, doubt) {
    doubted.get(print.calls.size) is some(at)
      and table.feature_names.get(at) == name
      and columns[at].doubt == doubt
  }

  measured = table.measured else return
  for at, column in measured {
    if column.doubt is some(doubt) { print(table.feature_names[at], doubt) }
  }
}

fn print(name: Str, doubt: Doubt) {
  claim Log.line.calls.size == 1

  Log.line("stale: warning: column {name} {doubt.message}")
}
