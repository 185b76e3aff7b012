// The text that a run prints.
import unicode
import ./history { History }
import ./ledger { Tally }
import ./model { Model }

pub fn render(history: History, model: Model) -> Text {
  sections = [
    pass_table(history),
    staleness_table(history),
    worker_table(history),
    weight_table(model),
  ]
  sections.join("\n")
}

fn pass_table(history: History) -> Text {
  var rows: List<List<Text>> = [["pass", "accepted", "rejected", "version", "loss"]]
  for at, pass in history.ledger.passes {
    state: List<Text> = ["{pass.parameters.version}", history.losses[at].to_fixed(6)]
    rows.push(tally_row("{at + 1}", pass.tally) + state)
  }

  number_table(rows)
}

fn staleness_table(history: History) -> Text {
  var rows: List<List<Text>> = [["staleness", "accepted", "rejected"]], total = Tally {}
  for entry in history.ledger.by_staleness.entry_list().sorted_by(entry => entry.key) {
    rows.push(tally_row("{entry.key}", entry.value))
    total.accepted += entry.value.accepted
    total.rejected += entry.value.rejected
  }

  rows.push(tally_row("total", total))
  number_table(rows)
}

fn worker_table(history: History) -> Text {
  var rows: List<List<Text>> = [["worker", "accepted", "rejected"]]
  for worker, tally in history.ledger.by_worker { rows.push(tally_row("{worker + 1}", tally)) }
  number_table(rows)
}

// The weights have all their digits, since a feature with large values has a tiny one.
fn weight_table(model: Model) -> Text {
  var rows: List<List<Text>> = [["feature", "weight"]]
  for name, weight in model.weights { rows.push([name, "{weight}"]) }
  rows.push(["(bias)", "{model.bias}"])
  unicode.format_table(rows, [])
}

fn tally_row(heading: Str, tally: Tally) -> List<Text> {
  [heading, "{tally.accepted}", "{tally.rejected}"]
}

fn number_table(rows: [List<Text>]) -> Text {
  unicode.format_table(rows, List.filled(rows[0].size, unicode.Align.right))
}
