// The text that a run prints.
import unicode
import ./history { History }
import ./ledger { Entry, Ledger, Tally }
import ./model { Model }

// One row of a printed table.
type Cells = List<Text>

pub fn render(history: History, model: Model) -> Text {
  sections = [
    number_table(["pass", "accepted", "rejected", "version", "loss"], pass_rows(history)),
    number_table(["staleness", "accepted", "rejected"], staleness_rows(history.ledger)),
    number_table(["worker", "accepted", "rejected"], worker_rows(history.ledger)),
    weight_table(model),
  ]
  sections.join("\n")
}

// The row has this heading, and then how many of these gradients were applied, and how many
// weren't.
spec fn shows(row: [Text], heading: [u8], entries: [Entry]) -> Bool {
  row.size >= 3
    and row[0] == heading
    and row[1] == signed_decimal(entries.count(entry => entry.verdict.outcome is :applied))
    and row[2] == signed_decimal(entries.count(entry => entry.verdict.outcome is not :applied))
}

fn pass_rows(history: History) -> List<Cells> {
  spec entries = history.ledger.entries
  spec workers = history.ledger.by_worker.size
  claim result.size == entries.size / workers
  claim every at, row in result {
    shows(row, signed_decimal(at + 1), entries[at * workers..(at + 1) * workers])
  }

  List.filled_by(history.ledger.passes.size, at => {
    pass = history.ledger.passes[at]
    state: Cells = ["{pass.parameters.version}", history.losses[at].to_fixed(6)]
    tally_row("{at + 1}", pass.tally) + state
  })
}

fn staleness_rows(counted: Ledger) -> List<Cells> {
  claim if counted.stalenesses() returns stalenesses {
    result.size == stalenesses.size + 1
      and shows(result[stalenesses.size], "total", counted.entries)
      and every at, staleness in stalenesses {
        shows(
          result[at],
          signed_decimal(staleness),
          counted.entries.filter(entry => entry.verdict.staleness == staleness),
        )
      }
  }

  var rows = counted.stalenesses()
    .map(staleness => tally_row("{staleness}", counted.by_staleness[staleness]))
  rows.push(tally_row("total", counted.total))
  rows
}

fn worker_rows(counted: Ledger) -> List<Cells> {
  claim result.size == counted.by_worker.size
  claim every worker, row in result {
    shows(row, signed_decimal(worker + 1), counted.entries.filter(entry => entry.worker == worker))
  }

  List.filled_by(
    counted.by_worker.size,
    worker => tally_row("{worker + 1}", counted.by_worker[worker]),
  )
}

// The numbers have all their digits, since a feature with large values has a tiny weight.
fn weight_table(model: Model) -> Text {
  var header: Cells = ["feature", "weight"]
  if model.scales is not none { header.extend(["mean", "deviation"]) }
  var rows: List<Cells> = [header]
  for name, weight in model.weights { rows.push(weight_row(model, name, weight)) }
  rows.push(["(bias)", "{model.bias}"])
  unicode.format_table(rows, [])
}

fn weight_row(model: Model, name: Str, weight: F64) -> Cells {
  if model.scales is some(scales) and scales[name] is :varying(spread) {
    [name, "{weight}", "{spread.mean_in_own_units()}", "{spread.deviation_in_own_units()}"]
  } else {
    [name, "{weight}"]
  }
}

fn tally_row(heading: Str, tally: Tally) -> Cells {
  [heading, "{tally.accepted}", "{tally.rejected}"]
}

fn number_table(header: Cells, take rows: List<Cells>) -> Text {
  rows.insert(0, header)
  unicode.format_table(rows, List.filled(header.size, unicode.Align.right))
}
