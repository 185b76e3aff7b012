// Reads a table that's to be scored, by the names and the scales of the one that was trained on.
import ./blank_lines
import ./csv_table { Problem, cells_in, has_features, is_after_row }
import ./dataset { Dataset }
import ./scaling { Scale }

// `line` is where the row begins in the text.
pub data Row { line: Int, features: List<F64>, label: Bool? }

// Passes `visit` each row and its number, from 1. It has its features in the order of
// `feature_names`, scaled if there are `scales`, and its label if that's known. Other columns may
// hold anything, and so may one whose scale is constant.
pub fn each_row<E>(
  text: Str,
  feature_names: [Text],
  scales: [Scale]?,
  label_name: Str,
  visit: fn(Int, Row) fails E,
) {
  require scales is not some(known) or known.size == feature_names.size

  emptied = blank_lines.emptied(text)
  var reader = csv_table.open(emptied else text)
  var columns = Map<Text, Int>()
  for column, name in reader.names {
    invariant every known, at in columns {
      0 <= at < reader.names.size and reader.names[at] == known
    }

    columns[name] = column
  }

  feature_columns =
    feature_names.map(name => columns.get(name) else fail Problem.missing_column(name))
  label_column = columns.get(label_name)
  prove feature_columns.size == feature_names.size and every at, column in feature_columns {
    0 <= column < reader.names.size and reader.names[column] == feature_names[at]
  }

  var rows_read = 0
  while reader.next() {
    invariant is_after_row(reader, cells_in(text), rows_read)

    rows_read += 1
    features = csv_table.features_at(reader, feature_columns, scales)
    prove has_features(text, rows_read, feature_names, scales, features)

    label = if label_column is some(column) {
      csv_table.known_label_at(reader, column)
    } else {
      none
    }

    visit(rows_read, Row { line: reader.line, features, label })
  }
}

// Reads the text as `score` would, with the model of any run on this table. A number that overflows
// as it's scaled is kept, and makes its row too large to score.
pub fn read_rows(table: Dataset, text: Str) -> List<Row> {
  // Every row is kept, with each feature from its own column, scaled by any scale that the table
  // has.
  claim if succeeds {
    result.size == cells_in(text).size - 1 and every at, row in result {
      has_features(text, at + 1, table.feature_names, table.scales(), row.features)
    }
  }

  var rows = List<Row>()
  each_row(text, table.feature_names, table.scales(), table.label, (number, row) => {
    invariant rows.size + 1 == number

    rows.push(row)
  })

  rows
}
