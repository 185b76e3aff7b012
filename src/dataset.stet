// Reads a CSV table of numeric features, whose first row names its columns.
import csv
import ./blank_lines
import ./csv_table { Problem }
import ./logistic { Example }
import ./scaling { Measured, Scale }

// If the examples have been scaled, `measured` has what was found of each feature's column.
pub data Dataset {
  label: Text,
  feature_names: List<Text>,
  examples: List<Example>,
  measured: List<Measured>? = none,
}

// Each feature's scale, or none if the examples haven't been scaled.
pub fn Dataset.scales(self) -> List<Scale>? {
  claim match @measured {
    some(columns) => result is some(scales)
      and scales.size == columns.size
      and every at, column in columns { identical(scales[at], column.scale) }
    none => result is none
  }

  (try @measured).map(column => column.scale)
}

pub spec fn are_distinct(names: [Text]) -> Bool {
  every later in 0..names.size {
    every earlier in 0..later { names[earlier] != names[later] }
  }
}

// The label is in the column with this name, or else in the last. All the others are features.
pub fn read_labeled(text: Str, label_name: Str?) -> Dataset {
  // Every row becomes one example, whose features come from the columns that they're named for.
  claim if succeeds {
    result.examples.size == csv_table.cells_in(text).size - 1
      and every at, example in result.examples {
        csv_table.has_features(text, at + 1, result.feature_names, none, example.features)
      }
  }

  claim if succeeds { result.measured is none }

  // Each column but the label's is one feature.
  claim if succeeds {
    result.feature_names.size == csv_table.cells_in(text)[0].size - 1
      and are_distinct(result.feature_names)
      and not result.feature_names.has(result.label)
  }

  emptied = blank_lines.emptied(text)
  var reader = csv_table.open(emptied else text)
  names = copy reader.names
  if names.find_where(name => name.is_empty()) is some(column) {
    fail Problem.unnamed_column(column + 1)
  }

  label_column = match label_name {
    some(name) => names.find_where(other => other == name) else fail Problem.missing_column(name)
    none => names.size - 1
  }

  feature_columns = List.filled_by(names.size, column => column).filter(at => at != label_column)
  feature_names = feature_columns.map(column => names[column])

  // Without this step, the claim about the number of features takes a long search.
  prove feature_names.size == names.size - 1

  var examples = List<Example>()
  while reader.next() {
    // Each row that has been read is one example.
    invariant csv_table.is_after_row(reader, csv_table.cells_in(text), examples.size)

    // Each of those has its own row's features.
    invariant every at, example in examples {
      csv_table.has_features(text, at + 1, feature_names, none, example.features)
    }

    examples.push(Example {
      features: csv_table.features_at(reader, feature_columns, none),
      is_positive: csv_table.label_at(reader, label_column),
    })
  }

  if examples.is_empty() { fail Problem.no_rows }
  Dataset { label: names[label_column], feature_names, examples }
}

// Scales each feature by the mean and the deviation of its whole column.
pub fn scaled(take table: Dataset) -> Dataset {
  require table.measured is none

  // Each scale and each doubt comes from its own column, in every row.
  claim result.measured is some(columns)
    and columns.size == (old table).feature_names.size
    and every at, column in columns {
      if measure_column((old table).examples, at) returns found { identical(column, found) }
    }

  // The names and the rows stay as they were, but for each number, which gets its column's scale.
  claim result.label == (old table).label
    and identical(result.feature_names, (old table).feature_names)
  claim result.examples.size == (old table).examples.size
  claim result.measured is some(columns) and every row, example in result.examples {
    is_scaled_from(example, (old table).examples[row], columns)
  }

  measured = List.filled_by(table.feature_names.size, at => measure_column(table.examples, at))
  var examples = take table.examples
  for edit example in examples { scale_example(edit example, measured) }
  Dataset { label: table.label, feature_names: table.feature_names, examples, measured }
}

fn measure_column(examples: [Example], at: Int) -> Measured {
  claim last scaling.measure(column) returned measured
    and identical(result.scale, measured)
    and column.size == examples.size
    and every row, example in examples {
      example.features.get(at) is some(number) and identical(column[row], number)
    }

  // The doubt is about those same numbers, and that scale.
  claim last scaling.measure(column) returned measured
    and last scaling.doubt_about(checked, scale) returned doubt
    and identical(checked, column)
    and identical(scale, measured)
    and result.doubt == doubt

  numbers = examples.map(example => example.features[at])
  scale = scaling.measure(numbers)
  Measured { scale, doubt: scaling.doubt_about(numbers, scale) }
}

spec fn is_scaled_from(example: Example, original: Example, columns: [Measured]) -> Bool {
  example.is_positive == original.is_positive
    and example.features.size == columns.size
    and original.features.size == columns.size
    and every at, column in columns {
      identical(example.features[at], column.scale.apply(original.features[at]))
    }
}

fn scale_example(edit example: Example, columns: [Measured]) {
  require example.features.size == columns.size

  claim is_scaled_from(example, old example, columns)

  for at, column in columns {
    example.features[at] = column.scale.apply(example.features[at])
  }
}

// `line` is where the row begins in the text.
pub data Row { line: Int, features: List<F64>, label: Bool? }

// Passes `visit` each row and its number, from 1. It has its features in the order of
// `feature_names`, scaled if there are `scales`, and its label if that's known. Other columns may
// hold anything, and so may one whose scale is constant.
pub fn each_row<E>(
  text: Str,
  feature_names: [Text],
  scales: [Scale]?,
  label_name: Str,
  visit: fn(Int, Row) fails E,
) {
  require scales is not some(known) or known.size == feature_names.size

  emptied = blank_lines.emptied(text)
  var reader = csv_table.open(emptied else text)
  var columns = Map<Text, Int>()
  for column, name in reader.names {
    invariant every known, at in columns {
      0 <= at < reader.names.size and reader.names[at] == known
    }

    columns[name] = column
  }

  feature_columns =
    feature_names.map(name => columns.get(name) else fail Problem.missing_column(name))
  label_column = columns.get(label_name)
  prove feature_columns.size == feature_names.size and every at, column in feature_columns {
    0 <= column < reader.names.size and reader.names[column] == feature_names[at]
  }

  var rows_read = 0
  while reader.next() {
    invariant csv_table.is_after_row(reader, csv_table.cells_in(text), rows_read)

    rows_read += 1
    features = csv_table.features_at(reader, feature_columns, scales)
    prove csv_table.has_features(text, rows_read, feature_names, scales, features)

    label = if label_column is some(column) {
      csv_table.known_label_at(reader, column)
    } else {
      none
    }

    visit(rows_read, Row { line: reader.line, features, label })
  }
}
