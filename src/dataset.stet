// Reads a CSV table of numeric features, whose first row names its columns.
import csv
import ./logistic { Example }

pub data Dataset { label: Text, feature_names: List<Text>, examples: List<Example> }

pub type Problem =
  | no_rows
  | no_header
  | unnamed_column(number: Int)
  | missing_column(name: Text)
  | not_a_number(line: Int, column: Text)
  | not_a_label(line: Int, column: Text)

pub Problem is Shown {
  fn text(self) -> LogLine {
    match self {
      :no_rows => "the table has no rows"
      :no_header => "the first row has only numbers, but has to name the columns"
      :unnamed_column(number) => "column {number} has no name"
      :missing_column(name) => "there's no column named {name}"
      :not_a_number(line, column) => "line {line}: column {column} needs a finite number"
      :not_a_label(line, column) => "line {line}: column {column} needs a label of 0 or 1"
    }
  }
}

// The label is in the column with this name, or else in the last. All the others are features.
pub fn read_labeled(text: Str, label_name: Str?) -> Dataset {
  var reader = open(text)
  names = copy reader.names
  if names.find_where(name => name.is_empty()) is some(column) {
    fail Problem.unnamed_column(column + 1)
  }

  label_column = match label_name {
    some(name) => names.find_where(other => other == name) else fail Problem.missing_column(name)
    none => names.size - 1
  }

  feature_columns = List.filled_by(names.size, column => column).filter(at => at != label_column)
  var examples = List<Example>()
  while reader.next() {
    examples.push(Example {
      features: feature_columns.map(column => number_at(reader, column)),
      is_positive: label_at(reader, label_column),
    })
  }

  if examples.is_empty() { fail Problem.no_rows }
  feature_names = feature_columns.map(column => names[column])
  Dataset { label: names[label_column], feature_names, examples }
}

// Passes `visit` each row's line number, its features in the order of `feature_names`, and its
// label if the table has that column. Other columns may hold anything.
pub fn each_row<E>(
  text: Str,
  feature_names: [Text],
  label_name: Str,
  visit: fn(Int, [F64], Bool?) fails E,
) {
  var reader = open(text)
  var columns = Map<Text, Int>()
  for column, name in reader.names { columns[name] = column }
  feature_columns =
    feature_names.map(name => columns.get(name) else fail Problem.missing_column(name))
  label_column = columns.get(label_name)
  while reader.next() {
    features = feature_columns.map(column => number_at(reader, column))
    label = if label_column is some(column) { label_at(reader, column) } else { none }
    visit(reader.line, features, label)
  }
}

fn open(text: Str) -> csv.Reader {
  var reader = csv.named_reader(text, ',')
  reader.rename_columns(name => name.trim())
  if reader.names.is_empty() { fail Problem.no_rows }

  // Otherwise a table with no header would quietly lose its first row.
  if reader.names.all(name => name.to_float() is not none) { fail Problem.no_header }
  reader
}

fn number_at(reader: csv.Reader, column: Int) -> F64 {
  reader.row[column].trim().to_float()
    else fail Problem.not_a_number(reader.line, reader.names[column])
}

fn label_at(reader: csv.Reader, column: Int) -> Bool {
  number = reader.row[column].trim().to_float()
  if number != 0.0 and number != 1.0 { fail Problem.not_a_label(reader.line, reader.names[column]) }
  number == 1.0
}
