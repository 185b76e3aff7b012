// Reads the header and the cells of a CSV table, for a training table and a second file alike.
import csv
import ./blank_lines
import ./scaling { Scale }

pub type Problem =
  | no_rows
  | no_header
  | unnamed_column(number: Int)
  | missing_column(name: Text)
  | blank_line(line: Int)
  | not_a_number(line: Int, column: Text)
  | not_a_label(line: Int, column: Text)

pub Problem is Shown {
  fn text(self) -> LogLine {
    match self {
      :no_rows => "the table has no rows"
      :no_header => "the first row has only numbers, but has to name the columns"
      :unnamed_column(number) => "column {number} has no name"
      :missing_column(name) => "there's no column named {name}"
      :blank_line(line) => "line {line}: a blank line in a table of one column is a missing value"
      :not_a_number(line, column) => "line {line}: column {column} needs a finite number"
      :not_a_label(line, column) => "line {line}: column {column} needs a label of 0 or 1"
    }
  }
}

// The cells of each row of a CSV text, beginning with its header. A blank line isn't a row.
pub spec fn cells_in(text: Str) -> List<List<List<u8>>> {
  csv_cells(blank_lines.with_blanks_empty(text))
}

spec fn csv_cells(text: [u8]) -> List<List<List<u8>>> {
  csv.table_of(csv.without_bom(text, true), ',')
}

// Whether each feature is what the text's row has under its name, scaled by any scale for it.
pub spec fn has_features(
  text: Str,
  row: Int,
  names: [Text],
  scales: [Scale]?,
  features: [F64],
) -> Bool {
  features.size == names.size
    and (scales is not some(known) or known.size == names.size)
    and every at, name in names { has_feature(text, row, name, scales?.get(at), features[at]) }
}

// The same for one feature. The header is row 0, and a constant column's cell may hold anything.
pub spec fn has_feature(text: Str, row: Int, name: Str, scale: Scale?, feature: F64) -> Bool {
  if scale is some(:constant) { return identical(feature, 0.0) }

  cells = cells_in(text)
  0 < row < cells.size and any column in 0..min(cells[0].size, cells[row].size) {
    cells[0][column].trim() == name and reads_as(cells[row][column].trim(), scale, feature)
  }
}

spec fn reads_as(cell: [u8], scale: Scale?, feature: F64) -> Bool {
  cell.size <= Size.max_items()
    and cell.to_float() is some(number)
    and identical(if scale is some(known) { known.apply(number) } else { number }, feature)
}

// The reader has this table's column names, and has read up to the end of this row.
pub spec fn is_after_row(reader: csv.Reader, cells: [List<List<u8>>], row: Int) -> Bool {
  reader.separator_byte() == ','
    and not reader.is_exact()
    and 0 <= row < cells.size
    and cells[row + 1..] == csv.table_of(reader.remaining(), ',')
    and cells[0].size == reader.names.size
    and reader.names.size > 0
    and every column, name in reader.names { name == cells[0][column].trim() }
}

// Reads the header. The text has to have had its blank lines emptied.
pub fn open(text: Str) -> csv.Reader {
  claim if succeeds {
    is_after_row(result, csv_cells(text), 0) and csv.are_nonempty_names_unique(result.names)
  }

  var reader = csv.named_reader(text, ',')
  reader.rename_columns(name => name.trim())
  if reader.names.is_empty() { fail Problem.no_rows }

  // Otherwise a table with no header would quietly lose its first row.
  if reader.names.all(name => name.to_float() is not none) { fail Problem.no_header }

  // The reader would skip it, and every later row would move up by one.
  if reader.names.size == 1 and blank_lines.first_gap(text) is some(line) {
    fail Problem.blank_line(line)
  }

  reader
}

// Reads these columns of the reader's row, each scaled by its own scale if there are `scales`.
pub fn features_at(reader: csv.Reader, columns: [Int], scales: [Scale]?) -> List<F64> {
  require scales is not some(known) or known.size == columns.size

  claim if succeeds {
    result.size == columns.size and every at, column in columns {
      if scales?.get(at) is some(:constant) {
        identical(result[at], 0.0)
      } else {
        0 <= column < reader.row.size
          and reads_as(reader.row[column].bytes.trim(), scales?.get(at), result[at])
      }
    }
  }

  // Every row of a table may be kept, so the list is made with no room to spare.
  var features = List.filled(columns.size, 0.0)
  for at, column in columns {
    features[at] = match scales?.get(at) {
      none => number_at(reader, column)
      some(:constant) => 0.0
      some(scale) => scale.apply(number_at(reader, column))
    }
  }

  features
}

fn number_at(reader: csv.Reader, column: Int) -> F64 {
  reader.row[column].trim().to_float()
    else fail Problem.not_a_number(reader.line, reader.names[column])
}

// A cell that's empty or only spaces means that the label isn't known.
pub fn known_label_at(reader: csv.Reader, column: Int) -> Bool? {
  if reader.row[column].bytes.all(byte => byte == ' ') { none } else { label_at(reader, column) }
}

pub fn label_at(reader: csv.Reader, column: Int) -> Bool {
  number = reader.row[column].trim().to_float()
  if number != 0.0 and number != 1.0 { fail Problem.not_a_label(reader.line, reader.names[column]) }
  number == 1.0
}
