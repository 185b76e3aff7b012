import csv
import ./csv_table { Problem }
import ./helpers { Blank }
import ./second_file { Row }

test "the label is in the last column, unless another is named" {
  text = "a, b ,c\r\n1,-2.5e1, 0\r\n\r\n0.0,\"4\",1\r\n"
  expect read_labeled(text, none) == Dataset {
    label: "c",
    feature_names: ["a", "b"],
    examples: [
      Example { features: [1.0, -25.0], is_positive: false },
      Example { features: [0.0, 4.0], is_positive: true },
    ],
  }

  expect read_labeled(text, "a") == Dataset {
    label: "a",
    feature_names: ["b", "c"],
    examples: [
      Example { features: [-25.0, 0.0], is_positive: true },
      Example { features: [4.0, 1.0], is_positive: false },
    ],
  }
}

test "a feature has to be a finite number" {
  cell = each("", "two", "nan", "inf", "1e999")
  expect read_labeled("x,y\n1,1\n{cell},1\n", none) fails Problem.not_a_number(3, "x")
}

test "a label has to be 0 or 1" {
  cell = each("", " ", "yes", "-1", "2", "0.5")
  expect read_labeled("x,y\n1,{cell}\n", none) fails Problem.not_a_label(2, "y")
}

test "a table of the wrong shape is refused" {
  expect read_labeled("", none) fails Problem.no_rows
  expect read_labeled("x,y\n", none) fails Problem.no_rows
  expect read_labeled("2.5,1\n3,0\n", none) fails Problem.no_header
  expect read_labeled(",x,y\n0,1,1\n", none) fails Problem.unnamed_column(1)
  expect read_labeled("x,y\n1,1\n", "z") fails Problem.missing_column("z")
  expect read_labeled("x, x,y\n1,1,1\n", none) fails csv.ParseError { kind: :duplicate_column, .. }
  expect read_labeled("x,y\n1\n", none) fails csv.ParseError { line: 2, kind: :wrong_cell_count }
}

test "some of the columns may be named by numbers" {
  expect read_labeled("0,1,y\n5,6,1\n", none).feature_names == ["0", "1"]
}

data SpacedRow { above: List<Blank>, feature: i8, is_positive: Bool }

test "blank lines never change a wider table's rows, but count as lines" (
  above_header: List<Blank>,
  first: SpacedRow,
  others: List<SpacedRow>,
  below: List<Blank>,
  has_mark: Bool,
) {
  ending = each("\n", "\r\n")

  // The second name only seems to have a blank line, since that's inside quotes.
  name = each("x", "a\"{ending} \t{ending}b")
  heading = if name == "x" { name } else { "\"{name.replace("\"", "\"\"")}\"" }

  var lines: List<Text> = above_header.map(blank => blank.text), expected = List<Row>()
  for line in "{heading},y".lines() { lines.push(line) }
  for row in [first] + others {
    for blank in row.above { lines.push(blank.text) }
    lines.push("{row.feature},{Int(row.is_positive)}")
    expected.push(Row { line: lines.size, features: [F64(row.feature)], label: row.is_positive })
  }

  for blank in below { lines.push(blank.text) }
  text = (if has_mark { "\u{feff}" } else { "" }) + lines.join(ending)

  expect read_labeled(text, none) == Dataset {
    label: "y",
    feature_names: [name],
    examples: expected.map(row => Example {
      features: row.features,
      is_positive: row.label == true,
    }),
  }

  var visited = List<Row>()
  second_file.each_row(text, [name], none, "y", (number, row) => {
    visited.push(row)
    expect number == visited.size
  })

  expect visited == expected
}

test "a quoted cell of spaces isn't a blank line" {
  line = each("\"\"", "\" \"")
  expect read_labeled("x,y\n \n{line}\n1,1\n", none) fails csv.ParseError {
    line: 3,
    kind: :wrong_cell_count,
  }
}
