import ./csv_table { Problem }
import ./helpers { Blank }
import ./scaling

fn sample_model() -> Model {
  Model { label: "y", weights: Map.of_pairs([("a", 2.0), ("b", -0.5)]), bias: 1.0 }
}

test "each weight goes with its own column, in any order" (a: i8, b: i8) {
  text = each("a,b\n{a},{b}\n", "b,note,a\n{b},hello,{a}\n")
  expect score(sample_model(), text)
    == [Score { margin: 2.0 * F64(a) - 0.5 * F64(b) + 1.0, label: none }]
}

test "even odds are predicted as 1" {
  expect to_csv(score(sample_model(), "a,b\n0,2\n")) == "row,probability,prediction\n1,0.500000,1\n"
}

test "odds that are just below even are predicted as 0" {
  expect to_csv([Score { margin: -1e-9, label: none }])
    == "row,probability,prediction\n1,0.500000,0\n"
}

test "a table with no rows has no scores and no summary" {
  scores = score(sample_model(), "a,b,y\n")
  expect scores.is_empty() and summary(scores) is none
}

test "a label column is checked if it's there" {
  cell = each("2", "?", " ? ", "\t")
  expect score(sample_model(), "a,b,y\n0,0,{cell}\n") fails Problem.not_a_label(2, "y")
}

test "a row whose label isn't known still needs its features" {
  expect score(sample_model(), "a,b,y\n{each("0,,", ",,")}\n") fails Problem.not_a_number(2, _)
}

data LabeledRow { a: i8, b: i8, label: Bool, is_blanked: Bool }

// `blank` stands in for the labels that are blanked, unless it's none.
fn table_of(rows: [LabeledRow], blank: Str?) -> Text {
  var text = "a,y,b\n"
  for row in rows {
    label = if row.is_blanked and blank is some(cell) { "{cell}" } else { "{Int(row.label)}" }
    text.add("{row.a},{label},{row.b}\n")
  }

  text
}

test "blanking labels changes no score, and takes just those rows out of the summary" (
  rows: List<LabeledRow>,
) {
  scores = score(sample_model(), table_of(rows, each("", "   ", "\"\"", "\" \"")))
  expect to_csv(scores) == to_csv(score(sample_model(), table_of(rows, none)))

  others = score(sample_model(), table_of(rows.filter(row => not row.is_blanked), none))
  expect summary(scores).map(line => "{line}") == summary(others).map(line => "{line}")
}

test "the mean loss is finite even if the losses' total isn't" {
  worst = Score { margin: F64.max_value(), label: false }
  expect "{summary([worst, worst, worst]) else panic("the rows have labels")}"
    == "0 of 3 predictions are right, and the loss is {F64.max_value().to_fixed(6)}"
}

type Line = number(i8) | blank(Blank)

// The scores are pasted beside the table, so each has to be on the line of its own number.
test "a table of one column is scored line for line, or refused at its first gap" (
  first_lines: List<Line>,
  last: i8,
  is_quoted: Bool,
) {
  ending = each("\n", "\r\n")
  lines = first_lines + [Line.number(last)]
  var text = "x"
  for line in lines {
    text.add(ending)
    match line {
      :number(number) => text.add(if is_quoted { "\"{number}\"" } else { "{number}" })
      :blank(blank) => text.add(blank.text)
    }
  }

  scores = score(
    Model { label: "y", weights: Map.of_pairs([("x", 1.0)]), bias: 0.0 },
    text,
  ) catch e {
    gap = lines.find_where(line => line is :blank(_)) else panic("a full table was refused")
    expect "{e}".starts_with("line {gap + 2}:")
    return
  }

  expect scores.size == lines.size
  for at, line in lines {
    expect line is :number(number) and scores[at].margin == F64(number)
  }
}

// Column a has a mean of 12 and a deviation of 2, and b is constant.
fn scaled_model() -> Model {
  scales: Map<Text, scaling.Scale> =
    Map.of_pairs([("b", :constant), ("a", scaling.measure([10.0, 14.0]))])
  Model { ..sample_model(), scales }
}

test "each number is scaled by its own column's scale, whatever the other rows hold" (
  rows: List<(i8, i8)>,
) {
  text = "b,a\n" + rows.map(((a, b)) => "{b}e305,{a}\n").join("")
  expect score(scaled_model(), text).map(scored => scored.margin)
    == rows.map(((a, _)) => 2.0 * (F64(a) - 12.0) / 2.0 + 1.0)
}

test "a number that overflows as it's scaled is too large to score" {
  scales: Map<Text, scaling.Scale> = Map.of_pairs([("x", scaling.measure([1e-200, 3e-200]))])
  model = Model { label: "y", weights: Map.of_pairs([("x", each(1.0, 0.0))]), bias: 0.0, scales }
  expect score(model, "x\n1e100\n1e200\n") fails TooLarge { line: 3 }
}
