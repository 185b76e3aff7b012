// Takes apart what the commands print, for the tests that check one figure against another.

pub type Words = List<Text>

// The rows of a report's tables, without their headings. `total` is the row below the
// stalenesses, and `counts` is the text of the first three tables, as it was printed.
pub data Report {
  counts: Text,
  passes: List<Words>,
  stalenesses: List<Words>,
  total: Words,
  weights: List<Words>,
}

pub fn parse_report(text: Str) -> Report {
  expect not text.contains(" \n")
  tables = text.split_text("\n\n").map(table => table.lines()[1..].map(words))
  [passes, stalenesses, _, weights] = tables else panic("this isn't a report: {text}")
  Report {
    counts: text.cut_text("feature").0,
    passes,
    stalenesses: stalenesses[..stalenesses.size - 1],
    total: stalenesses[stalenesses.size - 1],
    weights,
  }
}

pub fn Report.losses(self) -> List<Text> { @passes.map(pass => pass[4]) }

// The loss at the end of the line that `score` prints on standard error.
pub fn loss_in_summary(summary: Str) -> Text {
  words(summary).last() else panic("there's no summary")
}

pub fn words(text: Str) -> Words { text.words().map(word => "{word}") }
pub fn csv_cells(line: Str) -> List<Text> { line.trim().split(',').map(cell => "{cell}") }
pub fn integer(text: Str) -> Int { text.to_int() else panic("{text} isn't an integer") }
pub fn float(text: Str) -> F64 { text.to_float() else panic("{text} isn't a finite number") }
