// Scores a second table with a run's final weights.
import math
import parallel
import system
import ./csv_table
import ./logistic
import ./model { Model }
import ./second_file { Row }

pub data Score { margin: F64, label: Bool? }
pub data TooLarge { line: Int }

pub TooLarge is Shown {
  fn text(self) -> LogLine { "line {@line}: the numbers are too large to score" }
}

fn Score.prediction(self) -> Bool { @margin >= 0.0 }

fn Score.loss(self) -> F64? { logistic.loss(@margin, try @label) }

// The margin is the bias, plus each weight times this row's number in the column of the same name.
spec fn is_margin_of(model: Model, text: Str, row: Int, margin: F64) -> Bool {
  any features: List<F64> {
    are_features_of(model, text, row, features)
      and identical(margin, math.dot(model.weights.values(), features) + model.bias)
  }
}

// If the model has scales, each number is first scaled by the one under its column's name.
spec fn are_features_of(model: Model, text: Str, row: Int, features: [F64]) -> Bool {
  names = model.weights.keys()
  features.size == names.size and every at, name in names {
    csv_table.has_feature(text, row, name, model.scales?.get(name), features[at])
  }
}

pub fn score(model: Model, text: Str) -> List<Score> {
  // Every row gets one score, in which each weight meets the number in its own column.
  claim if succeeds {
    result.size == csv_table.cells_in(text).size - 1
      and every at, scored in result { is_margin_of(model, text, at + 1, scored.margin) }
  }

  weights = model.weights.values() + [model.bias]
  scales = model.scales.map(by_name => model.weights.keys().map(name => by_name[name]))
  var scores = List<Score>()
  second_file.each_row(text, model.weights.keys(), scales, model.label, (number, row) => {
    invariant scores.size + 1 == number

    prove identical(weights[..row.features.size], model.weights.values())
    scores.push(score_row(weights, row))
  })

  scores
}

// The same for rows that have been read already. If any are too large, it fails for the first.
pub fn score_rows(weights: [F64], rows: [Row]) -> List<Score> {
  // A row of the wrong size would panic.
  claim if succeeds and (every row in rows { weights.size == row.features.size + 1 }) {
    result.size == rows.size and every at, row in rows {
      identical(
        result[at].margin,
        math.dot(weights[..row.features.size], row.features) + weights[row.features.size],
      ) and result[at].label == row.label
    }
  }

  parallel.map(rows, row => score_row(weights, row))
}

fn score_row(weights: [F64], row: Row) -> Score {
  margin = logistic.margin(weights, row.features)
  if not margin.is_finite() { fail TooLarge { line: row.line } }
  Score { margin, label: row.label }
}

pub fn to_csv(scores: [Score]) -> Text {
  var text = "row,probability,prediction\n"
  for at, scored in scores {
    probability = logistic.probability(scored.margin)
    text.add("{at + 1},{probability.to_fixed(6)},{Int(scored.prediction())}\n")
  }

  text
}

// The loss of the rows whose labels are known, or none if there aren't any.
pub fn mean_loss(scores: [Score]) -> F64? {
  claim (result is none) == every scored in scores { scored.label is none }

  // A sweep takes this mean over its whole test file after every run, and the exponentials and logs
  // are most of the cost. They're then added in order, so the number of cores can't change it.
  losses = parallel.map(scores, scored => scored.loss())
  var labeled = 0, mean = 0.0
  for known in losses {
    loss = known else continue
    labeled += 1

    // This is a running mean, since the total could overflow.
    mean += (loss - mean) / F64(labeled)
  }

  if labeled == 0 { none } else { mean }
}

// Says how well the known labels were predicted, or returns none if there aren't any.
pub fn summary(scores: [Score]) -> LogLine? {
  claim (result is none) == every scored in scores { scored.label is none }

  loss = try mean_loss(scores)
  labeled = scores.count(scored => scored.label is not none)
  right = scores.count(scored => scored.label == scored.prediction())
  shown = system.unquoted_line(loss.to_fixed(6))  // Otherwise a long number would be quoted.
  "{right} of {labeled} predictions are right, and the loss is {shown}"
}
