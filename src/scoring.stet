// Scores a second table with a run's final weights.
import ./dataset
import ./logistic
import ./model { Model }

pub data Score { margin: F64, label: Bool? }
pub data TooLarge { line: Int }

pub TooLarge is Shown {
  fn text(self) -> LogLine { "line {@line}: the numbers are too large to score" }
}

fn Score.prediction(self) -> Bool { @margin >= 0.0 }

pub fn score(model: Model, text: Str) -> List<Score> {
  weights = model.weights.values() + [model.bias]
  var scores = List<Score>()
  dataset.each_row(text, model.weights.keys(), model.label, (line, features, label) => {
    margin = logistic.margin(weights, features)

    // Once a sum has overflowed, even its sign may be wrong.
    if not margin.is_finite() { fail TooLarge { line } }
    scores.push(Score { margin, label })
  })

  scores
}

pub fn to_csv(scores: [Score]) -> Text {
  var text = "row,probability,prediction\n"
  for at, scored in scores {
    probability = logistic.probability(scored.margin)
    text.add("{at + 1},{probability.to_fixed(6)},{Int(scored.prediction())}\n")
  }

  text
}

// Says how well the labels were predicted, or returns none if there aren't any.
pub fn summary(scores: [Score]) -> LogLine? {
  if scores.is_empty() { return none }

  var right = 0, total_loss = 0.0
  for scored in scores {
    label = try scored.label
    if scored.prediction() == label { right += 1 }
    total_loss += logistic.loss(scored.margin, label)
  }

  loss = total_loss / F64(scores.size)
  "{right} of {scores.size} predictions are right, and the loss is {loss.to_fixed(6)}"
}
