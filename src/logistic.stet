// Logistic regression. A list of weights has one for each feature, and then the bias.
import math

pub data Example { features: List<F64>, is_positive: Bool }

// The log of the odds that a row is positive. Once a sum has overflowed, even its sign may be
// wrong, so the result is then NaN, which carries through to the loss and the gradient.
pub fn margin(weights: [F64], features: [F64]) -> F64 {
  require weights.size == features.size + 1

  sum = math.dot(weights[..features.size], features) + weights[features.size]
  if sum.is_finite() { sum } else { F64.nan() }
}

pub fn probability(margin: F64) -> F64 { 1.0 / (1.0 + (-margin).exp()) }

// The log loss of one row. It's worked out from the margin, because the probability of a row that's
// badly wrong rounds to 0, whose log is infinite.
pub fn loss(margin: F64, is_positive: Bool) -> F64 {
  wrongness = if is_positive { -margin } else { margin }
  (if wrongness < 0.0 { 0.0 } else { wrongness }) + (-wrongness.abs()).exp().log1p()
}

pub fn mean_loss(weights: [F64], examples: [Example]) -> F64 {
  require not examples.is_empty()

  var total = 0.0
  for example in examples {
    total += loss(margin(weights, example.features), example.is_positive)
  }

  total / F64(examples.size)
}

// The slope of `mean_loss` along each weight.
pub fn gradient(weights: [F64], examples: [Example]) -> List<F64> {
  require not examples.is_empty()

  var slopes = List.filled(weights.size, 0.0)
  for example in examples {
    label = if example.is_positive { 1.0 } else { 0.0 }
    error = probability(margin(weights, example.features)) - label
    for i, feature in example.features { slopes[i] += error * feature }
    slopes[example.features.size] += error
  }

  slopes.map(total => total / F64(examples.size))
}
