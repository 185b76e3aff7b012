test "zero weights give even odds" {
  examples = [
    Example { features: [2.0], is_positive: true },
    Example { features: [6.0], is_positive: false },
  ]
  expect mean_loss([0.0, 0.0], examples).is_near(F64(2).ln(), 1e-15)
  expect gradient([0.0, 0.0], examples) == [1.0, 0.0]
}

test "the last weight is the bias" { expect margin([2.0, -1.0, 0.5], [3.0, 4.0]) == 2.5 }

test "a huge margin has a probability and a finite loss" {
  expect probability(1e6) == 1.0 and probability(-1e6) == 0.0
  expect loss(1e6, true) == 0.0 and loss(1e6, false) == 1e6
  expect loss(-1e6, false) == 0.0 and loss(-1e6, true) == 1e6
}

test "the loss is minus the log of the label's probability" (sixteenths: i8) {
  odds = F64(sixteenths) / 16.0
  expect (loss(odds, true) + probability(odds).ln()).abs() < 1e-9
  expect (loss(odds, false) + (1.0 - probability(odds)).ln()).abs() < 1e-9
}

type Rows = List<(i8, i8, Bool)> where it.size > 0

test "the gradient is the slope of the loss" (rows: Rows, start: [i8; 3]) {
  examples = rows.map(((a, b, is_positive)) => {
    Example { features: [F64(a) / 32.0, F64(b) / 32.0], is_positive }
  })

  weights = start.map(weight => F64(weight) / 32.0)
  for i, slope in gradient(weights, examples) {
    var above = copy weights, below = copy weights
    above[i] += 1e-5
    below[i] -= 1e-5
    expect ((mean_loss(above, examples) - mean_loss(below, examples)) / 2e-5 - slope).abs() < 1e-6
  }
}

type Multiple = Int where -7 <= it <= 7
type Small = Int where -2 <= it <= 2

// A sum overflows once it reaches 8 units. The true log odds are worked out in whole units.
test "an overflow never passes for a finite loss or gradient that's wrong" (
  units: [Multiple; 4],
  row: [Small; 3],
  is_positive: Bool,
) {
  unit = F64(2).powi(1021)
  weights = units.map(count => F64(count) * unit)
  examples = [Example { features: row.map(feature => F64(feature)), is_positive }]
  odds = F64(units[0] * row[0] + units[1] * row[1] + units[2] * row[2] + units[3]) * unit

  found = mean_loss(weights, examples)
  if found.is_finite() { expect found == loss(odds, is_positive) }

  bias_slope = gradient(weights, examples)[3]
  if bias_slope.is_finite() {
    expect bias_slope == probability(odds) - F64(Int(is_positive))
  }
}
