test "zero weights give even odds" {
  examples = [
    Example { features: [2.0], is_positive: true },
    Example { features: [6.0], is_positive: false },
  ]
  expect mean_loss([0.0, 0.0], examples).is_near(F64(2).ln(), 1e-15)
  expect gradient([0.0, 0.0], examples) == [1.0, 0.0]
}

test "the last weight is the bias" { expect margin([2.0, -1.0, 0.5], [3.0, 4.0]) == 2.5 }

test "a huge margin has a probability and a finite loss" {
  expect probability(1e6) == 1.0 and probability(-1e6) == 0.0
  expect loss(1e6, true) == 0.0 and loss(1e6, false) == 1e6
  expect loss(-1e6, false) == 0.0 and loss(-1e6, true) == 1e6
}

test "the loss is minus the log of the label's probability" (sixteenths: i8) {
  odds = F64(sixteenths) / 16.0
  expect (loss(odds, true) + probability(odds).ln()).abs() < 1e-9
  expect (loss(odds, false) + (1.0 - probability(odds)).ln()).abs() < 1e-9
}

type Rows = List<(i8, i8, Bool)> where it.size > 0

test "the gradient is the slope of the loss" (rows: Rows, start: [i8; 3]) {
  examples = rows.map(((a, b, is_positive)) => {
    Example { features: [F64(a) / 32.0, F64(b) / 32.0], is_positive }
  })

  weights = start.map(weight => F64(weight) / 32.0)
  for i, slope in gradient(weights, examples) {
    var above = copy weights, below = copy weights
    above[i] += 1e-5
    below[i] -= 1e-5
    expect ((mean_loss(above, examples) - mean_loss(below, examples)) / 2e-5 - slope).abs() < 1e-6
  }
}
