import ./helpers { six_rows }
import ./ledger { Tally }
import ./plan { Plan }
import ./real_clock
import ./simulated_clock

fn total(tallies: [Tally]) -> Tally {
  Tally {
    accepted: tallies.sum(tally => tally.accepted),
    rejected: tallies.sum(tally => tally.rejected),
  }
}

test "every gradient is counted once by pass, by staleness and by worker" {
  plan = Plan { workers: 3, step: 0.5, bound: each(0, 1, 100), passes: 4 }
  history = simulate(() => real_clock.record(six_rows.examples, plan))

  version = history.final_parameters().version
  expected = Tally { accepted: version, rejected: 12 - version }
  expect total(history.ledger.passes.map(pass => pass.tally)) == expected
  expect total(history.ledger.by_staleness.values()) == expected
  expect total(history.ledger.by_worker) == expected

  for staleness, tally in history.ledger.by_staleness {
    expect (if staleness <= plan.bound { tally.rejected } else { tally.accepted }) == 0
  }

  expect history.ledger.passes.size == 4
  for at, pass in history.ledger.passes {
    expect pass.tally.accepted + pass.tally.rejected == 3
    expect history.losses[at] == logistic.mean_loss(pass.parameters.weights, six_rows.examples)
  }
}

test "a run whose numbers overflow fails" {
  // At a step of 1 only the loss overflows, and at the larger one only the weight does.
  (step, other_label) = each((1.0, false), (1e300, true))
  huge = [
    Example { features: [3e200], is_positive: true },
    Example { features: [1e200], is_positive: other_label },
  ]
  expect real_clock.record(huge, Plan { workers: 1, step, bound: 0, passes: 3 }) fails Overflow {
    pass: 1,
  }
}

test "an overflow names the pass in which it happened" {
  // The first step overshoots, and the step back is 18 times as long.
  huge = [
    Example { features: [1e150], is_positive: true },
    Example { features: [9e149], is_positive: false },
  ]
  expect real_clock.record(huge, Plan {
    workers: 1,
    step: 1e9,
    bound: 0,
    passes: 3,
  }) fails Overflow { pass: 2 }
}

// One step makes each weight 1e308. The first row's log odds are then -5e307, so it's badly wrong,
// but their sum begins with 2e308.
test "a run fails if a row's log odds overflow, though the weights don't" {
  rows = [
    Example { features: [2.0, -1.5, -1.5], is_positive: true },
    Example { features: [2.0, 5.5, 5.5], is_positive: true },
  ]
  plan = Plan { workers: 1, step: 1e308, bound: 0, passes: 1 }
  expect real_clock.record(rows, plan) fails Overflow { pass: 1 }
}

// Gradients arrive at 2 s, 4 s, 5 s, 6 s, 8 s and 10 s.
test "a simulated pass ends when its last gradient arrives" {
  extra_delays: Map<Size, Duration> = Map.of_pairs([(1, 3s)])
  plan = Plan { workers: 2, step: 0.5, bound: each(0, 8), passes: 3, delay: 2s, extra_delays }
  expect simulated_clock.record(six_rows.examples, plan).pass_ends
    == [4_000_000, 6_000_000, 10_000_000]
}

test "a simulated run whose numbers overflow fails, as a real one does" {
  huge = [
    Example { features: [1e150], is_positive: true },
    Example { features: [9e149], is_positive: false },
  ]
  plan = Plan { workers: 1, step: 1e9, bound: 0, passes: 3 }
  expect simulated_clock.record(huge, plan) fails Overflow { pass: 2 }
}
