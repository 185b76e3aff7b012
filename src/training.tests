import sim

const examples: List<Example> = List.filled_by(12, row => {
  Example { features: [F64(row) / 4.0 - 1.0, F64(row % 3)], is_positive: row >= 7 or row == 2 }
})

// A gradient, and the keeper's state just after it.
data Event { gradient: Gradient, verdict: Verdict, after: Parameters, rejected: Int }
type EventList { events: List<Event> = [] }

fn EventList.add(edit self, take event: Event) { @events.push(event) }
fn EventList.all(self) -> List<Event> { @events }

shared port Seen = EventList { add, all }

with Seen = EventList {}

fn run_observed(plan: Plan) {
  run(examples, plan, (keeper, gradient, verdict) => {
    Seen.add(Event { gradient, verdict, after: keeper.parameters(), rejected: keeper.rejected })
  })
}

fn version_counts_applied_gradients() -> Bool {
  var applied = 0
  for event in Seen.all() {
    if event.verdict.outcome is :applied { applied += 1 }
    if event.after.version != applied { return false }
  }

  true
}

// Follows the spec through the gradients, in the order in which they arrived.
fn expect_to_follow_spec(plan: Plan, events: [Event]) {
  expect events.size == plan.workers * plan.passes

  dealt = shards.deal(examples, plan.workers)
  var weights_at: List<List<F64>> = [[0.0, 0.0, 0.0]], rejected = 0
  var versions_read = List.filled(plan.workers, 0), sent = Set<(Int, Int)>()
  for event in events {
    Gradient { worker, version, slopes } = event.gradient
    expect version == versions_read[worker]
    expect slopes == logistic.gradient(weights_at[version], dealt[worker])
    expect sent.add((worker, version))

    current = weights_at.size - 1
    staleness = current - version
    outcome: keeper.Outcome = if staleness <= plan.bound { :applied } else { :too_stale }
    if outcome is :applied {
      step = plan.step / F64(1 + staleness)
      weights_at.push(List.filled_by(3, i => weights_at[current][i] - step * slopes[i]))
    } else {
      rejected += 1
    }

    versions_read[worker] = weights_at.size - 1
    expect event.verdict == Verdict { outcome, staleness }
    expect event.after.weights == weights_at[weights_at.size - 1] and event.rejected == rejected
  }

  for worker in 0..plan.workers { expect sent.has((worker, 0)) }
}

test "the rules hold at every step, in whatever order the workers finish" {
  plan = Plan { workers: each(1, 2, 4), step: 0.5, bound: each(0, 1, 100), passes: each(1, 4) }
  always(version_counts_applied_gradients, () => simulate(() => run_observed(plan)))
  expect_to_follow_spec(plan, Seen.all())
}

test "the rules hold at every step when the workers are uneven" {
  plan = Plan {
    workers: 3,
    step: 0.5,
    bound: each(0, 2, 100),
    passes: 5,
    delay: 2ms,
    extra_delays: Map.of_pairs([(0, 3ms), (2, each(7ms, 1h))]),
  }

  always(version_counts_applied_gradients, () => simulate(() => run_observed(plan)))
  expect_to_follow_spec(plan, Seen.all())
}

// Worker 0 sends at 10 ms, 20 ms and so on, and worker 1 at 33 ms and 66 ms.
test "a slow worker doesn't hold up a fast one, and its gradients are staler" {
  sim.set_max_delay(0ms)
  extra_delays: Map<Size, Duration> = Map.of_pairs([(1, 23ms)])
  run_observed(Plan { workers: 2, step: 0.5, bound: 2, passes: 4, delay: 10ms, extra_delays })

  events = Seen.all()
  expect events.map(event => event.gradient.worker) == [0, 0, 0, 1, 0, 0, 0, 1]
  expect events.map(event => event.verdict.staleness) == [0, 0, 0, 3, 0, 0, 0, 3]
  expect events[7].rejected == 2
}

test "one worker does plain gradient descent" {
  run_observed(Plan { workers: 1, step: 0.5, bound: 0, passes: 20 })
  var weights: List<F64> = [0.0, 0.0, 0.0]
  for event in Seen.all() {
    for i, slope in logistic.gradient(weights, examples) { weights[i] -= 0.5 * slope }
    expect every i in 0..3 { (event.after.weights[i] - weights[i]).abs() < 1e-12 }
  }

  expect logistic.mean_loss(weights, examples) < logistic.mean_loss([0.0, 0.0, 0.0], examples)
}
