import sim
import ./helpers { twelve_examples }

// A gradient, and the keeper's state just after it.
data Event { gradient: Gradient, verdict: Verdict, after: Parameters }
type EventList { events: List<Event> = [] }

fn EventList.add(edit self, take event: Event) { @events.push(event) }
fn EventList.all(self) -> List<Event> { @events }

shared port Seen = EventList { add, all }

with Seen = EventList {}

fn observe(gradient: Gradient, verdict: Verdict, after: Parameters) {
  Seen.add(Event { gradient, verdict, after })
}

// This reads the running keeper itself, and not what the run says about it. Its version and weights
// have to be what the spec makes of the gradients that it has been given so far.
fn keeper_follows_spec(plan: Plan) -> Bool {
  var expected = Parameters { version: 0, weights: [0.0, 0.0, 0.0] }
  for call in Server.submit.calls {
    gradient = call.args.gradient
    staleness = expected.version - gradient.version
    if staleness > plan.bound { continue }

    for i, slope in gradient.slopes {
      expected.weights[i] -= plan.step / F64(1 + staleness) * slope
    }

    expected.version += 1
  }

  // Only the gradient that's being handled may be missing from the events.
  given = Server.submit.calls.size
  Server.parameters() == expected
    and Server.received() == given
    and 0 <= given - Seen.all().size <= 1
}

fn expect_rules_to_hold(plan: Plan) {
  with Server = Keeper(3, plan.step, plan.bound) {
    _ = always(
      () => keeper_follows_spec(plan),
      () => simulate(() => run_tasks(twelve_examples, plan, observe)),
    )
    expect Server.received() == Seen.all().size
  }

  expect_to_follow_spec(plan, Seen.all())
}

// Follows the spec through the gradients, in the order in which they arrived.
fn expect_to_follow_spec(plan: Plan, events: [Event]) {
  expect events.size == plan.workers * plan.passes

  dealt = shards.deal(twelve_examples, plan.workers)
  var weights_at: List<List<F64>> = [[0.0, 0.0, 0.0]]
  var versions_read = List.filled(plan.workers, 0), sent = Set<(Int, Int)>()
  for event in events {
    Gradient { worker, version, slopes } = event.gradient
    expect version == versions_read[worker]
    expect slopes == logistic.gradient(weights_at[version], dealt[worker])
    expect sent.add((worker, version))

    current = weights_at.size - 1
    staleness = current - version
    outcome: keeper.Outcome = if staleness <= plan.bound { :applied } else { :too_stale }
    if outcome is :applied {
      step = plan.step / F64(1 + staleness)
      weights_at.push(List.filled_by(3, i => weights_at[current][i] - step * slopes[i]))
    }

    latest = weights_at.size - 1
    versions_read[worker] = latest
    expect event.verdict == Verdict { outcome, staleness }
    expect event.after == Parameters { version: latest, weights: weights_at[latest] }
  }

  for worker in 0..plan.workers { expect sent.has((worker, 0)) }
}

test "the rules hold at every step, in whatever order the workers finish" {
  plan = Plan { workers: each(1, 2, 4), step: 0.5, bound: each(0, 1, 100), passes: each(1, 4) }
  expect_rules_to_hold(plan)
}

test "the rules hold at every step when the workers are uneven" {
  plan = Plan {
    workers: 3,
    step: 0.5,
    bound: each(0, 2, 100),
    passes: 5,
    delay: 2ms,
    extra_delays: Map.of_pairs([(0, 3ms), (2, each(7ms, 1h))]),
  }

  expect_rules_to_hold(plan)
}

// Worker 0 sends at 10 ms, 20 ms and so on, and worker 1 at 33 ms and 66 ms.
test "a slow worker doesn't hold up a fast one, and its gradients are staler" {
  sim.set_max_delay(0ms)
  extra_delays: Map<Size, Duration> = Map.of_pairs([(1, 23ms)])
  plan = Plan { workers: 2, step: 0.5, bound: 2, passes: 4, delay: 10ms, extra_delays }
  _ = run(twelve_examples, plan, observe)

  events = Seen.all()
  expect events.map(event => event.gradient.worker) == [0, 0, 0, 1, 0, 0, 0, 1]
  expect events.map(event => event.verdict.staleness) == [0, 0, 0, 3, 0, 0, 0, 3]
  expect events.count(event => event.verdict.outcome is :too_stale) == 2
}

test "one worker does plain gradient descent" {
  _ = run(twelve_examples, Plan { workers: 1, step: 0.5, bound: 0, passes: 20 }, observe)
  var weights: List<F64> = [0.0, 0.0, 0.0]
  for event in Seen.all() {
    for i, slope in logistic.gradient(weights, twelve_examples) { weights[i] -= 0.5 * slope }
    expect every i in 0..3 { (event.after.weights[i] - weights[i]).abs() < 1e-12 }
  }

  expect logistic.mean_loss(weights, twelve_examples)
    < logistic.mean_loss([0.0, 0.0, 0.0], twelve_examples)
}
