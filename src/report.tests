import random
import sim
import ./dataset { Dataset }
import ./helpers { Finite, six_rows }
import ./logistic
import ./plan { Plan }
import ./real_clock
import ./shards
import ./shut_out { ShutOut }

data Arrival { worker: Int, staleness: Int, is_accepted: Bool }

// Works out which gradients arrive, in order, if each worker holds every one for a fixed time.
fn arrivals(holds: [Int], bound: Int, passes: Int) -> List<Arrival> {
  var due = Map.of(List.filled_by(holds.size, worker => worker), worker => (worker, holds[worker]))
  var versions_read = List.filled(holds.size, 0), version = 0, arrived = List<Arrival>()
  while due.entry_list().min_by(entry => entry.value) is some(next) {
    worker = next.key
    staleness = version - versions_read[worker]
    arrived.push(Arrival { worker, staleness, is_accepted: staleness <= bound })
    if staleness <= bound { version += 1 }
    versions_read[worker] = version
    due[worker] = next.value + holds[worker]

    // The worker stops, unless the run is still short of gradients once all that are due have come.
    if arrived.size + due.size > holds.size * passes { _ = due.swap_remove(worker) }
  }

  arrived
}

fn counts(arrived: [Arrival]) -> Text {
  "{arrived.count(each => each.is_accepted)} {arrived.count(each => not each.is_accepted)}"
}

// Strikes off each worker that had a gradient accepted, and counts what's left.
fn expected_shut_out(arrived: [Arrival], workers: Int) -> ShutOut? {
  dealt = shards.deal(six_rows.examples, workers)
  var unused =
    Map.of(List.filled_by(workers, worker => worker), worker => (worker, dealt[worker].size))
  for arrival in arrived {
    if arrival.is_accepted { _ = unused.swap_remove(arrival.worker) }
  }

  if unused.is_empty() { return none }
  ShutOut { workers: unused.size, all_workers: workers, rows: unused.values().sum(), all_rows: 6 }
}

// Compares the shut-out workers, and every cell of the tables of counts, with `arrivals`.
fn expect_exact_tables(holds: [Int], bound: Int, passes: Int) {
  sim.set_max_delay(0ms)
  workers = holds.size
  var plan = Plan { workers, step: 0.5, bound, passes }
  for worker, hold in holds { plan.extra_delays[worker] = Duration.from_ms(hold) }
  recorded = real_clock.record(six_rows.examples, plan)
  arrived = arrivals(holds, bound, passes)

  var expected: List<Text> = ["pass accepted rejected version loss"]
  for pass in 1..=passes {
    so_far = arrived[..pass * workers]
    version = so_far.count(each => each.is_accepted)
    loss =
      logistic.mean_loss(recorded.ledger.passes[pass - 1].parameters.weights, six_rows.examples)
    expected.push("{pass} {counts(so_far.last_items(workers))} {version} {loss.to_fixed(6)}")
  }

  expected.extend(["", "staleness accepted rejected"])
  for staleness in 0..arrived.size {
    matching = arrived.filter(each => each.staleness == staleness)
    if not matching.is_empty() { expected.push("{staleness} {counts(matching)}") }
  }

  expected.extend(["total {counts(arrived)}", "", "worker accepted rejected"])
  for worker in 0..workers {
    expected.push("{worker + 1} {counts(arrived.filter(each => each.worker == worker))}")
  }

  expected.extend(["", "feature weight", "x 1", "(bias) 2"])
  printed = render(recorded, Model(six_rows, [1.0, 2.0]))
  expect printed.lines().map(line => line.words().list().join(" ")) == expected
  expect shut_out.count(recorded) == expected_shut_out(arrived, workers)
}

// No two workers send at the same moment, since each hold is a prime above the number of gradients.
const holds_in_ms = [127, 131, 137, 293, 1009, 2999, 100_003]

type Workers = Int where 1 <= it <= 6
type Passes = Int where 1 <= it <= 20
type SmallBound = Int where 0 <= it <= 30

test "every row of the report agrees with a plain model" (
  seed: u8,
  workers: Workers,
  bound: SmallBound,
  passes: Passes,
) {
  var holds = copy holds_in_ms, rng = random.new(seed)
  rng.shuffle(edit holds)
  expect_exact_tables(holds[..workers], bound, passes)
}

// The stalenesses first appear out of order, and reach above 100.
test "very stale gradients have rows of their own, in order" {
  expect_exact_tables([2999, 127, 100_003, 1009, 6007, 293], each(0, 12, 40, 1000), 20)
}

// The shards have 1, 1, 2 and 2 rows, so it matters which of the workers are shut out.
test "the unused rows are those of just the workers that were shut out" {
  holds = List.filled_by(4, _ => each(127, 100_003))
  expect_exact_tables(List.filled_by(4, worker => holds[worker] + 2 * worker), each(0, 1, 3), 3)
}

test "each weight is printed beside its name, with every digit" (weights: [Finite; 3]) {
  named = Dataset { label: "y", feature_names: ["b", "a"], examples: [] }
  printed = weight_table(Model(named, weights.map(weight => F64(weight))))
  rows = printed.lines()[1..].map(line => line.words().list())
  expect rows.map(row => row[0]) == ["b", "a", "(bias)"]
  for at, row in rows { expect row[1].to_float() == weights[at] }
}
