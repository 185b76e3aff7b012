import ./helpers { Few, twelve_examples }
import ./keeper { Verdict }

data Read { worker: Int, time: Int, version: Int }

// A plain model of the simulated clock, as README.md describes it. It ticks a microsecond at a
// time, and the reads whose gradients haven't arrived are kept in the order in which they were
// made.
fn expected_run(rounds: [Int], step: F64, bound: Int, passes: Int) -> History {
  dealt = shards.deal(twelve_examples, rounds.size)
  var reads = List.filled_by(rounds.size, worker => Read { worker, time: 0, version: 0 })
  var weights_at: List<List<F64>> = [[0.0, 0.0, 0.0]]
  var counted = Ledger(rounds.size), pass_ends = List<Time>(), arrived = 0, time = 0
  while not reads.is_empty() {
    at = reads.find_where(read => read.time + rounds[read.worker] == time) else {
      time += 1
      continue
    }

    Read { worker, version, .. } = reads.remove(at)
    current = weights_at.size - 1
    staleness = current - version
    outcome: keeper.Outcome = if staleness <= bound { :applied } else { :too_stale }
    if outcome is :applied {
      slopes = logistic.gradient(weights_at[version], dealt[worker])
      scaled = step / F64(1 + staleness)
      weights_at.push(List.filled_by(3, i => weights_at[current][i] - scaled * slopes[i]))
    }

    latest = weights_at.size - 1
    after = Parameters { version: latest, weights: weights_at[latest] }
    counted.add(worker, Verdict { outcome, staleness }, after)
    arrived += 1
    if arrived % rounds.size == 0 { pass_ends.push(time) }
    if arrived + reads.size < rounds.size * passes {
      reads.push(Read { worker, time, version: latest })
    }
  }

  losses = counted.passes.map(pass => logistic.mean_loss(pass.parameters.weights, twelve_examples))
  History { ledger: counted, losses, shard_sizes: dealt.map(shard => shard.size), pass_ends }
}

fn expect_same(found: History, expected: History) {
  expect found.ledger.passes == expected.ledger.passes
  expect found.ledger.by_worker == expected.ledger.by_worker
  expect found.ledger.by_staleness == expected.ledger.by_staleness
  expect found.losses == expected.losses
  expect found.pass_ends == expected.pass_ends and found.shard_sizes == expected.shard_sizes
}

type Workers = Int where 1 <= it <= 6
type Passes = Int where 1 <= it <= 12
type SmallBound = Int where 0 <= it <= 8

// The times are few and include 0, so that gradients are often due together.
test "a simulated run agrees with a plain model" (
  workers: Workers,
  delay: Few,
  extras: [Few; 6],
  bound: SmallBound,
  passes: Passes,
) {
  var plan = Plan { workers, step: 0.75, bound, passes, delay: delay * 1us }
  for worker, extra in extras { plan.extra_delays[worker] = extra * 1us }
  rounds = List.filled_by(workers, worker => delay + extras[worker])
  expect_same(record(twelve_examples, plan), expected_run(rounds, 0.75, bound, passes))
}

// At 2 s, worker 1's gradient from time 0 comes before worker 0's from 1 s, so neither is fresh.
test "gradients that are due together arrive in the order of their reads" {
  extra_delays: Map<Size, Duration> = Map.of_pairs([(1, 1s)])
  plan = Plan { workers: 2, step: 0.5, bound: 8, passes: 2, delay: 1s, extra_delays }
  finished = record(twelve_examples, plan)
  expect finished.ledger.by_staleness.map(
    (staleness, tally) => (Int(staleness), Int(tally.accepted))
  ) == [(0, 1), (1, 3)]
  expect finished.pass_ends == [2_000_000, 4_000_000]
}

test "a worker with no delay does the whole run while another holds its first gradient" {
  extra_delays: Map<Size, Duration> = Map.of_pairs([(0, 1us)])
  finished =
    record(twelve_examples, Plan { workers: 2, step: 0.5, bound: 8, passes: 3, extra_delays })
  expect finished.ledger.by_worker.map(tally => Int(tally.accepted)) == [1, 5]
  expect finished.pass_ends == [0, 0, 1]
}

test "the longest delays give the same run as short ones in the same proportion" {
  scale = 1 << 60
  var plan = Plan { workers: 3, step: 0.5, bound: 2, passes: 20, delay: scale * 1us }
  plan.extra_delays[1] = scale * 1us
  var expected = expected_run([1, 2, 1], 0.5, 2, 20)
  expected.pass_ends = expected.pass_ends?.map(time => time * scale)
  expect_same(record(twelve_examples, plan), expected)
}
