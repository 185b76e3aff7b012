const examples: List<Example> = List.filled_by(12, row => {
  Example { features: [F64(row) / 4.0 - 1.0, F64(row % 3)], is_positive: row >= 7 or row == 2 }
})

data Arrival { worker: Int, time: Time, staleness: Int, is_accepted: Bool, weights: List<F64> }

fn arrivals(plan: Plan) -> List<Arrival> {
  var arrived = List<Arrival>()
  _ = run(examples, plan, (gradient, verdict, after, time) => {
    arrived.push(Arrival {
      worker: gradient.worker,
      time,
      staleness: verdict.staleness,
      is_accepted: verdict.outcome is :applied,
      weights: after.weights,
    })
  })

  arrived
}

data Read { worker: Int, time: Int, version: Int }

// Follows the ticket's words. The clock ticks a microsecond at a time, and the reads whose
// gradients haven't arrived are kept in the order in which they were made.
fn expected_arrivals(rounds: [Int], step: F64, bound: Int, passes: Int) -> List<Arrival> {
  dealt = shards.deal(examples, rounds.size)
  var reads = List.filled_by(rounds.size, worker => Read { worker, time: 0, version: 0 })
  var weights_at: List<List<F64>> = [[0.0, 0.0, 0.0]]
  var arrived = List<Arrival>(), time = 0
  while not reads.is_empty() {
    at = reads.find_where(read => read.time + rounds[read.worker] == time) else {
      time += 1
      continue
    }

    Read { worker, version, .. } = reads.remove(at)
    current = weights_at.size - 1
    staleness = current - version
    is_accepted = staleness <= bound
    if is_accepted {
      slopes = logistic.gradient(weights_at[version], dealt[worker])
      scaled = step / F64(1 + staleness)
      weights_at.push(List.filled_by(3, i => weights_at[current][i] - scaled * slopes[i]))
    }

    latest = weights_at.size - 1
    arrived.push(Arrival { worker, time, staleness, is_accepted, weights: weights_at[latest] })
    if arrived.size + reads.size < rounds.size * passes {
      reads.push(Read { worker, time, version: latest })
    }
  }

  arrived
}

// The times are few and include 0, so that gradients are often due together.
type Few = Int where 0 <= it <= 4
type Workers = Int where 1 <= it <= 6
type Passes = Int where 1 <= it <= 12
type SmallBound = Int where 0 <= it <= 8

test "a simulated run agrees with a plain model" (
  workers: Workers,
  delay: Few,
  extras: [Few; 6],
  bound: SmallBound,
  passes: Passes,
) {
  var plan = Plan { workers, step: 0.75, bound, passes, delay: delay * 1us }
  for worker, extra in extras { plan.extra_delays[worker] = extra * 1us }
  rounds = List.filled_by(workers, worker => delay + extras[worker])
  expect arrivals(plan) == expected_arrivals(rounds, 0.75, bound, passes)
}

// At 2 s, worker 1's gradient from time 0 comes before worker 0's from 1 s.
test "gradients that are due together arrive in the order of their reads" {
  extra_delays: Map<Size, Duration> = Map.of_pairs([(1, 1s)])
  arrived = arrivals(Plan { workers: 2, step: 0.5, bound: 8, passes: 2, delay: 1s, extra_delays })
  expect arrived.map(each => (each.worker, Int(each.time / 1_000_000)))
    == [(0, 1), (1, 2), (0, 2), (1, 4)]
}

test "a worker with no delay does the whole run while another holds its first gradient" {
  extra_delays: Map<Size, Duration> = Map.of_pairs([(0, 1us)])
  arrived = arrivals(Plan { workers: 2, step: 0.5, bound: 8, passes: 3, extra_delays })
  expect arrived.map(each => each.worker) == [1, 1, 1, 1, 1, 0]
}

test "the longest delays give the same run as short ones in the same proportion" {
  scale = 1 << 60
  var plan = Plan { workers: 3, step: 0.5, bound: 2, passes: 20, delay: scale * 1us }
  plan.extra_delays[1] = scale * 1us
  expect arrivals(plan) == expected_arrivals([1, 2, 1], 0.5, 2, 20)
    .map(each => Arrival { ..each, time: each.time * scale })
}
