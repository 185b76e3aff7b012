// Runs the workers and the keeper in turn, on a simulated clock, so that nothing waits and every
// run repeats exactly.
import ./keeper { Gradient, Keeper, Parameters, Verdict }
import ./logistic { Example }
import ./schedule { Schedule, Time }
import ./shards
import ./training { Plan }

// This is `training.run` on the simulated clock, and `observe` is also given each arrival's time.
pub fn run(
  examples: [Example],
  plan: Plan,
  observe: fn(Gradient, Verdict, Parameters, Time),
) -> List<Int> uses nothing {
  require plan.workers <= examples.size

  dealt = shards.deal(examples, plan.workers)
  var server = Keeper(examples[0].features.size + 1, plan.step, plan.bound), clock = Schedule()
  first = server.parameters()
  for worker in 0..plan.workers {
    clock.hold(compute(worker, first, dealt[worker]), plan.round_of(worker))
  }

  while clock.next() is some(gradient) {
    verdict = server.submit(gradient)
    parameters = server.parameters()
    observe(gradient, verdict, parameters, clock.now)
    if plan.wants_more(server.received()) {
      worker = gradient.worker
      clock.hold(compute(worker, parameters, dealt[worker]), plan.round_of(worker))
    }
  }

  dealt.map(shard => shard.size)
}

fn compute(worker: Size, read: Parameters, shard: [Example]) -> Gradient {
  Gradient { worker, version: read.version, slopes: logistic.gradient(read.weights, shard) }
}
