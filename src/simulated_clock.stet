// Runs the workers and the keeper in turn, on a simulated clock, so that nothing waits and every
// run repeats exactly.
import ./history { History }
import ./keeper { Gradient, Keeper, Parameters }
import ./ledger { Ledger }
import ./logistic { Example }
import ./plan { Plan, is_computed_from }
import ./schedule { Schedule, Time }
import ./shards

// Trains on the examples, and returns what happened. The shards, the passes and the rule for
// stopping are the real clock's. It uses no port, so the examples and the plan decide its result.
pub fn record(examples: [Example], plan: Plan) -> History uses nothing {
  require plan.workers <= examples.size

  claim before Keeper.new(_, step, bound) { identical(step, plan.step) and bound == plan.bound }

  // Each gradient comes from its worker's shard and the keeper's latest parameters, and is held for
  // that worker's round.
  claim before Schedule.hold(_, gradient, round) {
    round == plan.round_of(gradient.worker)
      and last compute returned computed
      and identical(gradient, computed)
  }

  claim before compute(worker, read, shard) {
    (last Keeper.parameters returned latest and identical(read, latest))
      and last shards.deal returned dealt
      and dealt.get(worker) is some(own)
      and identical(shard, own)
  }

  // The first reads go by worker number. After that, a worker reads as its gradient is judged.
  claim before compute(worker, _, _) {
    if Schedule.next never called {
      worker == compute.calls.size
    } else {
      last Schedule.next returned some(arrived)
        and worker == arrived.worker
        and Keeper.submit.calls.size == Schedule.next.calls.size
    }
  }

  // The keeper is given each gradient as it arrives, and by the end has had all that were computed.
  claim before Keeper.submit(_, gradient) {
    Keeper.submit.calls.size + 1 == Schedule.next.calls.size
      and last Schedule.next returned some(arrived)
      and identical(gradient, arrived)
  }

  claim Keeper.submit.calls.size == plan.workers * plan.passes
    and compute.calls.size == Keeper.submit.calls.size
    and Schedule.hold.calls.size == compute.calls.size

  // The nth entry is the nth gradient's, with its worker, its verdict and the parameters after it.
  claim before Ledger.add(_, worker, verdict, after) {
    Ledger.add.calls.size + 1 == Keeper.submit.calls.size
      and (last Keeper.submit(_, gradient) returned given
        and gradient.worker == worker
        and given == verdict)
      and last Keeper.parameters returned read
      and identical(read, after)
  }

  // The ledger has an entry for every gradient, and every pass ends.
  claim if succeeds {
    result.ledger.entries.size == plan.workers * plan.passes
      and result.ledger.by_worker.size == plan.workers
      and result.ledger.passes.size == plan.passes
      and result.pass_ends is some(ends)
      and ends.size == plan.passes
  }

  // It's the whole table that's dealt, and the sizes are those of the workers' shards.
  claim before shards.deal(table, count) { identical(table, examples) and count == plan.workers }
  claim if succeeds {
    result.shard_sizes.sum() == examples.size
      and last shards.deal returned dealt
      and result.shard_sizes == dealt.map(shard => shard.size)
  }

  dealt = shards.deal(examples, plan.workers)
  var server = Keeper(examples[0].features.size + 1, plan.step, plan.bound), clock = Schedule()
  first = server.parameters()
  for worker in 0..plan.workers {
    clock.hold(compute(worker, first, dealt[worker]), plan.round_of(worker))
  }

  var counted = Ledger(plan.workers), pass_ends = List<Time>()
  while clock.next() is some(gradient) {
    invariant server.received() == Keeper.submit.calls.size
    invariant server.received() == Ledger.add.calls.size
    invariant server.received() == counted.entries.size
    invariant counted.by_worker.size == plan.workers and pass_ends.size == counted.passes.size
    invariant Schedule.next.calls.size == server.received()
    invariant compute.calls.size == server.received() + clock.waiting()
    invariant Schedule.hold.calls.size == compute.calls.size
    invariant server.received() + clock.waiting()
      == min(server.received() + plan.workers, plan.workers * plan.passes)

    worker = gradient.worker
    verdict = server.submit(gradient)
    parameters = server.parameters()
    counted.add(worker, verdict, parameters)
    if counted.passes.size > pass_ends.size { pass_ends.push(clock.now) }
    if plan.wants_more(server.received()) {
      clock.hold(compute(worker, parameters, dealt[worker]), plan.round_of(worker))
    }
  }

  shard_sizes = dealt.map(shard => shard.size)
  losses = history.measure_losses(counted, examples)
  History { ledger: counted, losses, shard_sizes, pass_ends }
}

fn compute(worker: Size, read: Parameters, shard: [Example]) -> Gradient {
  claim result.worker == worker and is_computed_from(result, read, shard)

  Gradient { worker, version: read.version, slopes: logistic.gradient(read.weights, shard) }
}
