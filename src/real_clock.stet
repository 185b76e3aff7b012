// Runs the workers and the keeper at the same time, on the real clock. A worker sends a gradient to
// the keeper's mailbox, and the reply is its next read of the parameters, or none if it should
// stop.
import cores
import tasks
import server/mailbox
import ./history { History }
import ./keeper { Gradient, Keeper, Parameters, Verdict }
import ./ledger { Ledger }
import ./logistic { Example }
import ./plan { Plan, is_computed_from }
import ./shards

shared port Inbox = mailbox.Mailbox<Gradient, Parameters?>

// Only the keeper's task uses this during a run. It's a port so that a test can watch the keeper
// from outside, at every step.
shared port Server = Keeper { submit, parameters, received }

// Trains on the examples, and returns what happened.
pub fn record(examples: [Example], plan: Plan) -> History {
  require plan.workers <= examples.size

  // It's the whole table that's dealt to the workers.
  claim before shards.deal(table, count) { identical(table, examples) and count == plan.workers }

  // The ledger has an entry for every gradient that the keeper was given.
  claim if succeeds {
    result.ledger.entries.size == Keeper.submit.calls.size
      and result.ledger.by_worker.size == plan.workers
  }

  // The nth entry is the nth gradient's, with its worker, its verdict and the parameters after it.
  claim before Ledger.add(_, worker, verdict, after) {
    Ledger.add.calls.size + 1 == Keeper.submit.calls.size
      and (last Keeper.submit(_, gradient) returned given
        and gradient.worker == worker
        and given == verdict)
      and last Keeper.parameters returned read
      and identical(read, after)
  }

  // The shards' sizes are the run's, and cover the table.
  claim if succeeds {
    result.shard_sizes.sum() == examples.size
      and last run returned sizes
      and identical(result.shard_sizes, sizes)
  }

  var counted = Ledger(plan.workers)
  shard_sizes = run(examples, plan, (gradient, verdict, after) => {
    counted.add(gradient.worker, verdict, after)
  })

  // Measuring the loss during the run would hold up the keeper or take a core from the workers,
  // and so change the staleness that's being studied.
  losses = history.measure_losses(counted, examples)
  History { ledger: counted, losses, shard_sizes, pass_ends: none }
}

// A pass is as many gradients as there are workers, whoever sent them. Every worker sends at least
// one, and the run waits for all that were begun. `observe` is called in the keeper's task after
// each gradient, with the parameters that it left. Returns the number of rows in each worker's
// shard.
fn run(examples: [Example], plan: Plan, observe: fn(Gradient, Verdict, Parameters)) -> List<Int> {
  require plan.workers <= examples.size

  claim if succeeds { last run_tasks returned sizes and identical(result, sizes) }

  with Server = Keeper(examples[0].features.size + 1, plan.step, plan.bound) {
    run_tasks(examples, plan, observe)
  }
}

fn run_tasks(
  examples: [Example],
  plan: Plan,
  observe: fn(Gradient, Verdict, Parameters),
) -> List<Int> {
  // Each worker runs once, on the shard that it was dealt from this table.
  claim if succeeds { work.calls.size == plan.workers }
  claim if succeeds {
    every worker in 0..plan.workers { work(worker: worker) called }
  }

  claim before work(worker, shard, _, _) {
    any shards.deal(table, count) returned dealt {
      identical(table, examples)
        and count == plan.workers
        and dealt.get(worker) is some(own)
        and identical(shard, own)
    }
  }

  // The sizes are those of the shards that the workers had, and add up to the table's.
  claim if succeeds {
    result.size == plan.workers and result.sum() == examples.size
  }

  claim if succeeds {
    every work(worker, shard, _, _) returned _ { result.get(worker) == shard.size }
  }

  dealt = shards.deal(examples, plan.workers)
  first = Server.parameters()
  with Inbox = mailbox.new() {
    _ = tasks.all(
      () => mailbox.serve(Inbox, gradient => {
        verdict = Server.submit(gradient)
        parameters = Server.parameters()
        observe(gradient, verdict, parameters)
        if plan.wants_more(Server.received()) { parameters } else { none }
      }),
      () => {
        tasks.each_index(plan.workers, worker => {
          work(worker, dealt[worker], plan.delay_of(worker), first)
        })

        Inbox.close()
      },
    )
  }

  dealt.map(shard => shard.size)
}

fn work(worker: Size, shard: [Example], delay: Duration, first: Parameters) {
  // A worker reaches the keeper only through its mailbox.
  claim never uses Server

  // Each gradient has its worker's number, and comes from the parameters that it read last.
  claim before send(gradient) {
    gradient.worker == worker
      and if send never called {
        is_computed_from(gradient, first, shard)
      } else {
        last send returned some(read) and is_computed_from(gradient, read, shard)
      }
  }

  // It sends every gradient that it computes, once, and goes on until it's told to stop.
  claim before send(_) { send.calls.size + 1 == compute.calls.size }
  claim if succeeds {
    send.calls.size == compute.calls.size and last send returned none
  }

  // It holds each gradient for its own delay, on the timer that doesn't round to milliseconds.
  claim before Timer.sleep(time) {
    time == delay and Timer.sleep.calls.size + 1 == compute.calls.size
  }

  claim before send(_) { delay <= 0s or Timer.sleep.calls.size == compute.calls.size }

  var parameters = copy first
  loop {
    slopes = compute(parameters.weights, shard)

    // The delay has to come between the read and the send, or it wouldn't make the gradient stale.
    if delay > 0s and Timer.sleep(delay) is not :woke { fail NoAnswer {} }
    parameters = send(Gradient { worker, version: parameters.version, slopes }) else return
  }
}

// This runs on another thread, so that the workers compute side by side.
fn compute(weights: [F64], shard: [Example]) -> List<F64> {
  cores.compute(() => logistic.gradient(weights, shard)) else fail NoAnswer {}
}

fn send(take gradient: Gradient) -> Parameters? {
  // The mailbox gets this very gradient, once, and the worker gets its reply.
  claim mailbox.call.calls.size == 1
  claim before mailbox.call<Gradient, Parameters?>(request: sent) { identical(sent, gradient) }
  claim if succeeds {
    last mailbox.call<Gradient, Parameters?> returned reply and identical(result, reply)
  }

  mailbox.call(Inbox, gradient)
}
