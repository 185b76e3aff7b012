// What happened in a run: the state after each pass, and the staleness of every gradient.
import parallel
import ./keeper { Keeper, Parameters }
import ./ledger { Ledger }
import ./logistic { Example }
import ./plan { Plan }
import ./real_clock
import ./schedule { Time }
import ./shards
import ./simulated_clock

// `losses` has the loss at the end of each of the ledger's passes, and `shard_sizes` has the number
// of rows that each of its workers had.
pub data History { ledger: Ledger, losses: List<F64>, shard_sizes: List<Int> }

// `pass_ends` has the time at which each pass's last gradient arrived.
pub data Simulated { history: History, pass_ends: List<Time> }

pub data Overflow { pass: Int }

pub Overflow is Shown {
  fn text(self) -> LogLine {
    "the numbers overflowed in pass {@pass}: use a smaller step, or scale the features down"
  }
}

// Trains on the examples, and returns what happened.
pub fn record(examples: [Example], plan: Plan) -> History {
  require plan.workers <= examples.size

  // It's the whole table that's dealt to the workers.
  claim before shards.deal(table, count) { identical(table, examples) and count == plan.workers }

  // The ledger has an entry for every gradient that the keeper was given.
  claim if succeeds {
    result.ledger.entries.size == Keeper.submit.calls.size
      and result.ledger.by_worker.size == plan.workers
  }

  // The nth entry is the nth gradient's, with its worker, its verdict and the parameters after it.
  claim before Ledger.add(_, worker, verdict, after) {
    Ledger.add.calls.size + 1 == Keeper.submit.calls.size
      and (last Keeper.submit(_, gradient) returned given
        and gradient.worker == worker
        and given == verdict)
      and last Keeper.parameters returned read
      and identical(read, after)
  }

  // The shards' sizes are the run's, and cover the table.
  claim if succeeds {
    result.shard_sizes.sum() == examples.size
      and last real_clock.run returned sizes
      and identical(result.shard_sizes, sizes)
  }

  var counted = Ledger(plan.workers)
  shard_sizes = real_clock.run(examples, plan, (gradient, verdict, after) => {
    counted.add(gradient.worker, verdict, after)
  })

  // Measuring the loss during the run would hold up the keeper or take a core from the workers,
  // and so change the staleness that's being studied.
  losses = measure_losses(counted, examples)
  History { ledger: counted, losses, shard_sizes }
}

// The same on the simulated clock. It uses no port, so the examples and the plan decide its result.
pub fn record_simulated(examples: [Example], plan: Plan) -> Simulated uses nothing {
  require plan.workers <= examples.size

  // It's all from a run with these examples and this plan.
  claim before simulated_clock.run(table, planned) {
    identical(table, examples) and identical(planned, plan)
  }

  claim if succeeds {
    last simulated_clock.run returned run
      and identical(result.history.ledger, run.ledger)
      and identical(result.history.shard_sizes, run.shard_sizes)
      and identical(result.pass_ends, run.pass_ends)
  }

  simulated_clock.Run { ledger, pass_ends, shard_sizes } = take simulated_clock.run(examples, plan)
  losses = measure_losses(ledger, examples)
  Simulated { history: History { ledger, losses, shard_sizes }, pass_ends }
}

// Returns the loss at the end of each pass, and fails at the first pass that overflowed.
fn measure_losses(counted: Ledger, examples: [Example]) -> List<F64> {
  losses =
    parallel.map(counted.passes, pass => logistic.mean_loss(pass.parameters.weights, examples))
  for at, pass in counted.passes {
    if not (losses[at].is_finite() and pass.parameters.weights.all(weight => weight.is_finite())) {
      fail Overflow { pass: at + 1 }
    }
  }

  losses
}

pub fn History.final_parameters(self) -> Parameters {
  (@ledger.passes.last() else panic("a run has at least one pass")).parameters
}
