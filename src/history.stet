// What happened in a run, on either clock: the state after each pass, and the staleness of every
// gradient.
import parallel
import ./keeper { Parameters }
import ./ledger { Ledger }
import ./logistic { Example }
import ./schedule { Time }

pub data History {
  ledger: Ledger,
  losses: List<F64>,       // The loss at the end of each of the ledger's passes.
  shard_sizes: List<Int>,  // The number of rows that each of its workers had.
  pass_ends: List<Time>?,  // When each pass's last gradient arrived, if the clock was simulated.
}

pub data Overflow { pass: Int }

pub Overflow is Shown {
  fn text(self) -> LogLine {
    "the numbers overflowed in pass {@pass}: use a smaller step, or scale the features down"
  }
}

// Returns the loss at the end of each pass, and fails at the first pass that overflowed.
pub fn measure_losses(counted: Ledger, examples: [Example]) -> List<F64> {
  losses =
    parallel.map(counted.passes, pass => logistic.mean_loss(pass.parameters.weights, examples))
  for at, pass in counted.passes {
    if not (losses[at].is_finite() and pass.parameters.weights.all(weight => weight.is_finite())) {
      fail Overflow { pass: at + 1 }
    }
  }

  losses
}

pub fn History.final_parameters(self) -> Parameters {
  (@ledger.passes.last() else panic("a run has at least one pass")).parameters
}

// When the pass at this index ended.
pub fn History.end_of_pass(self, at: Int) -> Time {
  (@pass_ends else panic("only the simulated clock notes its times"))[at]
}
