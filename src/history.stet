// What happened in a run: the state after each pass, and the staleness of every gradient.
import parallel
import ./keeper { Parameters, Verdict }
import ./logistic { Example }
import ./training { Plan }

pub data Tally { accepted: Size = 0, rejected: Size = 0 }

// `tally` counts this pass's gradients, and the rest describes the parameters at its end.
pub data Pass { tally: Tally, parameters: Parameters, loss: F64 }

pub data History { passes: List<Pass>, by_staleness: Map<Size, Tally>, by_worker: List<Tally> }

pub data Overflow { pass: Int }

pub Overflow is Shown {
  fn text(self) -> LogLine {
    "the numbers overflowed in pass {@pass}: use a smaller step, or scale the features down"
  }
}

fn Tally.add(edit self, verdict: Verdict) {
  match verdict.outcome {
    :applied => @accepted += 1
    :too_stale | :repeated => @rejected += 1
  }
}

// Trains on the examples, and returns what happened.
pub fn record(examples: [Example], plan: Plan) -> History {
  require plan.workers <= examples.size

  var by_staleness = Map<Size, Tally>(), by_worker = List.filled(plan.workers, Tally {})
  var pass_ends = List<(Tally, Parameters)>(), this_pass = Tally {}
  training.run(examples, plan, (gradient, verdict, parameters) => {
    by_staleness.get_or_insert(verdict.staleness, Tally {}).add(verdict)
    by_worker[gradient.worker].add(verdict)
    this_pass.add(verdict)
    if this_pass.accepted + this_pass.rejected == plan.workers {
      pass_ends.push((replace(edit this_pass, Tally {}), parameters))
    }
  })

  // Measuring the loss during the run would hold up the keeper or take a core from the workers,
  // and so change the staleness that's being studied.
  passes = parallel.map(pass_ends, ((tally, parameters)) => {
    Pass { tally, parameters, loss: logistic.mean_loss(parameters.weights, examples) }
  })

  if passes.find_where(pass => not pass.is_finite()) is some(at) { fail Overflow { pass: at + 1 } }
  History { passes, by_staleness, by_worker }
}

fn Pass.is_finite(self) -> Bool {
  @loss.is_finite() and @parameters.weights.all(weight => weight.is_finite())
}

pub fn History.final_parameters(self) -> Parameters {
  (@passes.last() else panic("a run has at least one pass")).parameters
}
