// The parameter keeper's rules: which gradients are applied, and with what step. Nothing outside
// this module can change the parameters.

pub type Step = F64 where it > 0.0 and it.is_finite(), "must be above 0"
pub type Bound = Int where it >= 0

pub data Parameters { version: Size, weights: List<F64> }

// `version` is that of the parameters that the worker read to compute the slopes.
pub data Gradient { worker: Size, version: Size, slopes: List<F64> }

pub type Outcome = applied | too_stale | repeated
pub data Verdict { outcome: Outcome, staleness: Size }

pub type Keeper {
  pub readonly base_step: Step,
  pub readonly bound: Bound,
  pub readonly version: Size = 0,
  pub readonly weights: List<F64>,
  pub readonly rejected: Size = 0,
  // For each worker, the version of the last gradient that was applied. A worker reads ever newer
  // versions, so this is enough to spot a repeat.
  last_applied: Map<Size, Size> = Map(),
  // The worker and the version of every gradient that has been applied.
  applied: ProofOnly<List<(Size, Size)>> = proof_only([]),
}
  claim @version == @applied.size

  // No worker's gradient for a given version is ever applied twice.
  claim every later in 0..@applied.size {
    every earlier in 0..later { @applied[earlier] != @applied[later] }
  }

  claim every tag in @applied { @last_applied.get(tag.0) is some(last) and tag.1 <= last }
  claim every worker, last in @last_applied { @applied.has((worker, last)) }

pub fn Keeper.new(weight_count: Size, base_step: Step, bound: Bound) -> Keeper {
  claim result.version == 0 and result.rejected == 0 and result.received() == 0
  claim result.weights.size == weight_count and every weight in result.weights { weight == 0.0 }
  claim identical(result.base_step, base_step) and result.bound == bound

  Keeper { base_step, bound, weights: List.filled(weight_count, 0.0) }
}

pub fn Keeper.parameters(self) -> Parameters {
  claim result.version == @version and identical(result.weights, @weights)

  Parameters { version: @version, weights: @weights }
}

// The number of gradients that have been applied or rejected.
pub fn Keeper.received(self) -> Int {
  claim result == @applied.size + @rejected

  @version + @rejected
}

pub fn Keeper.submit(edit self, gradient: Gradient) -> Verdict {
  require gradient.version <= @version, gradient.slopes.size == @weights.size

  // Every gradient is counted, whatever becomes of it.
  claim @received() == (old self).received() + 1

  claim result.staleness == old @version - gradient.version
  claim identical(@base_step, old @base_step) and @bound == old @bound

  // A gradient is applied exactly when it's within the bound, and newer than all that were applied
  // for its worker.
  claim (result.outcome is :applied)
    == (result.staleness <= @bound
      and every tag in old @applied { tag.0 != gradient.worker or tag.1 < gradient.version })

  claim if result.outcome is :applied {
    @version == old @version + 1
      and @rejected == old @rejected
      and @applied == old @applied + [(gradient.worker, gradient.version)]
  } else {
    @version == old @version
      and @rejected == old @rejected + 1
      and @applied == old @applied
      and identical(@weights, old @weights)
  }

  claim @weights.size == old @weights.size
  claim if result.outcome is :applied {
    every i in 0..@weights.size {
      identical(
        @weights[i],
        (old @weights)[i] - @base_step / F64(1 + result.staleness) * gradient.slopes[i],
      )
    }
  }

  staleness = @version - gradient.version
  outcome = @judge(gradient, staleness)
  if outcome is :applied {
    descend(edit @weights, gradient.slopes, @base_step / F64(1 + staleness))
    @version += 1
    @last_applied[gradient.worker] = gradient.version
    @applied = proof_only(@applied + [(gradient.worker, gradient.version)])
  } else {
    @rejected += 1
  }

  Verdict { outcome, staleness }
}

fn Keeper.judge(self, gradient: Gradient, staleness: Size) -> Outcome {
  if @last_applied.get(gradient.worker) is some(last) and gradient.version <= last {
    return :repeated
  }

  if staleness <= @bound { :applied } else { :too_stale }
}

fn descend(edit weights: [F64], slopes: [F64], step: F64) {
  require weights.size == slopes.size

  for i in 0..weights.size { weights[i] -= step * slopes[i] }
}
