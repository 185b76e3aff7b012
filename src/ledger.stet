// Counts a run's gradients by pass, by staleness and by worker. Nothing outside this module can
// change the counts.
import ./keeper { Parameters, Verdict }

pub data Tally { accepted: Size = 0, rejected: Size = 0 }

// `tally` counts this pass's gradients, and `parameters` are those at its end.
pub data Pass { tally: Tally, parameters: Parameters }

// One gradient: who sent it, what the keeper made of it, and the parameters that it left.
pub data Entry { worker: Size, verdict: Verdict, after: Parameters }

pub type Ledger {
  pub readonly by_worker: List<Tally>,
  pub readonly by_staleness: Map<Size, Tally> = Map(),
  pub readonly passes: List<Pass> = [],  // These are the ones that have ended.
  pub readonly total: Tally = Tally {},
  this_pass: Tally = Tally {},
  pub readonly entries: ProofOnly<List<Entry>> = proof_only([]),
}
  // Every gradient has a row for its worker and one for its staleness.
  claim every entry in @entries {
    entry.worker < @by_worker.size and @by_staleness.has(entry.verdict.staleness)
  }

  claim every _, tally in @by_staleness { tally.accepted + tally.rejected > 0 }

  // Each row counts just the gradients that belong in it.
  claim counts(@total, @entries)
  claim every worker, tally in @by_worker {
    counts(tally, @entries.filter(entry => entry.worker == worker))
  }

  claim every staleness, tally in @by_staleness {
    counts(tally, @entries.filter(entry => entry.verdict.staleness == staleness))
  }

  // A pass is as many gradients as there are workers, in the order in which they arrived.
  claim @passes.size * @by_worker.size <= @entries.size < (@passes.size + 1) * @by_worker.size
  claim every at, pass in @passes {
    is_pass(pass, @entries, at * @by_worker.size, (at + 1) * @by_worker.size)
  }
  claim counts(@this_pass, @entries[@passes.size * @by_worker.size..])

spec fn counts(tally: Tally, entries: [Entry]) -> Bool {
  tally.accepted == entries.count(entry => entry.verdict.outcome is :applied)
    and tally.rejected == entries.count(entry => entry.verdict.outcome is not :applied)
}

spec fn is_pass(pass: Pass, entries: [Entry], start: Int, end: Int) -> Bool {
  0 <= start < end <= entries.size
    and counts(pass.tally, entries[start..end])
    and identical(pass.parameters, entries[end - 1].after)
}

pub fn Ledger.new(workers: Size) -> Ledger {
  require workers >= 1

  claim result.by_worker.size == workers and result.entries.is_empty()

  Ledger { by_worker: List.filled(workers, Tally {}) }
}

pub fn Ledger.add(edit self, worker: Size, verdict: Verdict, after: Parameters) {
  require worker < @by_worker.size

  claim identical(@entries, old @entries + [Entry { worker, verdict, after }])
  claim @by_worker.size == old @by_worker.size

  prove if not @by_staleness.has(verdict.staleness) {
    @entries.filter(entry => entry.verdict.staleness == verdict.staleness).is_empty()
  }

  @entries = proof_only(@entries + [Entry { worker, verdict, after }])
  @total.add(verdict)
  @by_worker[worker].add(verdict)
  @by_staleness.get_or_insert(verdict.staleness, Tally {}).add(verdict)
  @this_pass.add(verdict)
  if @this_pass.accepted + @this_pass.rejected == @by_worker.size {
    @passes.push(Pass { tally: replace(edit @this_pass, Tally {}), parameters: after })
  }
}

// The stalenesses that gradients had, each once, from the lowest up.
pub fn Ledger.stalenesses(self) -> List<Size> {
  claim every at in 1..result.size { result[at - 1] < result[at] }
  claim every entry in @entries { result.has(entry.verdict.staleness) }
  claim every staleness in result { @by_staleness.has(staleness) }

  @by_staleness.keys().sorted()
}

fn Tally.add(edit self, verdict: Verdict) {
  match verdict.outcome {
    :applied => @accepted += 1
    :too_stale | :repeated => @rejected += 1
  }
}
