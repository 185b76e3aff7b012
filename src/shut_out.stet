// Finds the workers that had no gradient accepted in a run, and warns of them.
import ./history { History }
import ./ledger { Entry, Ledger }

// The workers that were shut out, and the rows in their shards, each out of how many.
pub data ShutOut { workers: Int, all_workers: Int, rows: Int, all_rows: Int }

pub ShutOut is Shown {
  fn text(self) -> LogLine {
    "{@workers} of {@all_workers} workers had every gradient rejected, so {@rows} of {@all_rows} rows were never learned from"
  }
}

pub fn warn(run: History) {
  // This run's counts are printed once if it has any, and otherwise nothing is.
  claim before count(counted) { identical(counted, run) }
  claim last count returned found and match found {
    some(counts) => print.calls.size == 1 and print(counts) called
    none => print never called
  }

  if count(run) is some(counts) { print(counts) }
}

fn print(counts: ShutOut) {
  claim Log.line.calls.size == 1

  Log.line("stale: warning: {counts}")
}

pub fn count(run: History) -> ShutOut? {
  require run.shard_sizes.size == run.ledger.by_worker.size

  // There are counts exactly when some worker had no gradient applied, and they're of just those.
  spec unheard = unheard_workers(run.ledger)
  claim (result is none) == unheard.is_empty()
  claim if result is some(counts) {
    counts.workers == unheard.size
      and counts.all_workers == run.ledger.by_worker.size
      and counts.rows == unheard.sum(worker => run.shard_sizes.get(worker) else 0)
      and counts.all_rows == run.shard_sizes.sum()
  }

  workers = shut_out_workers(run.ledger)
  if workers.is_empty() { return none }

  ShutOut {
    workers: workers.size,
    all_workers: run.ledger.by_worker.size,
    rows: unused_rows(run),
    all_rows: run.shard_sizes.sum(),
  }
}

// The number of rows that were never learned from.
pub fn unused_rows(run: History) -> Int {
  require run.shard_sizes.size == run.ledger.by_worker.size

  claim result == unheard_workers(run.ledger).sum(worker => run.shard_sizes.get(worker) else 0)

  shut_out_workers(run.ledger).sum(worker => run.shard_sizes[worker])
}

fn shut_out_workers(counted: Ledger) -> List<Int> {
  claim result == unheard_workers(counted)

  tallies = counted.by_worker
  prove every worker, tally in tallies {
    (tally.accepted == 0) == is_unheard(worker, counted.entries)
  }

  List.filled_by(tallies.size, worker => worker).filter(worker => tallies[worker].accepted == 0)
}

// This goes by the gradients themselves, where the code goes by their tallies.
spec fn unheard_workers(counted: Ledger) -> List<Int> {
  range_list(0, counted.by_worker.size).filter(worker => is_unheard(worker, counted.entries))
}

spec fn is_unheard(worker: Int, entries: [Entry]) -> Bool {
  entries.filter(entry => entry.worker == worker).count(entry => entry.verdict.outcome is :applied)
    == 0
}
