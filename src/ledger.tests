import ./keeper { Outcome }

fn Ledger.note(edit self, worker: Size, outcome: Outcome, staleness: Size, version: Size) {
  @add(worker, Verdict { outcome, staleness }, Parameters { version, weights: [] })
}

// No run repeats a gradient, so only this test has the ledger count one.
test "a repeat counts as rejected, and a pass is listed once it has ended" {
  var ledger = Ledger(2)
  ledger.note(1, :applied, 0, 1)
  expect ledger.passes.is_empty()

  ledger.note(1, :repeated, 1, 1)
  ledger.note(0, :too_stale, 1, 1)
  one_of_each = Tally { accepted: 1, rejected: 1 }
  expect ledger.by_worker == [Tally { rejected: 1 }, one_of_each]
  expect ledger.by_staleness
    == Map.of_pairs([(0, Tally { accepted: 1 }), (1, Tally { rejected: 2 })])
  expect ledger.passes
    == [Pass { tally: one_of_each, parameters: Parameters { version: 1, weights: [] } }]
}
