import ./logistic { Example }

const table = Dataset {
  label: "y",
  feature_names: ["x"],
  examples: List.filled_by(6, row => Example { features: [F64(row) - 2.0], is_positive: row >= 3 }),
}

fn study(passes: Count) -> Study { Study { steps: [], worker_counts: [], bounds: [], passes } }

fn cells(of: Study, setting: Setting) -> List<Text> {
  of.line(setting, table, none).trim().split(',').map(cell => "{cell}")
}

test "the runs go by step, workers and bound, as given, with each baseline first" {
  given = Study { steps: [2.0, 0.5], worker_counts: [3, 1], bounds: [4, 0, 4], passes: 1 }
  expect given.settings().map(each => cells(given, each)[..3].join(" ")).join(", ")
    == "2 3 sync, 2 3 4, 2 3 0, 2 3 4, 2 1 sync, 2 1 4, 2 1 0, 2 1 4, "
      + "0.5 3 sync, 0.5 3 4, 0.5 3 0, 0.5 3 4, 0.5 1 sync, 0.5 1 4, 0.5 1 0, 0.5 1 4"
}

test "the baseline waits for the slowest of just the workers that it stands for" {
  (workers, expected) = each((1, "0.030000"), (2, "0.045000"), (3, "0.045000"), (4, "3.030000"))
  extra_delays: Map<Size, Duration> = Map.of_pairs([(3, 1s), (1, 5ms), (2, 2ms)])
  uneven = Study { ..study(3), delay: 10ms, extra_delays }
  line = cells(uneven, Setting { step: 0.5, workers, bound: none })
  expect line[3..8] == ["3", "0", "0.000000", "0", expected]
  expect line[8] == cells(uneven, Setting { step: 0.5, workers: 1, bound: 8 })[8]
}

// The four gradients have a staleness of 0, 1, 2 and 3, and the last worker has two rows.
test "the staleness is the mean of just the accepted gradients" {
  expect cells(study(1), Setting { step: 0.5, workers: 4, bound: 2 })[3..7]
    == ["3", "1", "1.000000", "2"]
}

test "seconds are exact, however long the run" {
  longest = (1 << 60) * 1us
  slow = Study { ..study(21), delay: longest, extra_delays: Map.of_pairs([(0, longest - 1us)]) }
  expect cells(slow, Setting { step: 0.5, workers: 1, bound: each(none, 0) })[7]
    == "48422703193487.572971"
}

test "the target is compared with the loss before it's rounded" {
  setting = Setting { step: 0.5, workers: 2, bound: 8 }
  timed = Study { ..study(3), delay: 1s }
  loss = history.record_simulated(table.examples, timed.plan(setting)).history.losses[1]
  (target, expected) = each((loss, "2 2.000000"), (F64.from_bits(loss.bits() - 1), "3 3.000000"))
  expect cells(Study { ..timed, target }, setting)[9..11].join(" ") == expected
}
