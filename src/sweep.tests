import ./helpers { six_rows }
import ./model { Model }
import ./printed { csv_cells }
import ./scaled_dataset
import ./sweep_csv

fn study(passes: Count) -> Study { Study { steps: [], worker_counts: [], bounds: [], passes } }

fn cells(of: Study, setting: Setting) -> List<Text> {
  csv_cells(sweep_csv.line(setting, of.run(setting, six_rows, [])))
}

test "the runs go by step, workers and bound, as given, with each baseline first" {
  given = Study { steps: [2.0, 0.5], worker_counts: [3, 1], bounds: [4, 0, 4], passes: 1 }
  expect given.settings().map(each => cells(given, each)[..3].join(" ")).join(", ")
    == "2 3 sync, 2 3 4, 2 3 0, 2 3 4, 2 1 sync, 2 1 4, 2 1 0, 2 1 4, "
      + "0.5 3 sync, 0.5 3 4, 0.5 3 0, 0.5 3 4, 0.5 1 sync, 0.5 1 4, 0.5 1 0, 0.5 1 4"
}

test "the baseline waits for the slowest of just the workers that it stands for" {
  (workers, expected) = each((1, "0.030000"), (2, "0.045000"), (3, "0.045000"), (4, "3.030000"))
  extra_delays: Map<Size, Duration> = Map.of_pairs([(3, 1s), (1, 5ms), (2, 2ms)])
  uneven = Study { ..study(3), delay: 10ms, extra_delays }
  line = cells(uneven, Setting { step: 0.5, workers, bound: none })
  expect line[3..8] == ["3", "0", "0.000000", "0", expected]
  expect line[8] == cells(uneven, Setting { step: 0.5, workers: 1, bound: 8 })[8]
}

// The four gradients have a staleness of 0, 1, 2 and 3, and the last worker has two rows.
test "the staleness is the mean of just the accepted gradients" {
  expect cells(study(1), Setting { step: 0.5, workers: 4, bound: 2 })[3..7]
    == ["3", "1", "1.000000", "2"]
}

test "seconds are exact, however long the run" {
  longest = (1 << 60) * 1us
  slow = Study { ..study(21), delay: longest, extra_delays: Map.of_pairs([(0, longest - 1us)]) }
  expect cells(slow, Setting { step: 0.5, workers: 1, bound: each(none, 0) })[7]
    == "48422703193487.572971"
}

test "the target is compared with the loss before it's rounded" {
  setting = Setting { step: 0.5, workers: 2, bound: 8 }
  timed = Study { ..study(3), delay: 1s }
  loss = simulated_clock.record(six_rows.examples, timed.plan(setting)).losses[1]
  (target, expected) = each((loss, "2 2.000000"), (F64.from_bits(loss.bits() - 1), "3 3.000000"))
  expect cells(Study { ..timed, target }, setting)[9..11].join(" ") == expected
}

// A row is huge if its number is the least or the greatest, and that overflows at a large step.
data TestRow { x: i8, label: Bool?, is_after_blank: Bool }

fn test_file(rows: [TestRow]) -> Text {
  var text = "y,note,x\n"
  for row in rows {
    if row.is_after_blank { text.add(" \n") }
    exponent = if row.x is -128 | 127 { 306 } else { -1 }
    text.add("{row.label.map(label => "{Int(label)}") else ""},n/a,{row.x}e{exponent}\n")
  }

  text
}

test "a run's test loss is what score gives, to the last digit, or it overflows on the same line" (
  rows: List<TestRow>,
  is_scaled: Bool,
) {
  setting = Setting { step: each(0.5, 30.0), workers: 2, bound: 8 }
  used = if is_scaled { scaled_dataset.scaled(six_rows) } else { six_rows }
  text = test_file(rows)
  test_rows = second_file.read_rows(used, text)

  run = simulated_clock.record(used.examples, study(3).plan(setting))
  trained = Model(used, run.final_parameters().weights)
  scores = scoring.score(trained, text) catch scoring.TooLarge { line } {
    expect study(3).run(setting, used, test_rows) fails Overflow.in_test_file(found)
      and found == line
    return
  }

  expect study(3).run(setting, used, test_rows).test_loss == scoring.mean_loss(scores)
}

test "the first row that overflows is the one that's named, however many rows there are" {
  rows = List.filled_by(20_000, at => Row {
    line: at + 2,
    features: [if at < 4_999 { 1.0 } else { 1e308 }],
    label: none,
  })

  expect test_loss([2.0, 0.0], rows) fails Overflow.in_test_file(5_001)
}
