// The options of `train` and `sweep`. The comment beside each is its line in `--help`.
import cli
import ./keeper { Bound, Step }
import ./lists { Bounds, Counts, Steps }
import ./plan { Count, Plan }
import ./sweep { Study }

pub data Train {
  label: Text?,                   // the column of 0s and 1s, if it isn't the last
  scale: Bool,                    // scale each feature by its column's mean and deviation
  workers: Count = 4,             // how many workers to run
  step: Step = 0.5,               // the base step size
  bound: Bound = 8,               // reject a gradient that's more than this many versions old
  passes: Count = 20,             // each pass is as many gradients as there are workers
  delay: Duration = 0s,           // how long every worker holds a gradient before sending it
  slow: List<(Count, Duration)>,  // make one worker hold its gradients for longer, as in 3=20ms
  simulate: Bool,                 // use a simulated clock, which never waits and always repeats
  out: cli.File?,                 // save the final weights here, for `score`
}
  where slow.all(((worker, _)) => worker <= workers), "--slow names a worker above --workers",
    names_each_once(slow), "--slow names a worker twice"

pub data Sweep {
  label: Text?,  // the column of 0s and 1s, if it isn't the last
  scale: Bool,  // scale each feature by its column's mean and deviation
  step: Steps = Steps { items: [0.5] },  // the base step sizes to try, as in 0.1,0.5
  workers: Counts = Counts { items: [4] },  // the counts of workers to try
  bound: Bounds = Bounds { items: [8] },  // the bounds on staleness to try
  passes: Count = 20,  // each pass is as many gradients as there are workers
  delay: Duration = 0s,  // how long every worker holds a gradient
  slow: List<(Count, Duration)>,  // make one worker hold them for longer, as in 3=20ms
  target: sweep.Target?,  // report the first pass whose loss is at most this
  test_file: cli.File?,  // report the loss of each run's final weights on this table
}
  where slow.all(((worker, _)) => workers.items.any(count => worker <= count)),
    "--slow names a worker above the largest of --workers",
    names_each_once(slow), "--slow names a worker twice"

fn names_each_once(slow: [(Count, Duration)]) -> Bool {
  slow.all(((worker, _)) => slow.count(other => other.0 == worker) == 1)
}

pub Train is cli.Cli {
  label as "--label COLUMN", slow as "--slow WORKER=TIME", out as "-o --out MODEL"
}

pub Sweep is cli.Cli {
  label as "--label COLUMN",
  step as "--step LIST",
  workers as "--workers LIST",
  bound as "--bound LIST",
  target as "--target LOSS",
  slow as "--slow WORKER=TIME",
  test_file as "--test FILE"
}

// Users number the workers from 1.
fn extra_delays(slow: [(Count, Duration)]) -> Map<Size, Duration> {
  Map.of(slow, ((worker, delay)) => (worker - 1, delay))
}

pub fn Train.plan(self) -> Plan {
  Plan {
    workers: @workers,
    step: @step,
    bound: @bound,
    passes: @passes,
    delay: @delay,
    extra_delays: extra_delays(@slow),
  }
}

pub fn Sweep.study(self) -> Study {
  Study {
    steps: @step.items,
    worker_counts: @workers.items,
    bounds: @bound.items,
    passes: @passes,
    delay: @delay,
    extra_delays: extra_delays(@slow),
    target: @target,
  }
}
