// Makes a simulated run for each combination of settings, and sums each up in a few figures.
import ./dataset { Dataset }
import ./history { History }
import ./keeper { Bound, Step }
import ./ledger { Ledger }
import ./plan { Count, Plan }
import ./schedule { Time }
import ./scoring
import ./second_file { Row }
import ./shut_out
import ./simulated_clock

pub type Target = F64 where it > 0.0 and it.is_finite(), "must be above 0"

pub data Study {
  steps: List<Step>,
  worker_counts: List<Count>,
  bounds: List<Bound>,
  passes: Count,
  delay: Duration = 0s,
  extra_delays: Map<Size, Duration> = Map(),
  target: Target? = none,
}

// What tells one run from the others. The baseline has no bound.
pub data Setting { step: Step, workers: Count, bound: Bound? }

pub Setting is Shown {
  fn text(self) -> LogLine { "step {@step}, workers {@workers}, bound {@bound_name()}" }
}

pub fn Setting.bound_name(self) -> Text {
  if @bound is some(bound) { "{bound}" } else { "sync" }
}

pub data Figures {
  accepted: Int,
  rejected: Int,
  staleness: F64,
  unused_rows: Int,
  time: Time,
  loss: F64,
  reached: Reached?,
  test_loss: F64?,
}

// The first pass whose loss met the target, counting from 1, and when it ended.
pub data Reached { pass: Int, time: Time }

pub type Overflow = in_training(history.Overflow) | in_test_file(line: Int)

pub Overflow is Shown {
  fn text(self) -> LogLine {
    match self {
      :in_training(overflow) => "{overflow}"
      :in_test_file(line) => "the numbers overflowed on line {line} of the test file"
    }
  }
}

pub fn Study.settings(self) -> List<Setting> {
  var settings = List<Setting>()
  for step in @steps {
    for workers in @worker_counts {
      settings.push(Setting { step, workers, bound: none })
      for bound in @bounds { settings.push(Setting { step, workers, bound }) }
    }
  }

  settings
}

// The plan has the setting's numbers and the study's passes and delays, whatever its lists hold.
spec fn is_plan_for(study: Study, setting: Setting, plan: Plan) -> Bool {
  identical(plan.step, setting.step) and plan.passes == study.passes and match setting.bound {
    some(bound) => plan.workers == setting.workers
      and plan.bound == bound
      and plan.delay == study.delay
      and identical(plan.extra_delays, study.extra_delays)
    none => plan.workers == 1
      and (every worker in 0..setting.workers { round_in(study, worker) <= plan.round_of(0) })
      and any worker in 0..setting.workers { round_in(study, worker) == plan.round_of(0) }
  }
}

spec fn round_in(study: Study, worker: Size) -> Int {
  study.delay.micros() + (study.extra_delays.get(worker) else 0s).micros()
}

fn Study.plan(self, setting: Setting) -> Plan {
  claim is_plan_for(self, setting, result)

  plan = Plan {
    workers: setting.workers,
    step: setting.step,
    bound: setting.bound else 0,  // Nothing is stale in the baseline.
    passes: @passes,
    delay: @delay,
    extra_delays: @extra_delays,
  }

  if setting.bound is none { baseline(plan) } else { plan }
}

// Waiting for everyone on every pass is like having one worker, who is as slow as the slowest.
fn baseline(plan: Plan) -> Plan {
  longest = List.filled_by(plan.workers, worker => plan.extra_delay_of(worker)).max()
    else panic("a plan has a worker")
  Plan { ..plan, workers: 1, extra_delays: Map.of_pairs([(0, longest)]) }
}

// Makes the setting's run, and sums it up.
pub fn Study.run(self, setting: Setting, table: Dataset, test_rows: [Row]) -> Figures uses nothing {
  // The figures are those of one simulated run, on the whole table.
  claim simulated_clock.record.calls.size <= 1
  claim before simulated_clock.record(examples, plan) {
    identical(examples, table.examples) and is_plan_for(self, setting, plan)
  }

  claim if succeeds {
    last simulated_clock.record returned run
      and result.accepted == run.ledger.total.accepted
      and result.rejected == run.ledger.total.rejected
      and run.pass_ends?.last() == result.time
      and run.losses.last() is some(loss)
      and identical(result.loss, loss)
  }

  // The test loss is `score`'s mean loss, over all the test rows, with that run's final weights.
  claim before scoring.score_rows(weights, rows) {
    identical(rows, test_rows)
      and last simulated_clock.record returned run
      and run.ledger.passes.last() is some(pass)
      and identical(weights, pass.parameters.weights)
  }

  claim if succeeds {
    last scoring.score_rows returned scores
      and last scoring.mean_loss(scored) returned loss
      and identical(scored, scores)
      and identical(result.test_loss, loss)
  }

  // No gradient is lost or counted twice.
  claim if succeeds {
    result.accepted + result.rejected
      == @passes * (if setting.bound is none { 1 } else { setting.workers })
  }

  run = simulated_clock.record(table.examples, @plan(setting)) catch history.Overflow(e) {
    fail Overflow.in_training(e)
  }

  Figures {
    accepted: run.ledger.total.accepted,
    rejected: run.ledger.total.rejected,
    staleness: mean_staleness(run.ledger),
    unused_rows: shut_out.unused_rows(run),
    time: run.end_of_pass(@passes - 1),
    loss: run.losses[@passes - 1],
    reached: if @target is some(target) { first_reached(run, target) } else { none },
    test_loss: test_loss(run.final_parameters().weights, test_rows),
  }
}

fn test_loss(weights: [F64], rows: [Row]) -> F64? {
  scores = scoring.score_rows(weights, rows) catch scoring.TooLarge { line } {
    fail Overflow.in_test_file(line)
  }

  scoring.mean_loss(scores)
}

fn first_reached(run: History, target: F64) -> Reached? {
  spec losses = run.losses
  claim match result {
    none => every loss in losses { not loss <= target }
    some(reached) => 1 <= reached.pass <= losses.size
      and losses[reached.pass - 1] <= target
      and (every loss in losses[..reached.pass - 1] { not loss <= target })
      and run.pass_ends?.get(reached.pass - 1) == reached.time
  }

  at = try run.losses.find_where(loss => loss <= target)
  Reached { pass: at + 1, time: run.end_of_pass(at) }
}

// This is of the accepted gradients. A run's first is always one of them.
fn mean_staleness(counted: Ledger) -> F64 {
  var total = 0
  for staleness, tally in counted.by_staleness { total += staleness * tally.accepted }
  F64(total) / F64(counted.total.accepted)
}
