// A run's settings, and the rules that its workers follow on either clock.
import ./keeper { Bound, Gradient, Parameters, Step }
import ./logistic { Example }

pub type Count = Int where it >= 1

pub data Plan {
  workers: Count,
  step: Step,
  bound: Bound,
  passes: Count,
  delay: Duration = 0s,  // Every worker holds each gradient for this long before sending it.
  extra_delays: Map<Size, Duration> = Map(),  // These workers hold it for longer.
}

pub fn Plan.extra_delay_of(self, worker: Size) -> Duration { @extra_delays.get(worker) else 0s }

pub fn Plan.delay_of(self, worker: Size) -> Duration { @delay + @extra_delay_of(worker) }

// The same in microseconds, for the simulated clock. Unlike a sum of Durations, it's never clamped.
pub fn Plan.round_of(self, worker: Size) -> Int {
  claim result == @delay.micros() + (@extra_delays.get(worker) else 0s).micros()

  @delay.micros() + @extra_delay_of(worker).micros()
}

// Whether the worker whose gradient has just brought the count to `received` should send another.
pub fn Plan.wants_more(self, received: Size) -> Bool {
  // Each of the other workers still owes one, so it stops once theirs would complete the run.
  claim result == (received + (@workers - 1) < @workers * @passes)

  received.ceil_div(@workers) < @passes
}

pub spec fn is_computed_from(gradient: Gradient, read: Parameters, shard: [Example]) -> Bool {
  gradient.version == read.version
    and if logistic.gradient(read.weights, shard) returns slopes {
      identical(gradient.slopes, slopes)
    }
}
