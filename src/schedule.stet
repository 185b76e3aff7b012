// A simulated clock, and the gradients that are on their way to the keeper.
import ./keeper { Gradient }

// Microseconds since a run began. A Duration would stop at 36,000 years, and all that came later
// would tie.
pub type Time = i128

// `read` is the number of reads that came before this gradient's.
data Held { due: Time, read: Size, gradient: Gradient }

pub type Schedule { pub readonly now: Time = 0, reads: Size = 0, held: Heap<Held> = Heap() }

pub fn Schedule.new() -> Schedule { Schedule {} }

// Holds a gradient whose worker has just read the parameters, for `round` microseconds.
pub fn Schedule.hold(edit self, take gradient: Gradient, round: Int) {
  require round >= 0

  @held.push(Held { due: @now + round, read: @reads, gradient }, arrives_before)
  @reads += 1
}

// Moves the clock on to the next gradient's arrival, and returns it, or none if all have arrived.
pub fn Schedule.next(edit self) -> Gradient? {
  first = try @held.pop(arrives_before)
  @now = first.due
  first.gradient
}

fn arrives_before(one: Held, other: Held) -> Bool {
  one.due < other.due or (one.due == other.due and one.read < other.read)
}
