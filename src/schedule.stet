// A simulated clock, and the gradients that are on their way to the keeper.
import ./keeper { Gradient }

// Microseconds since a run began. A Duration would stop at 36,000 years, and all that came later
// would tie.
pub type Time = i128

// `read` is the number of reads that came before this gradient's.
data Held { due: Time, read: Size, gradient: Gradient }

pub type Schedule { pub readonly now: Time = 0, reads: Size = 0, held: Heap<Held> = Heap() }
  claim is_heap(@held.items(), arrives_before)

  // No gradient is overdue, and the next read will be the latest.
  claim every each in @held.items() { @now <= each.due and each.read < @reads }

pub spec fn Schedule.waiting(self) -> Int { @held.size }

pub fn Schedule.new() -> Schedule {
  claim result.now == 0 and result.waiting() == 0

  Schedule {}
}

// Holds a gradient whose worker has just read the parameters, for `round` microseconds.
pub fn Schedule.hold(edit self, take gradient: Gradient, round: Int) {
  require round >= 0

  // It's due one round from now, and nothing else changes.
  claim @now == old @now and @waiting() == (old self).waiting() + 1
  claim is_permutation(
    @held.items(),
    old @held.items() + [Held { due: old @now + round, read: old @reads, gradient }],
  )

  @held.push(Held { due: @now + round, read: @reads, gradient }, arrives_before)
  @reads += 1
}

// Moves the clock on to the next gradient's arrival, and returns it, or none if all have arrived.
pub fn Schedule.next(edit self) -> Gradient? {
  claim (result is none) == ((old self).waiting() == 0)
  claim @waiting() == max((old self).waiting() - 1, 0)
  claim @now >= old @now

  // Just one gradient leaves, when it's due. None of the rest is due sooner, or is due with it and
  // was read earlier.
  claim if result is some(gradient) {
    any arrived in old @held.items() {
      identical(arrived.gradient, gradient)
        and arrived.due == @now
        and is_permutation(@held.items() + [arrived], old @held.items())
        and every other in @held.items() { other.due > @now or other.read >= arrived.read }
    }
  }

  first = try @held.pop(arrives_before)
  @now = first.due
  first.gradient
}

fn arrives_before(one: Held, other: Held) -> Bool {
  one.due < other.due or (one.due == other.due and one.read < other.read)
}
