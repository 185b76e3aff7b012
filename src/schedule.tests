type Round = Int where 0 <= it <= 3
type Action = hold(Round) | next

// Each gradient's worker is the number of its action. The model's sort is stable.
test "gradients arrive when they're due, and ties go by the order of the reads" (
  actions: List<Action>,
) {
  var clock = Schedule(), waiting = List<(Int, Int)>(), now = 0
  for worker, action in actions {
    match action {
      :hold(round) => {
        clock.hold(Gradient { worker, version: 0, slopes: [] }, round)
        waiting.push((now + round, worker))
        waiting.sort_by(((due, _)) => due)
      }
      :next if waiting.is_empty() => expect clock.next() is none
      :next => {
        (due, sender) = waiting.remove(0)
        now = due
        expect clock.next()?.worker == sender
      }
    }

    expect clock.now == now
  }
}
