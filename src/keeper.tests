fn unit_gradient(worker: Size, version: Size) -> Gradient {
  Gradient { worker, version, slopes: [1.0] }
}

test "the step shrinks with staleness, up to the bound" {
  var keeper = Keeper(1, 6.0, 2)
  for worker, weight in [-6.0, -9.0, -11.0] {
    verdict = keeper.submit(unit_gradient(worker, 0))
    expect verdict == Verdict { outcome: :applied, staleness: worker }
    expect keeper.parameters() == Parameters { version: worker + 1, weights: [weight] }
  }

  expect keeper.submit(unit_gradient(3, 0)) == Verdict { outcome: :too_stale, staleness: 3 }
  expect keeper.parameters() == Parameters { version: 3, weights: [-11.0] }
  expect keeper.rejected == 1
}

test "a gradient that's sent again isn't applied again, even after a newer one" {
  var keeper = Keeper(1, 1.0, Int.max_value())
  expect keeper.submit(unit_gradient(0, 0)).outcome == :applied
  expect keeper.submit(unit_gradient(0, 0)).outcome == :repeated
  expect keeper.submit(unit_gradient(0, 1)).outcome == :applied
  expect keeper.submit(unit_gradient(0, 0)).outcome == :repeated
  expect keeper.parameters() == Parameters { version: 2, weights: [-2.0] }
  expect keeper.rejected == 2
}

type Small = Int where 0 <= it <= 3
type Action = read(worker: Small) | send(worker: Small, slope: i8)

// A worker may send any number of times between two reads.
test "the keeper agrees with the spec's words" (bound: Small, actions: List<Action>) {
  var keeper = Keeper(1, 0.5, bound), versions_read = [0; 4]
  var applied = List<(Int, Int)>(), rejected = 0, weight = 0.0
  for action in actions {
    match action {
      :read(worker) => versions_read[worker] = applied.size
      :send(worker, slope) => {
        version = versions_read[worker]
        _ = keeper.submit(Gradient { worker, version, slopes: [F64(slope)] })
        staleness = applied.size - version
        if staleness <= bound and not applied.has((worker, version)) {
          weight -= 0.5 / F64(1 + staleness) * F64(slope)
          applied.push((worker, version))
        } else {
          rejected += 1
        }
      }
    }

    expect keeper.parameters() == Parameters { version: applied.size, weights: [weight] }
    expect keeper.rejected == rejected
  }
}
