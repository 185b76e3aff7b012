// Divides a table's rows among the workers.
import random
import ./logistic { Example }

// The rows are shuffled first, or a table that's sorted by label would give each worker only one
// class. The seed is fixed, so that runs differ only in their timing. The rows are copied, which
// puts each shard's together in memory.
pub fn deal(examples: [Example], workers: Int) -> List<List<Example>> {
  require 1 <= workers <= examples.size

  var rows = List.filled_by(examples.size, row => row), rng = random.new(0)
  rng.shuffle(edit rows)
  split(rows, workers).map(shard => shard.map(row => examples[row]))
}

// Cuts the rows into runs whose sizes differ by at most one.
fn split(rows: [Int], count: Int) -> List<List<Int>> {
  require 1 <= count <= rows.size

  claim result.size == count
  claim result.flat_map(shard => shard) == rows
  claim every shard in result { not shard.is_empty() }

  var shards = List<List<Int>>(), start = 0
  for done in 0..count {
    invariant start <= rows.size and count - done <= rows.size - start
    invariant shards.flat_map(shard => shard) == rows[..start]

    size = (rows.size - start) / (count - done)
    shards.push(rows[start..start + size])
    start += size
  }

  shards
}
