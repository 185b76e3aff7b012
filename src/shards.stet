// Divides a table's rows among the workers.
import random
import ./logistic { Example }

// The rows are shuffled first, or a table that's sorted by label would give each worker only one
// class. The seed is fixed, so that runs differ only in their timing. The rows are copied, which
// puts each shard's together in memory.
pub fn deal(examples: [Example], workers: Int) -> List<List<Example>> {
  require 1 <= workers <= examples.size

  // Each worker has a shard, and together they have every row of the table once.
  claim result.size == workers
  claim is_permutation(result.flat_map(shard => shard), examples)
  claim result.sum(shard => shard.size) == examples.size

  // No shard is empty, or has two rows more than another.
  claim every shard in result { not shard.is_empty() }
  claim every shard in result {
    examples.size / workers <= shard.size <= examples.size / workers + 1
  }

  var rows = List.filled_by(examples.size, row => row), rng = random.new(0)
  rng.shuffle(edit rows)
  cut = split(rows, workers)
  dealt = cut.map(shard => shard.map(row => examples[row]))

  // The shuffle keeps every row number, and the shards join up to those numbers' rows.
  spec first = examples[0]
  prove is_permutation(rows, range_list(0, examples.size))
  proof joined_shards(cut, dealt, row => examples.get(row) else first)
  proof sum_by_pieces(dealt.flat_map(shard => shard), dealt, _ => 1)
  dealt
}

// Cuts the rows into runs whose sizes differ by at most one.
fn split(rows: [Int], count: Int) -> List<List<Int>> {
  require 1 <= count <= rows.size

  claim result.size == count
  claim result.flat_map(shard => shard) == rows
  claim every shard in result { not shard.is_empty() }
  claim every shard in result { rows.size / count <= shard.size <= rows.size / count + 1 }

  spec least = rows.size / count
  var shards = List<List<Int>>(), start = 0
  for done in 0..count {
    invariant shards.flat_map(shard => shard) == rows[..start]
    invariant least * (count - done) <= rows.size - start <= (least + 1) * (count - done)

    size = (rows.size - start) / (count - done)
    shards.push(rows[start..start + size])
    start += size
  }

  shards
}

// Looking up each shard's rows and then joining the shards is the same as joining them first.
proof fn joined_shards(cut: [List<Int>], dealt: [List<Example>], look_up: fn(Int) -> Example) {
  require dealt.size == cut.size,
    every i in 0..cut.size { identical(dealt[i], cut[i].map(look_up)) }

  claim identical(dealt.flat_map(shard => shard), cut.flat_map(shard => shard).map(look_up))

  if cut.size > 0 {
    joined_shards(cut[..cut.size - 1], dealt[..cut.size - 1], look_up)
  }
}
