fn numbered_rows(count: Size, is_positive: fn(Int) -> Bool) -> List<Example> {
  List.filled_by(count, row => Example { features: [F64(row)], is_positive: is_positive(row) })
}

test "every row is in exactly one shard, and the shards are even" {
  for count in 1..=20 {
    examples = numbered_rows(count, row => row % 3 == 0)
    for workers in 1..=count {
      shards = deal(examples, workers)
      expect shards.size == workers
      expect shards.flatten().sorted_by(example => example.features[0]) == examples
      expect shards.all(shard => count / workers <= shard.size <= count.ceil_div(workers))
    }
  }
}

test "sorted or alternating labels still give each shard both classes" {
  run_length = each(1, 100)
  for shard in deal(numbered_rows(200, row => row / run_length % 2 == 0), 4) {
    expect 15 <= shard.count(example => example.is_positive) <= 35
  }
}
