type Finite = F64 where it.is_finite()

test "a saved model reads back with every digit" (first: Finite, second: Finite, bias: Finite) {
  table = Dataset { label: "y", feature_names: ["b \"é\"", "a"], examples: [] }
  saved = Model.decode(Model(table, [first, second, bias]).encode())
  expect saved.weights.keys() == table.feature_names
  expect saved.weights.values() == [first, second] and saved.bias == bias and saved.label == "y"
}
