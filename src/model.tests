type Finite = F64 where it.is_finite()

test "a saved model reads back with every digit" (first: Finite, second: Finite, bias: Finite) {
  table = Dataset { label: "y", feature_names: ["b \"é\"", "a"], examples: [] }
  saved = Model.decode(Model(table, [first, second, bias]).encode())
  expect saved.weights.keys() == table.feature_names
  expect saved.weights.values() == [first, second] and saved.bias == bias and saved.label == "y"
}

test "a model with no scales is saved as it always was" {
  saved = """
    \{
      "label": "y",
      "weights": \{
        "x": 0.5
      },
      "bias": 0.25
    }

    """
  model = Model { label: "y", weights: Map.of_pairs([("x", 0.5)]), bias: 0.25 }
  expect model.encode() == saved and Model.decode(saved) == model
}

test "a model's scales read back with every digit" (column: List<Finite>) {
  scales: Map<Text, Scale> = Map.of_pairs([("x", scaling.measure(column))])
  model = Model { label: "y", weights: Map.of_pairs([("x", 0.5)]), bias: 0.25, scales }
  expect Model.decode(model.encode()) == model
}

test "a model whose scales are damaged is refused" {
  scales = each(
    `{}`,
    `{"z":"constant"}`,
    `{"x":{"varying":{"unit":1,"mean":0,"mean_remainder":0,"deviation":0}}}`,
    `{"x":{"varying":{"unit":-1,"mean":0,"mean_remainder":0,"deviation":1}}}`,
  )
  expect Model.decode(
    `{"label":"y","weights":{"x":1},"bias":0,"scales":` + scales + "}"
  ) fails json.Error { .. }
}
