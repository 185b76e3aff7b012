import ./helpers { Finite }

test "a saved model reads back with every digit" (first: Finite, second: Finite, bias: Finite) {
  table = Dataset { label: "y", feature_names: ["b \"é\"", "a"], examples: [] }
  saved = Model.decode(Model(table, [first, second, bias]).encode())
  expect saved.weights.keys() == table.feature_names
  expect saved.weights.values() == [first, second] and saved.bias == bias and saved.label == "y"
}

test "a model with no scales is saved as it always was" {
  saved = """
    \{
      "label": "y",
      "weights": \{
        "x": 0.5
      },
      "bias": 0.25
    }

    """
  model = Model { label: "y", weights: Map.of_pairs([("x", 0.5)]), bias: 0.25 }
  expect model.encode() == saved and Model.decode(saved) == model
}

test "a model's scales read back with every digit" (column: List<Finite>) {
  scales: Map<Text, Scale> = Map.of_pairs([("x", scaling.measure(column))])
  model = Model { label: "y", weights: Map.of_pairs([("x", 0.5)]), bias: 0.25, scales }
  expect Model.decode(model.encode()) == model
}

test "a model whose scales are damaged is refused" {
  scales = each(
    `{}`,
    `{"z":"constant"}`,
    `{"x":{"varying":{"unit":1,"mean":0,"mean_remainder":0,"deviation":0}}}`,
    `{"x":{"varying":{"unit":-1,"mean":0,"mean_remainder":0,"deviation":1}}}`,
  )
  expect Model.decode(
    `{"label":"y","weights":{"x":1},"bias":0,"scales":` + scales + "}"
  ) fails json.Error { .. }
}

fn scaled_model(first: Str, second: Str) -> Model {
  Model {
    label: "y",
    weights: Map.of_pairs([("{first}", 0.5), ("{second}", 0.0)]),
    bias: 0.25,
    scales: Map.of_pairs([("{first}", scaling.measure([1.0, 3.0])), ("{second}", :constant)]),
  }
}

fn expect_named(damaged: Str, key: Str) {
  _ = Model.decode(damaged) catch e {
    named: LogLine = "the key {key} isn't known"
    expect "{e}" == "{named}"
    return
  }

  panic("this model was accepted: {damaged}")
}

// The objects are found in the text, so this covers any that a later model has.
test "a key that's added to any object of a model is refused by name" (ending: Text) {
  key = each("note", "Scales", "$schema", "", "_{ending}")
  member = "{json.quote(key)}:{each("1", "null", `{"a":[]}`)}"
  saved = json.encode(scaled_model("a", "b"))

  // The keys of these two objects are the features' names.
  by_feature = [`"weights":`, `"scales":`]
  var open = List<Int>()
  for at, byte in saved.bytes {
    if byte == '{' { open.push(at) }
    if byte != '}' { continue }

    start = open.pop() else panic("the braces match")
    if by_feature.any(name => saved[..start].ends_with(name)) { continue }
    expect_named("{saved[..=start]}{member},{saved[start + 1..]}", key)
    expect_named("{saved[..at]},{member}{saved[at..]}", key)
  }
}

test "any key of a model that's misspelled is refused by name" {
  saved = json.encode(scaled_model("a", "b"))
  for before in saved.split_text(`":`) {
    (_, some(key)) = before.cut_last('"') else continue
    if key is "a" | "b" or before.ends_with("}") { continue }
    expect_named(saved.replace("\"{key}\":", "\"{key}z\":"), "{key}z")
  }
}

test "a feature may have any name, even that of a key" (other: Text) {
  model = scaled_model(each("scales", "varying", "constant", "unit", "Scales", "\u{0}"), "_{other}")
  expect Model.decode(model.encode()) == model
}
