// The final weights, by the names of their columns.
import json { Json }
import ./dataset { Dataset }
import ./scaling { Scale }

// After a scaled run, each weight applies to its column's number once that has been scaled.
// `unknown_key` lists these fields by hand, so change it with them.
pub data Model { label: Text, weights: Map<Text, F64>, bias: F64, scales: Map<Text, Scale>? = none }
  where scales is not some(known) or weights.all((name, _) => known.has(name)),
    "each weight needs a scale"

Model is Json { is_saved = true }

pub fn Model.new(trained_on: Dataset, weights: [F64]) -> Model {
  require weights.size == trained_on.feature_names.size + 1
  proved require dataset.are_distinct(trained_on.feature_names)

  // Each weight gets the name of the feature that it was trained on, and the last is the bias.
  claim result.weights.size == trained_on.feature_names.size
  claim every at, name in trained_on.feature_names {
    result.weights.get(name) is some(weight) and identical(weight, weights[at])
  }

  claim identical(result.bias, weights[weights.size - 1]) and result.label == trained_on.label

  // It has the table's scales if it was scaled, each under its feature's name, and otherwise none.
  claim match trained_on.measured {
    some(columns) => result.scales is some(kept) and every at, name in trained_on.feature_names {
      kept.get(name) is some(scale) and identical(scale, columns[at].scale)
    }
    none => result.scales is none
  }

  names = trained_on.feature_names
  Model {
    label: trained_on.label,
    weights: by_name(names, weights[..names.size]),
    bias: weights[names.size],
    scales: trained_on.scales().map(scales => by_name(names, scales)),
  }
}

fn by_name<T: Copy>(names: [Text], values: [T]) -> Map<Text, T> {
  require values.size == names.size
  proved require dataset.are_distinct(names)

  var named = Map<Text, T>()
  for i, name in names {
    invariant every later in i..names.size { not named.has(names[later]) }

    named[name] = values[i]
  }

  named
}

pub fn Model.encode(self) -> Text { json.pretty(json.encode(self)) + "\n" }

pub data UnknownKey { key: Text }

pub UnknownKey is Shown {
  fn text(self) -> LogLine { "the key {@key} isn't known" }
}

pub fn Model.decode(saved: [u8]) -> Model {
  json.decode_saved<Model>(saved) catch e {
    if unknown_key(saved) is some(key) { fail UnknownKey { key } }
    fail e
  }
}

// The library refuses every unknown key, but its message leaves the name out. These lists have to
// match the fields of Model and Spread, and the cases of Scale, or the wrong key may be named.
fn unknown_key(saved: [u8]) -> Text? {
  doc = json.parse(saved) catch _ { return none }
  if key_outside(doc.root(), ["label", "weights", "bias", "scales"]) is some(key) { return key }

  for scale in try doc.at("scales").as_object() {
    found = key_outside(scale.value, ["constant", "varying"])
      else key_outside(scale.value.at("varying"), ["unit", "mean", "mean_remainder", "deviation"])
    if found is not none { return found }
  }

  none
}

fn key_outside(node: json.Node, known: [Str]) -> Text? {
  for member in try node.as_object() {
    if not known.has(member.name) { return member.name }
  }

  none
}

// A saved model reads back with the same names in the same order, and every digit of each weight.
pub proof fn reads_back(model: Model) { claim json.is_copy(Model.decode(model.encode()), model) }
