// The final weights, by the names of their columns.
import json { Json }
import ./dataset { Dataset }

pub data Model { label: Text, weights: Map<Text, F64>, bias: F64 }

Model is Json { is_saved = true }

pub fn Model.new(trained_on: Dataset, weights: [F64]) -> Model {
  require weights.size == trained_on.feature_names.size + 1

  var by_name = Map<Text, F64>()
  for i, name in trained_on.feature_names { by_name[name] = weights[i] }
  Model { label: trained_on.label, weights: by_name, bias: weights[weights.size - 1] }
}

pub fn Model.encode(self) -> Text { json.pretty(json.encode(self)) + "\n" }

pub fn Model.decode(saved: [u8]) -> Model { json.decode<Model>(saved) }
