// The final weights, by the names of their columns.
import ./dataset { Dataset }

pub data Model { label: Text, weights: Map<Text, F64>, bias: F64 }

pub fn Model.new(trained_on: Dataset, weights: [F64]) -> Model {
  require weights.size == trained_on.feature_names.size + 1

  var by_name = Map<Text, F64>()
  for i, name in trained_on.feature_names { by_name[name] = weights[i] }
  Model { label: trained_on.label, weights: by_name, bias: weights[weights.size - 1] }
}
