// The table that a run trains on, read from CSV whose first row names its columns.
import ./blank_lines
import ./csv_table { Problem, cells_in, has_features, is_after_row }
import ./logistic { Example }
import ./scaling { Measured, Scale }

// If the examples have been scaled, `measured` has what was found of each feature's column.
pub data Dataset {
  label: Text,
  feature_names: List<Text>,
  examples: List<Example>,
  measured: List<Measured>? = none,
}

// Each feature's scale, or none if the examples haven't been scaled.
pub fn Dataset.scales(self) -> List<Scale>? {
  claim match @measured {
    some(columns) => result is some(scales)
      and scales.size == columns.size
      and every at, column in columns { identical(scales[at], column.scale) }
    none => result is none
  }

  (try @measured).map(column => column.scale)
}

pub spec fn are_distinct(names: [Text]) -> Bool {
  every later in 0..names.size {
    every earlier in 0..later { names[earlier] != names[later] }
  }
}

// The label is in the column with this name, or else in the last. All the others are features.
pub fn read_labeled(text: Str, label_name: Str?) -> Dataset {
  // Every row becomes one example, whose features come from the columns that they're named for.
  claim if succeeds {
    result.examples.size == cells_in(text).size - 1 and every at, example in result.examples {
      has_features(text, at + 1, result.feature_names, none, example.features)
    }
  }

  claim if succeeds { result.measured is none }

  // Each column but the label's is one feature.
  claim if succeeds {
    result.feature_names.size == cells_in(text)[0].size - 1
      and are_distinct(result.feature_names)
      and not result.feature_names.has(result.label)
  }

  emptied = blank_lines.emptied(text)
  var reader = csv_table.open(emptied else text)
  names = copy reader.names
  if names.find_where(name => name.is_empty()) is some(column) {
    fail Problem.unnamed_column(column + 1)
  }

  label_column = match label_name {
    some(name) => names.find_where(other => other == name) else fail Problem.missing_column(name)
    none => names.size - 1
  }

  feature_columns = List.filled_by(names.size, column => column).filter(at => at != label_column)
  feature_names = feature_columns.map(column => names[column])

  // Without this step, the claim about the number of features takes a long search.
  prove feature_names.size == names.size - 1

  var examples = List<Example>()
  while reader.next() {
    // Each row that has been read is one example.
    invariant is_after_row(reader, cells_in(text), examples.size)

    // Each of those has its own row's features.
    invariant every at, example in examples {
      has_features(text, at + 1, feature_names, none, example.features)
    }

    examples.push(Example {
      features: csv_table.features_at(reader, feature_columns, none),
      is_positive: csv_table.label_at(reader, label_column),
    })
  }

  if examples.is_empty() { fail Problem.no_rows }
  Dataset { label: names[label_column], feature_names, examples }
}
