// Scales a whole training table, a column at a time.
import ./dataset { Dataset }
import ./logistic { Example }
import ./scaling { Measured }

// Scales each feature by the mean and the deviation of its whole column.
pub fn scaled(take table: Dataset) -> Dataset {
  require table.measured is none

  // Each scale and each doubt comes from its own column, in every row.
  claim result.measured is some(columns)
    and columns.size == (old table).feature_names.size
    and every at, column in columns {
      if measure_column((old table).examples, at) returns found { identical(column, found) }
    }

  // The names and the rows stay as they were, but for each number, which gets its column's scale.
  claim result.label == (old table).label
    and identical(result.feature_names, (old table).feature_names)
  claim result.examples.size == (old table).examples.size
  claim result.measured is some(columns) and every row, example in result.examples {
    is_scaled_from(example, (old table).examples[row], columns)
  }

  measured = List.filled_by(table.feature_names.size, at => measure_column(table.examples, at))
  var examples = take table.examples
  for edit example in examples { scale_example(edit example, measured) }
  Dataset { label: table.label, feature_names: table.feature_names, examples, measured }
}

fn measure_column(examples: [Example], at: Int) -> Measured {
  claim last scaling.measure(column) returned measured
    and identical(result.scale, measured)
    and column.size == examples.size
    and every row, example in examples {
      example.features.get(at) is some(number) and identical(column[row], number)
    }

  // The doubt is about those same numbers, and that scale.
  claim last scaling.measure(column) returned measured
    and last scaling.doubt_about(checked, scale) returned doubt
    and identical(checked, column)
    and identical(scale, measured)
    and result.doubt == doubt

  numbers = examples.map(example => example.features[at])
  scale = scaling.measure(numbers)
  Measured { scale, doubt: scaling.doubt_about(numbers, scale) }
}

spec fn is_scaled_from(example: Example, original: Example, columns: [Measured]) -> Bool {
  example.is_positive == original.is_positive
    and example.features.size == columns.size
    and original.features.size == columns.size
    and every at, column in columns {
      identical(example.features[at], column.scale.apply(original.features[at]))
    }
}

fn scale_example(edit example: Example, columns: [Measured]) {
  require example.features.size == columns.size

  claim is_scaled_from(example, old example, columns)

  for at, column in columns {
    example.features[at] = column.scale.apply(example.features[at])
  }
}
