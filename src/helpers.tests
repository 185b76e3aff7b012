// The types and the tables that several files of tests share.
import ./dataset { Dataset }
import ./logistic { Example }

pub type Finite = F64 where it.is_finite()
pub type Few = Int where 0 <= it <= 4

pub const six_rows = Dataset {
  label: "y",
  feature_names: ["x"],
  examples: List.filled_by(6, row => Example { features: [F64(row) - 2.0], is_positive: row >= 3 }),
}

pub const twelve_examples: List<Example> = List.filled_by(12, row => {
  Example { features: [F64(row) / 4.0 - 1.0, F64(row % 3)], is_positive: row >= 7 or row == 2 }
})

// The kinds of blank line that the tests put in their tables.
pub table Blank | text: Str {
  empty         | ""
  space         | " "
  tab           | "\t"
  mixed         | " \t  "
}
