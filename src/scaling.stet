// Takes a column's mean from each of its numbers, and divides by its standard deviation.
import math

// A column that has the same number in every row is constant, and counts as 0.
// It's saved in a model, and `model.unknown_key` lists its cases by hand, so change that with them.
pub type Scale = constant | varying(Spread)

type Positive = F64 where it > 0.0, "must be above 0"

// The other three are in multiples of `unit`, a power of two near the column's largest magnitude,
// so that no sum or square overflows or vanishes. `mean_remainder` is what rounding took from
// `mean`, which matters if the numbers differ only in their last digits.
// `model.unknown_key` lists these fields by hand, so change it with them.
pub data Spread { unit: Positive, mean: F64, mean_remainder: F64, deviation: Positive }

// Why a column may not count in the way that its owner expects, once it's scaled.
pub table Doubt | message: LogLine {
  constant      | "is constant, so it's ignored"
  barely_varies | "barely varies, so rounding may decide the scores"
}

pub data Measured { scale: Scale, doubt: Doubt? }

const max_exponent = 1023  // A float has no larger power of two.

// The numbers have to be finite. The variance divides by how many there are.
pub fn measure(column: [F64]) -> Scale {
  claim (result is :constant) == every number in column { number == column[0] }

  if column.all(number => number == column[0]) { return :constant }

  var largest = 0.0
  for number in column { largest = max(largest, number.abs()) }
  unit = F64(1).ldexp(min(largest.frexp().1, max_exponent))

  mean = mean_of(column, number => number / unit)
  mean_remainder = mean_of(column, number => number / unit - mean)
  variance = mean_of(column, number => (number / unit - mean - mean_remainder).powi(2))
  :varying(Spread { unit, mean, mean_remainder, deviation: variance.sqrt() })
}

fn mean_of(column: [F64], term: fn(F64) -> F64) -> F64 {
  math.sum_of(column, term) / F64(column.size)
}

pub fn Spread.mean_in_own_units(self) -> F64 { (@mean + @mean_remainder) * @unit }

// A deviation is at most the column's largest magnitude, but rounding can take it past the last
// float.
pub fn Spread.deviation_in_own_units(self) -> F64 { min(@deviation * @unit, F64.max_value()) }

// The numbers have to be finite, and `scale` has to be theirs.
pub fn doubt_about(column: [F64], scale: Scale) -> Doubt? {
  // A column is said to be ignored exactly when it is.
  claim (result == :constant) == (scale is :constant)

  if scale is :constant { return :constant }

  low = try column.min()
  high = try column.max()

  // Near the limit this product is exact, while 1e-12 times the magnitude would be rounded.
  if (high - low) * 1e12 <= max(low.abs(), high.abs()) { :barely_varies } else { none }
}

// It's infinite for a number that's more deviations from the mean than a float can hold.
pub fn Scale.apply(self, number: F64) -> F64 {
  claim if self is :constant { identical(result, 0.0) }

  :varying(spread) = self else return 0.0
  (number / spread.unit - spread.mean - spread.mean_remainder) / spread.deviation
}
