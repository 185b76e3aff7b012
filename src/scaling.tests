import ./helpers { Finite }

fn scaled(column: [F64]) -> List<F64> {
  scale = measure(column)
  column.map(number => scale.apply(number))
}

// Each number less the mean, over the standard deviation, in whole numbers up to the last division.
fn scaled_by_hand(column: [i8]) -> List<F64> {
  total = column.sum(number => Int(number))
  gaps = column.map(number => Int(number) * column.size - total)
  squares = gaps.sum(gap => gap * gap)
  gaps.map(gap => if squares == 0 {
    0.0
  } else {
    F64(gap) / (F64(squares) / F64(gaps.size)).sqrt()
  })
}

fn expect_near(found: [F64], expected: [F64]) {
  expect found.size == expected.size
  for at, number in found { expect number.is_near(expected[at], 1e-12) }
}

test "the variance divides by the number of rows" {
  expect scaled([2.0, 4.0, 4.0, 4.0, 5.0, 5.0, 7.0, 9.0])
    == [-1.5, -0.5, -0.5, -0.5, 0.0, 0.0, 1.0, 2.0]
}

test "a column scales as it does by hand, whatever its size" (column: List<i8>) {
  factor = each(1.0, 0.1, 1e200, 1e-200, 1.4e306, 5e-324)
  expect_near(scaled(column.map(number => F64(number) * factor)), scaled_by_hand(column))
}

// A float holds each of these sums exactly, but seldom their mean.
test "a column scales as it does by hand, however far it is from 0" (column: List<i8>) {
  offset = each(1900.0, 1.7e12, 9e15, -9e15)
  expect_near(scaled(column.map(number => F64(number) + offset)), scaled_by_hand(column))
}

test "any two different numbers scale to -1 and 1" (first: Finite, second: Finite) {
  low = min(first, second)
  high = each(max(first, second), low.nextafter(F64.max_value()))
  if low < high { expect_near(scaled([low, high]), [-1.0, 1.0]) }
}

test "the largest numbers scale, though their difference overflows" {
  most = F64.max_value()
  expect_near(scaled([most, most, most, most, -most]), [0.5, 0.5, 0.5, 0.5, -2.0])
  expect measure([most / 2.0, most]).apply(-most).is_near(-7.0, 1e-12)
}

test "a constant column counts as 0, and so does any other number in it" (
  number: Finite,
  other: Finite,
) {
  expect measure(List.filled(each(1, 3, 7), number)).apply(other) == 0.0
}

test "the two zeros are the same number" { expect measure([0.0, -0.0]) is :constant }

fn doubt(column: [F64]) -> Doubt? { doubt_about(column, measure(column)) }

test "a column barely varies right up to the limit, and no further" {
  factor = each(1.0, -1.0, 5e-324, F64(1).ldexp(971))
  expect doubt([1e12 * factor, (1e12 - 1.0) * factor]) == :barely_varies
  expect doubt([(1e12 - 2.0) * factor, (1e12 - 1.0) * factor]) is none
}

test "a column on both sides of 0 varies, even if its range overflows" {
  size = each(5e-324, 1.0, F64.max_value())
  expect doubt([-size, size]) is none
}

fn spread_of(column: [F64]) -> Spread {
  :varying(spread) = measure(column) else panic("the column is constant")
  spread
}

test "the mean and the deviation are in the column's own units, whatever its size" {
  factor = each(1.0, 5e-324, F64(1).ldexp(1020))
  spread = spread_of([2.0, 4.0, 4.0, 4.0, 5.0, 5.0, 7.0, 9.0].map(number => number * factor))
  expect spread.mean_in_own_units() == 5.0 * factor
  expect spread.deviation_in_own_units() == 2.0 * factor
}

// A float can't hold these numbers' sum, so the first estimate of their mean is off.
test "the mean of a column that's far from 0 is the nearest float" (column: List<i8>) {
  if column.all(number => number == column[0]) { return }
  mean = F64(column.sum(number => Int(number))) / F64(column.size)
  found = spread_of(column.map(number => F64(number) + 9e15)).mean_in_own_units()
  expect (found - 9e15 - mean).abs() <= 0.5
}

test "the mean and the deviation of the largest numbers are finite" (others: List<(Bool, Bool)>) {
  most = F64.max_value()
  near = others.map(((is_less, is_negative)) => {
    (if is_less { most.nextafter(0.0) } else { most }) * if is_negative { -1.0 } else { 1.0 }
  })

  rows =
    each(near + [most, most.nextafter(0.0)], near + near.map(number => -number) + [most, -most])
  spread = spread_of(rows)
  expect spread.mean_in_own_units().is_finite() and spread.deviation_in_own_units().is_finite()
}

test "a deviation that rounds to above the largest float is that float" {
  most = F64.max_value()
  column = List.filled(153, most) + List.filled(153, -most) + [most, -most]
  expect spread_of(column).deviation_in_own_units() == most
}
