type Count = Int where 0 <= it <= 1_500_000

fn group(converted: Size, shoppers: Size) -> Group { Group { shoppers, converted } }

fn range(a: Group, b: Group) -> Text {
  difference = between(a, b)
  "{difference.low} to {difference.high}"
}

// These are from table II of Newcombe, "Interval estimation for the difference between independent
// proportions", Statistics in Medicine 17 (1998).
test "the ranges match the published ones" {
  expect range(group(48, 80), group(56, 70)) == "5.24 to 33.39"
  expect range(group(3, 10), group(9, 10)) == "17.05 to 80.90"
  expect range(group(2, 7), group(6, 7)) == "5.82 to 80.62"
  expect range(group(0, 29), group(5, 56)) == "-3.81 to 19.26"
  expect range(group(0, 20), group(0, 10)) == "-16.11 to 27.75"
  expect range(group(0, 10), group(0, 10)) == "-27.75 to 27.75"
  expect range(group(0, 20), group(10, 10)) == "67.91 to 100.00"
  expect range(group(0, 10), group(10, 10)) == "60.75 to 100.00"
}

test "rates and their difference are rounded to the nearest hundredth of a point" {
  expect rate(group(2, 3)) == 66.67
  expect between(group(2, 3), group(1, 3)).estimate == -33.33
}

test "swapping the designs mirrors the range, which stays within 100 points" (
  orders_a: Count,
  others_a: Count,
  orders_b: Count,
  others_b: Count,
) {
  a = group(orders_a, max(orders_a + others_a, 1))
  b = group(orders_b, max(orders_b + others_b, 1))
  forward = between(a, b)
  expect between(b, a)
    == Difference { estimate: -forward.estimate, low: -forward.high, high: -forward.low }
  expect -100 <= forward.low and forward.high <= 100
}

// Finds an end of a group's Wilson interval from its definition, by bisection. It's the rate, on
// the way to `limit`, that is 1.96 of its own standard errors from the observed one.
fn wilson_end(of: Group, limit: F64) -> F64 {
  observed = F64(of.converted) / F64(of.shoppers)
  var inside = observed, outside = limit
  for _ in 0..60 {
    middle = (inside + outside) / 2.0
    variance = middle * (1.0 - middle) / F64(of.shoppers)
    if (middle - observed).powi(2) <= 3.841458820694124 * variance {
      inside = middle
    } else {
      outside = middle
    }
  }

  inside
}

test "the range is Newcombe's to the nearest hundredth, for groups of any size" (
  orders_a: Count,
  others_a: Count,
  orders_b: Count,
  others_b: Count,
) {
  a = group(orders_a, max(orders_a + others_a, 1))
  b = group(orders_b, max(orders_b + others_b, 1))
  (rate_a, rate_b) = (F64(a.converted) / F64(a.shoppers), F64(b.converted) / F64(b.shoppers))
  low = rate_b - rate_a - (rate_b - wilson_end(b, 0.0)).hypot(wilson_end(a, 1.0) - rate_a)
  high = rate_b - rate_a + (wilson_end(b, 1.0) - rate_b).hypot(rate_a - wilson_end(a, 0.0))

  // Half a unit is the rounding, and the rest is two of the billionths that `between` works in.
  found = between(a, b)
  expect (F64(found.low.units) - 10_000.0 * low).abs() <= 0.50002
  expect (F64(found.high.units) - 10_000.0 * high).abs() <= 0.50002
}
