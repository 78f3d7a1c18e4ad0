type Count = Int where 0 <= it <= 1_500_000

fn group(converted: Size, shoppers: Size) -> Group { Group { shoppers, converted } }

fn range(a: Group, b: Group) -> Text {
  difference = between(a, b)
  "{difference.low} to {difference.high}"
}

// These are from table II of Newcombe, "Interval estimation for the difference between independent
// proportions", Statistics in Medicine 17 (1998).
test "the ranges match the published ones" {
  expect range(group(48, 80), group(56, 70)) == "5.24 to 33.39"
  expect range(group(3, 10), group(9, 10)) == "17.05 to 80.90"
  expect range(group(2, 7), group(6, 7)) == "5.82 to 80.62"
  expect range(group(0, 29), group(5, 56)) == "-3.81 to 19.26"
  expect range(group(0, 20), group(0, 10)) == "-16.11 to 27.75"
  expect range(group(0, 10), group(0, 10)) == "-27.75 to 27.75"
  expect range(group(0, 20), group(10, 10)) == "67.91 to 100.00"
  expect range(group(0, 10), group(10, 10)) == "60.75 to 100.00"
}

test "rates and their difference are rounded to the nearest hundredth of a point" {
  expect rate(group(2, 3)) == 66.67
  expect between(group(2, 3), group(1, 3)).estimate == -33.33
}

test "swapping the designs mirrors the range, which stays within 100 points" (
  orders_a: Count,
  others_a: Count,
  orders_b: Count,
  others_b: Count,
) {
  a = group(orders_a, max(orders_a + others_a, 1))
  b = group(orders_b, max(orders_b + others_b, 1))
  forward = between(a, b)
  expect between(b, a)
    == Difference { estimate: -forward.estimate, low: -forward.high, high: -forward.low }
  expect -100 <= forward.low and forward.high <= 100
}
