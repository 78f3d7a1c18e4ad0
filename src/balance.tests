// The p-value of the chi-square test, as a textbook gives it.
fn p_value(split: Split, a: Int, b: Int) -> F64 {
  expected_a = F64(a + b) * F64(split.a) / F64(split.a + split.b)
  expected_b = F64(a + b) - expected_a
  chi_square =
    (F64(a) - expected_a).powi(2) / expected_a + (F64(b) - expected_b).powi(2) / expected_b
  (chi_square / 2.0).sqrt().erfc()
}

test "the groups fail exactly when the p-value is under 0.001" {
  (weight_a, weight_b) = each((50, 50), (2, 1), (10, 90), (1, 1_000))
  split = Split { a: weight_a, b: weight_b }
  total = each(1, 20, 333, 10_000)
  for a in 0..=total {
    expect is_balanced(split, a, total - a) == (p_value(split, a, total - a) >= 0.001)
  }
}

test "groups that are still empty pass" { expect is_balanced(Split { a: 9, b: 1 }, 0, 0) }

test "the largest groups can be checked" {
  expect not is_balanced(Split { a: 1, b: 1_000 }, 3_000_000, 0)
  expect is_balanced(Split { a: 1_000, b: 1_000 }, 1_501_000, 1_499_000)
  expect is_skewed_shop(Split { a: 1, b: 1_000 }, 2_999_999, 1)
}
