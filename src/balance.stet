// Checks that the groups have the planned proportions. If they don't, shoppers are being assigned
// or logged wrongly, and the groups can't be compared.
import ./plan { Split }

// The chi-square value for p = 0.001 with one degree of freedom, in thousandths. The check is made
// at every reading, so a looser level would often raise a false alarm.
const critical_value = 10_828

// One shop's groups have to be further off than that, since up to 50 shops are checked.
const shop_critical_value = 20_000

// The test is too quick to fail while a group expects fewer shoppers than this.
const min_expected_shoppers = 5

pub fn is_balanced(split: Split, a: Size, b: Size) -> Bool {
  // The groups pass exactly when the textbook statistic is at most 10.828.
  claim result == fits(split, a, b)

  // Groups in exactly the planned proportions pass.
  claim if a * split.b == b * split.a { result }

  // In an even split of 10,000 shoppers or more, a group with 52% of them fails.
  claim if split.a == split.b and a + b >= 10_000 and 100 * max(a, b) >= 52 * (a + b) { not result }

  // In any split of that many, so does a group whose share is 2 points from its planned one.
  spec weights = split.a + split.b
  spec excess = (a * weights - (a + b) * split.a).abs()
  claim if a + b >= 10_000 and 100 * excess >= 2 * (a + b) * weights { not result } by {
    two_points_stand_out(split, a + b, excess)
  }

  passes(split, a, b, critical_value)
}

// A skewed shop weighs more in one group than in the other, so a difference between the shops would
// pass for one between the designs. A shop that serves just one design isn't checked. RESULT calls
// this reason `shops_unbalanced`.
pub fn is_skewed_shop(split: Split, a: Size, b: Size) -> Bool {
  claim result == is_skewed_shop_spec(split, a, b)

  min(a, b) > 0
    and (i128(a) + b) * min(split.a, split.b) >= min_expected_shoppers * (split.a + split.b)
    and not passes(split, a, b, shop_critical_value)
}

// This is Pearson's chi-square test, rearranged so that it's exact in integers.
fn passes(split: Split, a: Size, b: Size, thousandths: Int) -> Bool {
  claim result == has_chi_square_up_to(split, a, b, thousandths)

  gap = i128(a) * split.b - i128(b) * split.a
  1_000 * gap * gap <= thousandths * (i128(a) + b) * split.a * split.b
}

pub spec fn fits(split: Split, a: Int, b: Int) -> Bool { has_chi_square_up_to(split, a, b, 10_828) }

// Whether a shop has shoppers in both designs, expects 5 in each, and has a chi-square above 20.
pub spec fn is_skewed_shop_spec(split: Split, a: Int, b: Int) -> Bool {
  weights = split.a + split.b
  a > 0
    and b > 0
    and (a + b) * split.a >= 5 * weights
    and (a + b) * split.b >= 5 * weights
    and not has_chi_square_up_to(split, a, b, 20_000)
}

// Whether the sum over both groups of (observed - expected)² / expected is at most the limit. The
// counts are scaled by the sum of the weights, and both sides by the divisors, to stay in integers.
spec fn has_chi_square_up_to(split: Split, a: Int, b: Int, thousandths: Int) -> Bool {
  weights = split.a + split.b
  (expected_a, expected_b) = ((a + b) * split.a, (a + b) * split.b)
  (excess_a, excess_b) = (a * weights - expected_a, b * weights - expected_b)
  1_000 * (excess_a * excess_a * expected_b + excess_b * excess_b * expected_a)
    <= thousandths * expected_a * expected_b * weights
}

proof fn two_points_stand_out(split: Split, total: Int, excess: Int) {
  require total >= 10_000, 50 * excess >= total * (split.a + split.b)
  claim excess * excess >= 16 * total * split.a * split.b

  weights = split.a + split.b

  // An even split has the most variance, so it's the hardest case.
  prove weights * weights >= 4 * split.a * split.b
  prove 2_500 * excess * excess >= total * total * weights * weights
}
