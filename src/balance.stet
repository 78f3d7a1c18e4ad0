// Checks that the groups have the planned proportions. If they don't, shoppers are being assigned
// or logged wrongly, and the groups can't be compared.
import ./plan { Split }

// The chi-square value for p = 0.001 with one degree of freedom, in thousandths. The check is made
// at every reading, so a looser level would often raise a false alarm.
const critical_value = 10_828

// This is Pearson's chi-square test, rearranged so that it's exact in integers.
pub fn is_balanced(split: Split, a: Size, b: Size) -> Bool {
  // Groups in exactly the planned proportions pass.
  claim if a * split.b == b * split.a { result }

  // In an even split of 10,000 shoppers or more, a group with 52% of them fails.
  claim if split.a == split.b and a + b >= 10_000 and 100 * max(a, b) >= 52 * (a + b) { not result }

  gap = i128(a) * split.b - i128(b) * split.a
  1_000 * gap * gap <= critical_value * (i128(a) + b) * split.a * split.b
}
