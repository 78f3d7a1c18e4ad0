// Estimates how much better design B converts than design A, with a 95% confidence interval. It
// uses Newcombe's method (1998, method 10), which joins the two groups' Wilson intervals, and holds
// up at rates near 0% or 100% where the plain normal interval doesn't.
import ./tally { Group }

// A percentage, or a difference in percentage points.
pub type Percent = Decimal(2)

// B's rate minus A's, and the range in which the true difference likely lies.
pub data Difference { estimate: Percent, low: Percent, high: Percent }

const z = 1.959963984540054  // 95% of a normal distribution is within this many deviations.

// Rates are worked out in whole billionths, and rounded once at the end. Only the margins need
// floats, so an error in those can't put the estimate outside its own range.
const one = 1_000_000_000
const billionths_per_unit = one / 10_000

pub fn between(a: Group, b: Group) -> Difference {
  require a.shoppers > 0 and b.shoppers > 0
  claim result.low <= result.estimate <= result.high

  // The estimate never favors the group with the lower rate.
  claim if result.estimate > 0 { b.converted * a.shoppers > a.converted * b.shoppers }
  claim if result.estimate < 0 { b.converted * a.shoppers < a.converted * b.shoppers }

  // It's the difference in the rates, to the nearest hundredth of a point.
  claim is_nearest(
    result.estimate,
    b.converted * a.shoppers - a.converted * b.shoppers,
    a.shoppers * b.shoppers,
  )

  lead = b.converted * a.shoppers - a.converted * b.shoppers
  estimate = billionths(lead, a.shoppers * b.shoppers)
  margins_a = wilson_margins(a)
  margins_b = wilson_margins(b)
  Difference {
    estimate: to_percent(estimate),
    low: to_percent(estimate - combine(margins_b.below, margins_a.above)),
    high: to_percent(estimate + combine(margins_b.above, margins_a.below)),
  }
}

pub fn rate(group: Group) -> Percent {
  require group.shoppers > 0
  claim is_nearest(result, group.converted, group.shoppers)

  to_percent(billionths(group.converted, group.shoppers))
}

spec fn is_nearest(percent: Percent, part: Int, whole: Int) -> Bool {
  2 * (percent.units * whole - 10_000 * part).abs() <= whole
}

fn billionths(part: Int, whole: Int) -> Int {
  require whole > 0
  claim if result > 0 { part > 0 }
  claim if result < 0 { part < 0 }

  Int(i128(part) * one / whole)
}

// Rounds halves away from zero, so that swapping the designs changes only the sign.
fn to_percent(amount: Int) -> Percent {
  units = (amount.abs() + billionths_per_unit / 2) / billionths_per_unit
  Percent.units(if amount < 0 { -units } else { units })
}

// How far a group's Wilson interval reaches on each side of its observed rate.
data Margins { below: F64, above: F64 }

fn wilson_margins(group: Group) -> Margins {
  n = F64(group.shoppers)
  observed = F64(group.converted) / n
  center = (n * observed + z * z / 2.0) / (n + z * z)
  radius = z * (n * observed * (1.0 - observed) + z * z / 4.0).sqrt() / (n + z * z)
  Margins { below: observed - (center - radius), above: center + radius - observed }
}

// Returns the margin of a difference, in billionths, given a margin from each group.
fn combine(first: F64, second: F64) -> Int {
  claim result >= 0

  (first.hypot(second) * F64(one)).round().to_int(0, 2 * one) else panic("each margin is at most 1")
}
