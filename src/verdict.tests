import ./plan { Split }
import ./tally { Group }

const even_plan = Plan { split: Split { a: 1, b: 1 }, sample: 200, window: 1h, grace: 0s }

// Each pair is a group's conversions and its size.
fn tally_of(a: (Size, Size), b: (Size, Size), waiting: Size = 0) -> Tally {
  Tally {
    a: Group { converted: a.0, shoppers: a.1 },
    b: Group { converted: b.0, shoppers: b.1 },
    waiting,
    last_exposure: 0,
  }
}

// These two go by the rules of an open experiment.
fn concerns_of(
  counts: Tally,
  marks: [Mark] = [],
  is_catching_up: Bool = false,
  plan: Plan = even_plan,
) -> List<Concern> {
  concerns(plan, counts, scoring_rules.current, marks, is_catching_up)
}

fn verdict_of(counts: Tally, plan: Plan = even_plan) -> Verdict {
  judge(plan, counts, scoring_rules.current, [], is_catching_up: false)
}

test "a complete, balanced sample raises no concern" {
  expect concerns_of(tally_of((10, 100), (90, 100))).is_empty()
}

test "a sample isn't complete while it lacks one shopper, or one is waiting" {
  expect concerns_of(tally_of((10, 100), (90, 99))) == [:sample_incomplete]
  expect concerns_of(tally_of((10, 100), (90, 100), waiting: 1)) == [:windows_open]
}

test "an imbalance is a concern as soon as it shows, along with the other concerns" {
  expect concerns_of(tally_of((10, 130), (60, 70))) == [:unbalanced]
  expect concerns_of(tally_of((0, 30), (0, 2), waiting: 32))
    == [:unbalanced, :sample_incomplete, :windows_open]
}

test "a finished sample needs enough shoppers who ordered, and enough who didn't" {
  expect concerns_of(tally_of((0, 100), (0, 100))) == [:too_few_outcomes]
  expect concerns_of(tally_of((0, 100), (9, 100))) == [:too_few_outcomes]
  expect concerns_of(tally_of((0, 100), (10, 100))).is_empty()
  expect concerns_of(tally_of((91, 100), (100, 100))) == [:too_few_outcomes]
}

test "too many exclusions are a concern as soon as they show, and exactly a tenth isn't" {
  expect concerns_of(Tally {}) == [:sample_incomplete]
  expect concerns_of(Tally { ..tally_of((0, 5), (0, 4)), excluded: 1 }) == [:sample_incomplete]
  expect concerns_of(Tally { ..tally_of((0, 30), (0, 2), waiting: 32), excluded: 4 })
    == [:unbalanced, :too_many_excluded(:overall), :sample_incomplete, :windows_open]
}

test "catching up is only a concern for a sample that's complete, and hides no other" {
  expect concerns_of(tally_of((10, 100), (90, 99)), is_catching_up: true) == [:sample_incomplete]
  expect concerns_of(tally_of((10, 100), (90, 100), waiting: 1), is_catching_up: true)
    == [:windows_open]
  expect concerns_of(tally_of((0, 130), (0, 70)), is_catching_up: true)
    == [:unbalanced, :catching_up, :too_few_outcomes]
}

test "a shop that's behind is only a concern for a sample that's complete, and hides no other" {
  expect concerns_of(tally_of((10, 100), (90, 99)), [none]) == [:sample_incomplete]
  expect concerns_of(tally_of((10, 100), (90, 100), waiting: 1), [none]) == [:windows_open]
  expect concerns_of(tally_of((0, 130), (0, 70)), [none], is_catching_up: true)
    == [:unbalanced, :shops_behind([0], 3_600_000_000_000), :catching_up, :too_few_outcomes]
}

test "a skewed shop is a concern as soon as it shows, just after the whole sample's imbalance" {
  counts = Tally { ..tally_of((0, 30), (0, 2)), excluded: 4, shares: [tally.Share { a: 30, b: 2 }] }
  expect concerns_of(counts)
    == [:unbalanced, :shops_unbalanced([0]), :too_many_excluded(:overall), :sample_incomplete]
}

test "an empty group is a concern even where it passes the balance check" {
  lopsided = Plan { ..even_plan, split: Split { a: 99, b: 1 } }
  expect concerns_of(tally_of((100, 200), (0, 0)), plan: lopsided) == [:too_few_outcomes]
}

test "a design wins only if the whole range is on its side" {
  expect verdict_of(tally_of((40, 100), (54, 100))) is :winner(:b, _)
  expect verdict_of(tally_of((54, 100), (40, 100))) is :winner(:a, _)
  expect verdict_of(tally_of((40, 100), (53, 100))) is :inconclusive(_)
}

test "no lead is large enough to outweigh a concern" {
  expect verdict_of(tally_of((0, 100), (99, 99))) == :withheld([:sample_incomplete])
  expect verdict_of(tally_of((0, 124), (76, 76))) == :withheld([:unbalanced])
}

// The chance of each number of conversions, from 0 to `shoppers`.
fn binomial(shoppers: Size, rate: F64) -> List<F64> {
  var chances: List<F64> = [(1.0 - rate).powi(shoppers)]
  for k in 0..shoppers {
    chances.push(chances[k] * F64(shoppers - k) / F64(k + 1) * rate / (1.0 - rate))
  }

  chances
}

test "if the designs are equally good, a winner is named about one time in twenty at most" {
  (size_a, size_b) = each((100, 100), (180, 20))
  rate = each(0.01, 0.05, 0.3, 0.5, 0.9)
  planned = Plan { ..even_plan, split: Split { a: size_a, b: size_b } }
  chances_b = binomial(size_b, rate)
  var false_wins = 0.0
  for orders_a, chance_a in binomial(size_a, rate) {
    for orders_b, chance_b in chances_b {
      counts = tally_of((orders_a, size_a), (orders_b, size_b))
      if verdict_of(counts, planned) is :winner(_, _) { false_wins += chance_a * chance_b }
    }
  }

  expect false_wins < 0.06
}
