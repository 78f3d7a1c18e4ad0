import ./plan { Split }
import ./tally { Group }

const even_plan = Plan { split: Split { a: 1, b: 1 }, sample: 200, window: 1h, grace: 0s }
const usual = Conditions { is_catching_up: false, limits_exclusions: true }

// Each pair is a group's conversions and its size.
fn tally_of(a: (Size, Size), b: (Size, Size), waiting: Size = 0) -> Tally {
  Tally {
    a: Group { converted: a.0, shoppers: a.1 },
    b: Group { converted: b.0, shoppers: b.1 },
    waiting,
  }
}

test "a complete, balanced sample raises no concern" {
  expect concerns(even_plan, tally_of((10, 100), (90, 100)), usual).is_empty()
}

test "a sample isn't complete while it lacks one shopper, or one is waiting" {
  expect concerns(even_plan, tally_of((10, 100), (90, 99)), usual) == [:sample_incomplete]
  expect concerns(even_plan, tally_of((10, 100), (90, 100), waiting: 1), usual) == [:windows_open]
}

test "an imbalance is a concern as soon as it shows, along with the other concerns" {
  expect concerns(even_plan, tally_of((10, 130), (60, 70)), usual) == [:unbalanced]
  expect concerns(even_plan, tally_of((0, 30), (0, 2), waiting: 32), usual)
    == [:unbalanced, :sample_incomplete, :windows_open]
}

test "a finished sample needs enough shoppers who ordered, and enough who didn't" {
  expect concerns(even_plan, tally_of((0, 100), (0, 100)), usual) == [:too_few_outcomes]
  expect concerns(even_plan, tally_of((0, 100), (9, 100)), usual) == [:too_few_outcomes]
  expect concerns(even_plan, tally_of((0, 100), (10, 100)), usual).is_empty()
  expect concerns(even_plan, tally_of((91, 100), (100, 100)), usual) == [:too_few_outcomes]
}

test "too many exclusions are a concern as soon as they show, and exactly a tenth isn't" {
  expect concerns(even_plan, Tally {}, usual) == [:sample_incomplete]
  expect concerns(even_plan, Tally { ..tally_of((0, 5), (0, 4)), excluded: 1 }, usual)
    == [:sample_incomplete]
  expect concerns(even_plan, Tally { ..tally_of((0, 30), (0, 2), waiting: 32), excluded: 4 }, usual)
    == [:unbalanced, :too_many_excluded, :sample_incomplete, :windows_open]
}

test "catching up is only a concern for a sample that's complete, and hides no other" {
  in_wait = Conditions { ..usual, is_catching_up: true }
  expect concerns(even_plan, tally_of((10, 100), (90, 99)), in_wait) == [:sample_incomplete]
  expect concerns(even_plan, tally_of((10, 100), (90, 100), waiting: 1), in_wait) == [:windows_open]
  expect concerns(even_plan, tally_of((0, 130), (0, 70)), in_wait)
    == [:unbalanced, :catching_up, :too_few_outcomes]
}

test "a shop that's behind is only a concern for a sample that's complete, and hides no other" {
  in_wait = Conditions { ..usual, is_catching_up: true }
  expect concerns(even_plan, tally_of((10, 100), (90, 99)), usual, [none]) == [:sample_incomplete]
  expect concerns(even_plan, tally_of((10, 100), (90, 100), waiting: 1), usual, [none])
    == [:windows_open]
  expect concerns(even_plan, tally_of((0, 130), (0, 70)), in_wait, [none])
    == [:unbalanced, :shops_behind, :catching_up, :too_few_outcomes]
}

test "a skewed shop is a concern as soon as it shows, just after the whole sample's imbalance" {
  counts = Tally { ..tally_of((0, 30), (0, 2)), excluded: 4, shares: [tally.Share { a: 30, b: 2 }] }
  expect concerns(even_plan, counts, Conditions { ..usual, checks_shops: true })
    == [:unbalanced, :shops_unbalanced, :too_many_excluded, :sample_incomplete]
}

test "an empty group is a concern even where it passes the balance check" {
  lopsided = Plan { ..even_plan, split: Split { a: 99, b: 1 } }
  expect concerns(lopsided, tally_of((100, 200), (0, 0)), usual) == [:too_few_outcomes]
}

test "a design wins only if the whole range is on its side" {
  expect judge(even_plan, tally_of((40, 100), (54, 100)), usual) is :winner(:b, _)
  expect judge(even_plan, tally_of((54, 100), (40, 100)), usual) is :winner(:a, _)
  expect judge(even_plan, tally_of((40, 100), (53, 100)), usual) is :inconclusive(_)
}

test "no lead is large enough to outweigh a concern" {
  expect judge(even_plan, tally_of((0, 100), (99, 99)), usual) == :withheld([:sample_incomplete])
  expect judge(even_plan, tally_of((0, 124), (76, 76)), usual) == :withheld([:unbalanced])
}

// The chance of each number of conversions, from 0 to `shoppers`.
fn binomial(shoppers: Size, rate: F64) -> List<F64> {
  var chances: List<F64> = [(1.0 - rate).powi(shoppers)]
  for k in 0..shoppers {
    chances.push(chances[k] * F64(shoppers - k) / F64(k + 1) * rate / (1.0 - rate))
  }

  chances
}

test "if the designs are equally good, a winner is named about one time in twenty at most" {
  (size_a, size_b) = each((100, 100), (180, 20))
  rate = each(0.01, 0.05, 0.3, 0.5, 0.9)
  planned = Plan { ..even_plan, split: Split { a: size_a, b: size_b } }
  chances_b = binomial(size_b, rate)
  var false_wins = 0.0
  for orders_a, chance_a in binomial(size_a, rate) {
    for orders_b, chance_b in chances_b {
      counts = tally_of((orders_a, size_a), (orders_b, size_b))
      if judge(planned, counts, usual) is :winner(_, _) { false_wins += chance_a * chance_b }
    }
  }

  expect false_wins < 0.06
}
