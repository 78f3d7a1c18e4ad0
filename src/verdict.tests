import ./plan { Split }
import ./tally { Group }

const even_plan = Plan { split: Split { a: 1, b: 1 }, sample: 200, window: 1h, grace: 0s }

// Each pair is a group's conversions and its size.
fn tally_of(a: (Size, Size), b: (Size, Size), waiting: Size = 0) -> Tally {
  Tally {
    a: Group { converted: a.0, shoppers: a.1 },
    b: Group { converted: b.0, shoppers: b.1 },
    waiting,
  }
}

test "a complete, balanced sample raises no concern" {
  expect concerns(even_plan, tally_of((10, 100), (90, 100))).is_empty()
}

test "a sample isn't complete while it lacks one shopper, or one is waiting" {
  expect concerns(even_plan, tally_of((10, 100), (90, 99))) == [:sample_incomplete]
  expect concerns(even_plan, tally_of((10, 100), (90, 100), waiting: 1)) == [:windows_open]
}

test "an imbalance is reported as soon as it shows, along with the other concerns" {
  expect concerns(even_plan, tally_of((10, 130), (60, 70))) == [:unbalanced]
  expect concerns(even_plan, tally_of((0, 30), (0, 2), waiting: 32))
    == [:unbalanced, :sample_incomplete, :windows_open]
}

test "a finished sample needs enough shoppers who ordered, and enough who didn't" {
  expect concerns(even_plan, tally_of((0, 100), (0, 100))) == [:too_few_outcomes]
  expect concerns(even_plan, tally_of((0, 100), (9, 100))) == [:too_few_outcomes]
  expect concerns(even_plan, tally_of((0, 100), (10, 100))).is_empty()
  expect concerns(even_plan, tally_of((91, 100), (100, 100))) == [:too_few_outcomes]
}

test "an empty group is a concern even where it passes the balance check" {
  lopsided = Plan { ..even_plan, split: Split { a: 99, b: 1 } }
  expect concerns(lopsided, tally_of((100, 200), (0, 0))) == [:too_few_outcomes]
}
