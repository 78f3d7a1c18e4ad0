// Decides whether an experiment's result can be trusted.
import ./balance
import ./plan { Plan }
import ./tally { Tally }

// The usual condition for comparing two proportions by a normal approximation.
pub const min_expected_outcomes = 5

// A reason to withhold the verdict.
pub type Concern = unbalanced | sample_incomplete | windows_open | too_few_outcomes

pub fn concerns(plan: Plan, counts: Tally) -> List<Concern> {
  Concern.all.filter(concern => concern.applies_to(plan, counts))
}

fn Concern.applies_to(self, plan: Plan, counts: Tally) -> Bool {
  is_filled = counts.sample_size() >= plan.sample
  match self {
    :unbalanced => not balance.is_balanced(plan.split, counts.a.shoppers, counts.b.shoppers)
    :sample_incomplete => not is_filled
    :windows_open => counts.waiting > 0

    // Every experiment begins with too few, so it's only news at the end.
    :too_few_outcomes => is_filled and counts.waiting == 0 and not has_enough_outcomes(counts)
  }
}

// At the overall conversion rate, the smaller group has to expect enough shoppers who order, and
// enough who don't. This also catches an empty group, and orders that were never reported at all.
fn has_enough_outcomes(counts: Tally) -> Bool {
  converted = counts.a.converted + counts.b.converted
  rarer_outcome = min(converted, counts.sample_size() - converted)
  smaller_group = min(counts.a.shoppers, counts.b.shoppers)
  smaller_group * rarer_outcome >= min_expected_outcomes * counts.sample_size()
}
