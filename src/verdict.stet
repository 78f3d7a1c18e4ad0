// Decides whether an experiment's result can be trusted, and if so, which design won.
import ./balance
import ./difference { Difference }
import ./nanos { Nanos }
import ./plan { Design, Plan }
import ./progress { Mark }
import ./scoring_rules { ScoringRules }
import ./shopper { Standing }
import ./tally { Group, Tally }

// The usual condition for comparing two proportions by a normal approximation.
pub const min_expected_outcomes = 5

// A reason to withhold the verdict.
pub type Concern =
  | unbalanced
  | shops_unbalanced
  | too_many_excluded
  | sample_incomplete
  | windows_open
  | shops_behind
  | catching_up
  | too_few_outcomes

pub type Verdict = withheld(List<Concern>) | inconclusive(Difference) | winner(Design, Difference)

// Only `score` can make one, so every verdict that's shown has been through it.
pub type Score { pub readonly counts: Tally, pub readonly verdict: Verdict }

// `is_catching_up` says that shops may still be sending what they held back in an outage.
pub fn score(
  plan: Plan,
  standings: [Standing],
  rules: ScoringRules,
  marks: [Mark],
  is_catching_up: Bool,
) -> Score {
  require marks.size == plan.shops.size

  // Nothing is decided until the planned number of shoppers have had their whole window.
  claim if result.verdict is not :withheld(_) { tally.settled_count(standings) >= plan.sample }

  // Nor while anyone in the sample is waiting, however many later shoppers have settled.
  claim if result.verdict is not :withheld(_) { tally.sample_has_settled(standings, plan.sample) }

  // Nor until every shop has reported through the end of every window in the sample.
  claim if result.verdict is not :withheld(_) {
    every mark in marks {
      mark is some(reported)
        and every member in tally.sample_of(standings, standings, plan.sample) {
          shopper.in_nanos(reported) >= member.exposed_nanos() + 1_000 * plan.window.micros()
        }
    }
  }

  // The verdict is about the counts that are shown with it, and those are exact.
  claim result.counts.is_exact(standings, plan.sample)
  claim result.counts.is_exact_for_shops(standings, plan.sample, plan.shops.size)
  claim result.verdict == judge(plan, result.counts, rules, marks, is_catching_up)

  // The shops' counts add up to the groups' sizes.
  claim if not plan.shops.is_empty() {
    result.counts.shares.sum(share => share.a) == result.counts.a.shoppers
      and result.counts.shares.sum(share => share.b) == result.counts.b.shoppers
  }

  // Their conversions add up to the sample's, and no shop has more of them than it has shoppers.
  claim if not plan.shops.is_empty() {
    result.counts.shares.sum(share => share.converted)
      == result.counts.a.converted + result.counts.b.converted
  }

  claim every share in result.counts.shares { share.converted <= share.a + share.b }
  claim result.counts.has_possible_shares()

  counts = tally.tally(standings, plan.sample, plan.shops.size)
  proof tally.shares_fit_totals(counts, standings, plan.sample, plan.shops.size)
  Score { counts, verdict: judge(plan, counts, rules, marks, is_catching_up) }
}

fn judge(
  plan: Plan,
  counts: Tally,
  rules: ScoringRules,
  marks: [Mark],
  is_catching_up: Bool,
) -> Verdict {
  spec a = counts.a
  spec b = counts.b
  spec is_complete = a.shoppers + b.shoppers >= plan.sample and counts.waiting == 0
  spec is_balanced = balance.fits(plan.split, a.shoppers, b.shoppers)
  spec has_skewed_shop = rules.checks_skewed_shops
    and counts.shares.any(own => balance.is_skewed_shop_spec(plan.split, own.a, own.b))
  spec is_mixed_up = rules.limits_exclusions
    and (counts.excluded > (a.shoppers + b.shoppers + counts.excluded + counts.after_sample) / 10
      or counts.excluded_while_filling
        > (a.shoppers + b.shoppers + counts.excluded_while_filling) / 10)
  spec has_enough = expects_enough(a, counts) and expects_enough(b, counts)
  spec has_all_reports = every mark in marks {
    mark is some(reported)
      and if counts.last_exposure is some(last) {
        shopper.in_nanos(reported) - last >= 1_000 * plan.window.micros()
      }
  }

  // The verdict is withheld exactly when something is wrong, and never without a reason.
  claim (result is :withheld(_))
    == not (is_complete
      and is_balanced
      and not has_skewed_shop
      and not is_mixed_up
      and has_enough
      and has_all_reports
      and not is_catching_up)
  claim if result is :withheld(reasons) { not reasons.is_empty() }

  // Each reason is given exactly when it applies.
  claim if result is :withheld(reasons) {
    reasons.has(:unbalanced) == not is_balanced
      and reasons.has(:shops_unbalanced) == has_skewed_shop
      and reasons.has(:too_many_excluded) == is_mixed_up
      and reasons.has(:sample_incomplete) == (a.shoppers + b.shoppers < plan.sample)
      and reasons.has(:windows_open) == (counts.waiting > 0)
      and reasons.has(:shops_behind) == (is_complete and not has_all_reports)
      and reasons.has(:catching_up) == (is_complete and is_catching_up)
      and reasons.has(:too_few_outcomes) == (is_complete and not has_enough)
  }

  // A winner converted a larger share of its shoppers, and the whole range is on its side.
  claim if result is :winner(:a, gap) {
    a.converted * b.shoppers > b.converted * a.shoppers and gap.high < 0
  }

  claim if result is :winner(:b, gap) {
    b.converted * a.shoppers > a.converted * b.shoppers and gap.low > 0
  }

  claim if result is :inconclusive(gap) { gap.low <= 0 <= gap.high }

  // The range that's shown is the one for these two groups.
  claim if result is :winner(_, gap) | :inconclusive(gap) { gap == difference.between(a, b) }

  reasons = concerns(plan, counts, rules, marks, is_catching_up)
  if not reasons.is_empty() { return :withheld(reasons) }

  gap = difference.between(counts.a, counts.b)
  if gap.low > 0 { return :winner(:b, gap) }
  if gap.high < 0 { return :winner(:a, gap) }
  :inconclusive(gap)
}

fn concerns(
  plan: Plan,
  counts: Tally,
  rules: ScoringRules,
  marks: [Mark],
  is_catching_up: Bool,
) -> List<Concern> {
  Concern.all.filter(concern => concern.applies_to(plan, counts, rules, marks, is_catching_up))
}

fn Concern.applies_to(
  self,
  plan: Plan,
  counts: Tally,
  rules: ScoringRules,
  marks: [Mark],
  is_catching_up: Bool,
) -> Bool {
  is_filled = counts.sample_size() >= plan.sample
  is_complete = is_filled and counts.waiting == 0
  match self {
    :unbalanced => not balance.is_balanced(plan.split, counts.a.shoppers, counts.b.shoppers)
    :shops_unbalanced => rules.checks_skewed_shops
      and counts.shares.any(share => balance.is_skewed_shop(plan.split, share.a, share.b))
    :too_many_excluded => rules.limits_exclusions
      and (is_too_many(counts.excluded, counts.exposed())
        or is_too_many(counts.excluded_while_filling, counts.exposed_while_filling()))
    :sample_incomplete => not is_filled
    :windows_open => counts.waiting > 0
    :shops_behind =>
      is_complete and marks.any(mark => progress.is_behind(mark, last_window_end(plan, counts)))
    :catching_up => is_complete and is_catching_up

    // Every experiment begins with too few, so it's only news at the end.
    :too_few_outcomes => is_complete and not has_enough_outcomes(counts)
  }
}

pub fn is_too_many(excluded: Size, exposed: Int) -> Bool { 10 * excluded > exposed }

// The time that every shop has to report through.
pub fn last_window_end(plan: Plan, counts: Tally) -> Nanos? {
  counts.last_exposure.map(last => last + nanos.of_duration(plan.window))
}

// At the overall conversion rate, the smaller group has to expect enough shoppers who order, and
// enough who don't. This also catches an empty group, and orders that were never sent at all.
fn has_enough_outcomes(counts: Tally) -> Bool {
  claim result == (expects_enough(counts.a, counts) and expects_enough(counts.b, counts))

  converted = counts.a.converted + counts.b.converted
  rarer_outcome = min(converted, counts.sample_size() - converted)
  smaller_group = min(counts.a.shoppers, counts.b.shoppers)
  smaller_group * rarer_outcome >= min_expected_outcomes * counts.sample_size()
}

// Whether the group expects 5 shoppers who order and 5 who don't, at the whole sample's rate.
spec fn expects_enough(group: Group, counts: Tally) -> Bool {
  total = counts.a.shoppers + counts.b.shoppers
  converted = counts.a.converted + counts.b.converted
  group.shoppers * converted >= 5 * total and group.shoppers * (total - converted) >= 5 * total
}

// The reasons to withhold a verdict depend on the conversions only through their total.
pub proof fn withholding_ignores_who_converted(
  plan: Plan,
  one: Tally,
  other: Tally,
  rules: ScoringRules,
  marks: [Mark],
  is_catching_up: Bool,
) {
  require one == Tally { ..other, a: one.a, b: one.b, shares: one.shares }
  require one.a.shoppers == other.a.shoppers, one.b.shoppers == other.b.shoppers
  require tally.have_same_shoppers(one.shares, other.shares)
  require one.a.converted + one.b.converted == other.a.converted + other.b.converted
  claim if judge(plan, one, rules, marks, is_catching_up) returns first
      and judge(plan, other, rules, marks, is_catching_up) returns second
      and first is :withheld(_) {
    first == second
  }

  prove last_window_end(plan, one) == last_window_end(plan, other)
  prove every concern: Concern {
    concern.applies_to(plan, one, rules, marks, is_catching_up)
      == concern.applies_to(plan, other, rules, marks, is_catching_up)
  }

  prove concerns(plan, one, rules, marks, is_catching_up)
    == concerns(plan, other, rules, marks, is_catching_up)
}
