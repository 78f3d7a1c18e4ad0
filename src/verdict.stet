// Decides whether an experiment's result can be trusted, and if so, which design won.
import ./balance
import ./difference { Difference }
import ./nanos { Nanos }
import ./plan { Design, Plan }
import ./progress { Mark }
import ./scoring_rules { ScoringRules }
import ./shopper { Standing }
import ./tally { Group, Share, Tally }

// The usual condition for comparing two proportions by a normal approximation.
pub const min_expected_outcomes = 5

// A reason to withhold the verdict. A shop is given by its position among the plan's shops.
pub type Concern =
  | unbalanced
  | shops_unbalanced(List<Size>)       // These shops are skewed.
  | too_many_excluded(ExclusionLimit)  // This is the first limit that fails.
  | sample_incomplete
  | windows_open
  | shops_behind(List<Size>, Nanos)  // These shops haven't reported through this time.
  | catching_up
  | too_few_outcomes

// Each limit is a tenth: of all the exposed, or of those exposed while the sample was filling.
pub type ExclusionLimit = overall | while_filling

pub type Verdict = withheld(List<Concern>) | inconclusive(Difference) | winner(Design, Difference)

// Only `score` can make one, so every verdict that's shown has been through it.
pub type Score { pub readonly counts: Tally, pub readonly verdict: Verdict }

// `is_catching_up` says that shops may still be sending what they held back in an outage.
pub fn score(
  plan: Plan,
  standings: [Standing],
  rules: ScoringRules,
  marks: [Mark],
  is_catching_up: Bool,
) -> Score {
  require marks.size == plan.shops.size

  // Nothing is decided until the planned number of shoppers have had their whole window.
  claim if result.verdict is not :withheld(_) { tally.settled_count(standings) >= plan.sample }

  // Nor while anyone in the sample is waiting, however many later shoppers have settled.
  claim if result.verdict is not :withheld(_) { tally.sample_has_settled(standings, plan.sample) }

  // Nor until every shop has reported through the end of every window in the sample.
  claim if result.verdict is not :withheld(_) {
    every mark in marks {
      mark is some(reported)
        and every member in tally.sample_of(standings, standings, plan.sample) {
          shopper.in_nanos(reported) >= member.exposed_nanos() + 1_000 * plan.window.micros()
        }
    }
  }

  // The verdict is about the counts that are shown with it, and those are exact.
  claim result.counts.is_exact(standings, plan.sample)
  claim result.counts.is_exact_for_shops(standings, plan.sample, plan.shops.size)
  claim marks.is_empty() or result.counts.has_last_exposure()
  claim result.verdict == judge(plan, result.counts, rules, marks, is_catching_up)

  // The shops' counts add up to the groups' sizes.
  claim if not plan.shops.is_empty() {
    result.counts.shares.sum(share => share.a) == result.counts.a.shoppers
      and result.counts.shares.sum(share => share.b) == result.counts.b.shoppers
  }

  // Their conversions add up to the sample's, and no shop has more of them than it has shoppers.
  claim if not plan.shops.is_empty() {
    result.counts.shares.sum(share => share.converted)
      == result.counts.a.converted + result.counts.b.converted
  }

  claim result.counts.has_possible_shares()

  counts = tally.tally(standings, plan.sample, plan.shops.size)
  proof tally.shares_fit_totals(counts, standings, plan.sample, plan.shops.size)
  Score { counts, verdict: judge(plan, counts, rules, marks, is_catching_up) }
}

fn judge(
  plan: Plan,
  counts: Tally,
  rules: ScoringRules,
  marks: [Mark],
  is_catching_up: Bool,
) -> Verdict {
  proved require marks.is_empty() or counts.has_last_exposure()

  spec a = counts.a
  spec b = counts.b
  spec is_complete = a.shoppers + b.shoppers >= plan.sample and counts.waiting == 0
  spec is_balanced = balance.fits(plan.split, a.shoppers, b.shoppers)
  spec has_skewed_shop = rules.checks_skewed_shops
    and counts.shares.any(own => balance.is_skewed_shop_spec(plan.split, own.a, own.b))
  spec is_mixed_up = rules.limits_exclusions
    and (counts.excluded > (a.shoppers + b.shoppers + counts.excluded + counts.after_sample) / 10
      or counts.excluded_while_filling
        > (a.shoppers + b.shoppers + counts.excluded_while_filling) / 10)
  spec has_enough = expects_enough(a, counts) and expects_enough(b, counts)
  spec has_all_reports = every mark in marks {
    mark is some(reported)
      and if counts.last_exposure is some(last) {
        shopper.in_nanos(reported) - last >= 1_000 * plan.window.micros()
      }
  }

  // The verdict is withheld exactly when something is wrong, and never without a reason.
  claim (result is :withheld(_))
    == not (is_complete
      and is_balanced
      and not has_skewed_shop
      and not is_mixed_up
      and has_enough
      and has_all_reports
      and not is_catching_up)
  claim if result is :withheld(reasons) { not reasons.is_empty() }

  // Each reason is given exactly when it applies.
  claim if result is :withheld(reasons) {
    reasons.has(:unbalanced) == not is_balanced
      and reasons.any(reason => reason is :shops_unbalanced(_)) == has_skewed_shop
      and reasons.any(reason => reason is :too_many_excluded(_)) == is_mixed_up
      and reasons.has(:sample_incomplete) == (a.shoppers + b.shoppers < plan.sample)
      and reasons.has(:windows_open) == (counts.waiting > 0)
      and reasons.any(reason => reason is :shops_behind(_, _))
        == (is_complete and not has_all_reports)
      and reasons.has(:catching_up) == (is_complete and is_catching_up)
      and reasons.has(:too_few_outcomes) == (is_complete and not has_enough)
  }

  // A winner converted a larger share of its shoppers, and the whole range is on its side.
  claim if result is :winner(:a, gap) {
    a.converted * b.shoppers > b.converted * a.shoppers and gap.high < 0
  }

  claim if result is :winner(:b, gap) {
    b.converted * a.shoppers > a.converted * b.shoppers and gap.low > 0
  }

  claim if result is :inconclusive(gap) { gap.low <= 0 <= gap.high }

  // The range that's shown is the one for these two groups.
  claim if result is :winner(_, gap) | :inconclusive(gap) { gap == difference.between(a, b) }

  reasons = concerns(plan, counts, rules, marks, is_catching_up)
  if not reasons.is_empty() { return :withheld(reasons) }

  gap = difference.between(counts.a, counts.b)
  if gap.low > 0 { return :winner(:b, gap) }
  if gap.high < 0 { return :winner(:a, gap) }
  :inconclusive(gap)
}

// They come in the order that RESULT gives them.
fn concerns(
  plan: Plan,
  counts: Tally,
  rules: ScoringRules,
  marks: [Mark],
  is_catching_up: Bool,
) -> List<Concern> {
  var found = List<Concern>()
  if not balance.is_balanced(plan.split, counts.a.shoppers, counts.b.shoppers) {
    found.push(:unbalanced)
  }

  skewed = skewed_shops(plan, counts.shares)
  if rules.checks_skewed_shops and not skewed.is_empty() { found.push(:shops_unbalanced(skewed)) }
  if rules.limits_exclusions and failed_limit(counts) is some(limit) {
    found.push(:too_many_excluded(limit))
  }

  is_filled = counts.sample_size() >= plan.sample
  if not is_filled { found.push(:sample_incomplete) }
  if counts.waiting > 0 { found.push(:windows_open) }

  // The rest are only news once the sample is complete.
  if not is_filled or counts.waiting > 0 { return found }

  if last_window_end(plan, counts) is some(end) {
    behind = shops_behind(marks, end)
    if not behind.is_empty() { found.push(:shops_behind(behind, end)) }
  }

  if is_catching_up { found.push(:catching_up) }
  if not has_enough_outcomes(counts) { found.push(:too_few_outcomes) }
  found
}

fn skewed_shops(plan: Plan, shares: [Share]) -> List<Size> {
  positions_of_true(shares.map(share => balance.is_skewed_shop(plan.split, share.a, share.b)))
}

fn shops_behind(marks: [Mark], end: Nanos) -> List<Size> {
  positions_of_true(marks.map(mark => progress.is_behind(mark, end)))
}

fn positions_of_true(flags: [Bool]) -> List<Size> {
  claim result.is_empty() == not flags.has(true)

  var positions = List<Size>()
  for at, flag in flags {
    if flag { positions.push(at) }
  }

  positions
}

fn failed_limit(counts: Tally) -> ExclusionLimit? {
  if is_too_many(counts.excluded, counts.exposed()) { return :overall }
  if is_too_many(counts.excluded_while_filling, counts.exposed_while_filling()) {
    return :while_filling
  }

  none
}

fn is_too_many(excluded: Size, exposed: Int) -> Bool { 10 * excluded > exposed }

// The time that every shop has to report through, if the plan names any.
fn last_window_end(plan: Plan, counts: Tally) -> Nanos? {
  counts.last_exposure.map(last => last + nanos.of_duration(plan.window))
}

// At the overall conversion rate, the smaller group has to expect enough shoppers who order, and
// enough who don't. This also catches an empty group, and orders that were never sent at all.
fn has_enough_outcomes(counts: Tally) -> Bool {
  claim result == (expects_enough(counts.a, counts) and expects_enough(counts.b, counts))

  converted = counts.a.converted + counts.b.converted
  rarer_outcome = min(converted, counts.sample_size() - converted)
  smaller_group = min(counts.a.shoppers, counts.b.shoppers)
  smaller_group * rarer_outcome >= min_expected_outcomes * counts.sample_size()
}

// Whether the group expects 5 shoppers who order and 5 who don't, at the whole sample's rate.
spec fn expects_enough(group: Group, counts: Tally) -> Bool {
  total = counts.a.shoppers + counts.b.shoppers
  converted = counts.a.converted + counts.b.converted
  group.shoppers * converted >= 5 * total and group.shoppers * (total - converted) >= 5 * total
}

// The reasons to withhold a verdict depend on the conversions only through their total.
pub proof fn withholding_ignores_who_converted(
  plan: Plan,
  one: Tally,
  other: Tally,
  rules: ScoringRules,
  marks: [Mark],
  is_catching_up: Bool,
) {
  require one == Tally { ..other, a: one.a, b: one.b, shares: one.shares }
  require one.a.shoppers == other.a.shoppers, one.b.shoppers == other.b.shoppers
  require tally.have_same_shoppers(one.shares, other.shares)
  require marks.is_empty() or one.has_last_exposure()
  require one.a.converted + one.b.converted == other.a.converted + other.b.converted
  claim if judge(plan, one, rules, marks, is_catching_up) returns first
      and judge(plan, other, rules, marks, is_catching_up) returns second
      and first is :withheld(_) {
    first == second
  }

  prove skewed_shops(plan, one.shares) == skewed_shops(plan, other.shares)
  prove concerns(plan, one, rules, marks, is_catching_up)
    == concerns(plan, other, rules, marks, is_catching_up)
}
