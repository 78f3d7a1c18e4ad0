// Words the reply to RESULT.
import time { Timestamp }
import ./balance
import ./difference { Difference }
import ./nanos { Nanos }
import ./outage { Outage }
import ./plan { Plan }
import ./scoring_rules { ScoringRules }
import ./shopper { Standing }
import ./state { Experiment }
import ./tally { Group, Share, Tally }
import ./verdict { Concern, Score }

// The reply is "OK n", followed by n lines.
pub fn text_of(experiment: Experiment, score: Score, outage: Outage) -> Text {
  var lines = verdict_lines(experiment, score, outage)
    + count_lines(experiment.plan, score.counts)
    + shop_lines(experiment, score.counts.shares, shows_shop_conversions(experiment, score))
  if experiment.closed_at is some(at) { lines.push("closed {at}") }
  "OK {lines.size}\n{lines.join("\n")}"
}

fn verdict_lines(experiment: Experiment, score: Score, outage: Outage) -> List<Text> {
  match score.verdict {
    :withheld(concerns) => ["verdict withheld"]
      + concerns.map(concern => reason_line(concern, experiment, score.counts, outage))
    :inconclusive(gap) => ["verdict inconclusive"] + comparison_lines(score.counts, gap)
    :winner(design, gap) => ["verdict winner {design.letter}"] + comparison_lines(score.counts, gap)
  }
}

fn comparison_lines(counts: Tally, gap: Difference) -> List<Text> {
  [
    "difference B-A={gap.estimate} points, 95% range {gap.low} to {gap.high}",
    "conversion A={conversion(counts.a)} B={conversion(counts.b)}",
  ]
}

fn conversion(group: Group) -> Text {
  "{difference.rate(group)}% ({group.converted}/{group.shoppers})"
}

// These don't split the conversions by design, so they give away nothing about a winner.
fn count_lines(plan: Plan, counts: Tally) -> List<Text> {
  [
    "plan {plan.settings()}",
    "shoppers A={counts.a.shoppers} B={counts.b.shoppers}",
    "converted {counts.a.converted + counts.b.converted}",
    "excluded_saw_both {counts.excluded}",
    "ordered_without_exposure {counts.unexposed}",
    "exposed_after_sample {counts.after_sample}",
  ]
}

// A shop may serve mostly one design, and then its conversions give that design's away. So a
// withheld reply only has them if they tell nothing new.
fn shows_shop_conversions(experiment: Experiment, score: Score) -> Bool {
  experiment.scoring_rules().shows_shop_conversions
    and (score.verdict is not :withheld(_) or score.counts.total_implies_shop_conversions())
}

fn shop_lines(experiment: Experiment, shares: [Share], shows_conversions: Bool) -> List<Text> {
  plan = experiment.plan
  List.filled_by(plan.shops.size, number => {
    share = shares[number]
    hint = if balance.is_balanced(plan.split, share.a, share.b) { "" } else { " unbalanced" }
    converted = if shows_conversions { " converted={share.converted}" } else { "" }
    sent = experiment.marks[number].map(mark => "{mark}") else "none"
    "shop {plan.shops[number]} A={share.a} B={share.b}{converted} sent={sent}{hint}"
  })
}

fn reason_line(concern: Concern, experiment: Experiment, counts: Tally, outage: Outage) -> Text {
  plan = experiment.plan
  split = "{plan.split.a}/{plan.split.b}"
  is_closed = experiment.closed_at is not none
  reason = match concern {
    :unbalanced => "unbalanced: groups of {counts.a.shoppers} and {counts.b.shoppers} don't fit the"
      + " planned {split} split (p < 0.001)"
    :shops_unbalanced(skewed) =>
      "shops_unbalanced: the groups at {names_of(skewed, plan)} don't fit the planned {split} split"
    :too_many_excluded(:overall) => "too_many_excluded: {counts.excluded} of the {counts.exposed()}"
      + " exposed shoppers saw both designs"
    :too_many_excluded(:while_filling) =>
      "too_many_excluded: {counts.excluded_while_filling} of the"
        + " {counts.exposed_while_filling()} shoppers exposed while the sample was filling saw both"
        + " designs"
    :sample_incomplete =>
      "sample_incomplete: it has {counts.sample_size()} of the {plan.sample} planned shoppers"
    :windows_open if is_closed => "windows_open: it was closed while orders could still arrive for"
      + " {counts.waiting} of the sample's shoppers"
    :windows_open =>
      "windows_open: orders may still arrive for {counts.waiting} of the sample's shoppers"
    :shops_behind(behind, end) =>
      "shops_behind: waiting for {names_of(behind, plan)} to report through {past_time(end)}"
    :catching_up if is_closed =>
      "catching_up: it was closed during the wait for shops to catch up after an outage"
    :catching_up => "catching_up: shops may be catching up after an outage, so the wait ends at"
      + " {outage.at + plan.grace}"
    :too_few_outcomes => "too_few_outcomes: at this conversion rate, a group expects fewer than"
      + " {verdict.min_expected_outcomes} shoppers who order, or who don't"
  }

  "reason {reason}"
}

fn names_of(shops: [Size], plan: Plan) -> Text { shops.map(shop => plan.shops[shop]).join(", ") }

fn past_time(at: Nanos) -> Timestamp {
  nanos.to_timestamp(at) else panic("a window that has ended did so before the year 10000")
}

// A withheld reply is the same, byte for byte, whichever shoppers placed the orders. All that it
// shows of them is how many of the whole sample converted.
pub proof fn withheld_reply_hides_who_converted(
  experiment: Experiment,
  rules: ScoringRules,
  is_catching_up: Bool,
  outage: Outage,
  first: [Standing],
  second: [Standing],
) {
  require tally.differ_only_in_orders(first, second)
  claim if verdict.score(
    experiment.plan, first, rules, experiment.marks, is_catching_up,
  ) returns one
      and verdict.score(
        experiment.plan, second, rules, experiment.marks, is_catching_up,
      ) returns other
      and one.verdict is :withheld(_)
      and one.counts.a.converted + one.counts.b.converted
        == other.counts.a.converted + other.counts.b.converted
      and text_of(experiment, one, outage) returns text
      and text_of(experiment, other, outage) returns other_text {
    text == other_text
  }

  tally.orders_only_move_conversions(
    first, second, experiment.plan.sample, experiment.plan.shops.size,
  )
  one = verdict.score(experiment.plan, first, rules, experiment.marks, is_catching_up)
  other = verdict.score(experiment.plan, second, rules, experiment.marks, is_catching_up)
  if one.verdict is :withheld(_)
      and one.counts.a.converted + one.counts.b.converted
        == other.counts.a.converted + other.counts.b.converted {
    verdict.withholding_ignores_who_converted(
      experiment.plan, one.counts, other.counts, rules, experiment.marks, is_catching_up,
    )
    prove one.verdict == other.verdict
    prove every concern: Concern {
      reason_line(concern, experiment, one.counts, outage)
        == reason_line(concern, experiment, other.counts, outage)
    }

    prove verdict_lines(experiment, one, outage) == verdict_lines(experiment, other, outage)
    tally.implied_conversions_agree(one.counts, other.counts)
    spec shows = shows_shop_conversions(experiment, one)
    prove shows == shows_shop_conversions(experiment, other)
    prove shop_lines(experiment, one.counts.shares, shows)
      == shop_lines(experiment, other.counts.shares, shows)
  }
}
