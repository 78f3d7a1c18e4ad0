// Words the reply to RESULT.
import ./plan { Plan }
import ./tally { Tally }
import ./verdict { Concern }

// The reply is "OK n", followed by n lines.
pub fn reply(plan: Plan, counts: Tally) -> Text {
  reasons = verdict.concerns(plan, counts).map(concern => reason_line(concern, plan, counts))
  lines = count_lines(plan, counts) + reasons
  "OK {lines.size}\n{lines.join("\n")}"
}

// These don't split the conversions by design, so they give away nothing about a winner.
fn count_lines(plan: Plan, counts: Tally) -> List<Text> {
  [
    "plan {plan.settings()}",
    "shoppers A={counts.a.shoppers} B={counts.b.shoppers}",
    "converted {counts.a.converted + counts.b.converted}",
    "excluded_saw_both {counts.excluded}",
    "ordered_without_exposure {counts.unexposed}",
    "exposed_after_sample {counts.after_sample}",
  ]
}

fn reason_line(concern: Concern, plan: Plan, counts: Tally) -> Text {
  explanation = match concern {
    :unbalanced => "groups of {counts.a.shoppers} and {counts.b.shoppers} don't fit the planned"
      + " {plan.split.a}/{plan.split.b} split (p < 0.001)"
    :sample_incomplete => "it has {counts.sample_size()} of the {plan.sample} planned shoppers"
    :windows_open => "orders may still arrive for {counts.waiting} of the sample's shoppers"
    :too_few_outcomes => "at this conversion rate, a group expects fewer than"
      + " {verdict.min_expected_outcomes} shoppers who order, or who don't"
  }

  "reason {concern.name}: {explanation}"
}
