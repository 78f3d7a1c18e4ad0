// Words the reply to RESULT.
import ./plan { Plan }
import ./tally { Tally }

// The reply is "OK n", followed by n lines.
pub fn reply(plan: Plan, counts: Tally) -> Text {
  lines = count_lines(plan, counts)
  "OK {lines.size}\n{lines.join("\n")}"
}

// These don't split the conversions by design, so they give away nothing about a winner.
fn count_lines(plan: Plan, counts: Tally) -> List<Text> {
  [
    "plan {plan.settings()}",
    "shoppers A={counts.a.shoppers} B={counts.b.shoppers}",
    "converted {counts.a.converted + counts.b.converted}",
    "excluded_saw_both {counts.excluded}",
    "ordered_without_exposure {counts.unexposed}",
    "exposed_after_sample {counts.after_sample}",
  ]
}
