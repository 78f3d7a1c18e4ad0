// Starts the server on the data of the first release, which kept times to the microsecond.
import server/scenarios
import /src/plan { Name }
import /src/tests/harness { has_usual_verdict, result_lines, usual_time }
import ./layouts { Experiment1, FirstExposure1, Shopper1, State1, usual_plan_1 }
import ./old_release { add_shoppers, full_sample, upgrade_from }

with scenarios

fn add(edit state: State1, name: Name, closed_at: Moment?) {
  state.experiments.insert(name, Experiment1 { plan: usual_plan_1, closed_at })
  add_shoppers(
    edit state.shoppers,
    name,
    full_sample((40, 60), (design, _, has_ordered) => Shopper1 {
      exposure: :saw_one(FirstExposure1 { design, at: usual_time, arrived: usual_time }),
      orders: if has_ordered { [usual_time] } else { [] },
    }),
  )
}

fn fill(edit state: State1) {
  add(edit state, "open", none)
  add(edit state, "closed", usual_time + 24h)
  add(edit state, "closed-early", usual_time + 1m)
}

test "the first release's results are kept, and windows that it closed on get today's wording" {
  upgrade_from(fill, () => {
    expect has_usual_verdict("open") and has_usual_verdict("closed")
    expect result_lines("reason", "closed-early") == [
      "windows_open: it was closed while orders could still arrive for 200 of the sample's shoppers",
    ]
  })
}
