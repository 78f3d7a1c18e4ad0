// Starts the server on the data of the release that had no wait and no limit on exclusions.
import server/scenarios
import /src/tests/harness { send, usual_time }
import ./layouts { Experiment1, Shopper2, State2, usual_plan_1 }
import ./old_release { add_shoppers, upgrade_from, usual_shoppers_2 }

with scenarios

// B wins among 200 shoppers, and 1,800 more saw both designs.
fn fill(edit state: State2) {
  var shoppers = usual_shoppers_2()
  for i in 0..1_800 {
    shoppers["both-{i}"] = Shopper2 { exposure: :saw_both, orders: [] }
  }

  state.experiments.insert("open", Experiment1 { plan: usual_plan_1, closed_at: none })
  state.experiments.insert("closed", Experiment1 {
    plan: usual_plan_1,
    closed_at: usual_time + 24h,
  })

  add_shoppers(edit state.shoppers, "open", shoppers)
  add_shoppers(edit state.shoppers, "closed", shoppers)
}

test "an experiment that was closed before the upgrade keeps its reply, and an open one doesn't" {
  upgrade_from(fill, () => {
    expect send("ana", "RESULT open").contains(
      "\nverdict withheld\nreason too_many_excluded: 1800 of the 2000 exposed shoppers saw both designs\nplan "
    )

    for request in ["CLOSE closed", "CLOSE closed force"] { expect send("ana", request) == "OK" }
    expect send("ana", "RESULT closed") == """
      OK 10
      verdict winner B
      difference B-A=20.00 points, 95% range 6.14 to 32.81
      conversion A=40.00% (40/100) B=60.00% (60/100)
      plan split=50/50 sample=200 window=1h0m0s grace=0s
      shoppers A=100 B=100
      converted 100
      excluded_saw_both 1800
      ordered_without_exposure 0
      exposed_after_sample 0
      closed 2026-11-03T18:00:00.000Z
      """
  })
}
