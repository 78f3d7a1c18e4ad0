// Starts the server on the data of the release whose plans couldn't name shops.
import server/scenarios
import /src/plan { Name }
import /src/tests/harness { send, usual_time }
import ./layouts { Conditions3, Experiment3, State3, usual_plan_1 }
import ./old_release { add_shoppers, upgrade_from, usual_shoppers_2 }

with scenarios

fn add(edit state: State3, name: Name, closed_at: Moment?) {
  closed_under = Conditions3 { is_catching_up: false, limits_exclusions: closed_at is not none }
  state.experiments.insert(name, Experiment3 { plan: usual_plan_1, closed_at, closed_under })
  add_shoppers(edit state.shoppers, name, usual_shoppers_2())
}

fn fill(edit state: State3) {
  add(edit state, "open", none)
  add(edit state, "closed", usual_time + 24h)
}

const usual_lines = """
  verdict winner B
  difference B-A=20.00 points, 95% range 6.14 to 32.81
  conversion A=40.00% (40/100) B=60.00% (60/100)
  plan split=50/50 sample=200 window=1h0m0s grace=0s
  shoppers A=100 B=100
  converted 100
  excluded_saw_both 0
  ordered_without_exposure 0
  exposed_after_sample 0
  """

test "experiments from before the upgrade keep their replies, and name no shops" {
  upgrade_from(fill, () => {
    expect send("ana", "RESULT open") == "OK 9\n{usual_lines}"
    expect send("ana", "RESULT closed") == "OK 10\n{usual_lines}\nclosed 2026-11-03T18:00:00.000Z"
    expect send("norte", "SENT open 2026-11-02T19:00:00Z") == "ERR not_in_plan"
    expect send("centro", "ORDER open A-99 2026-11-02T18:00:00Z") == "OK"

    repeat = "PLAN open split=50/50 sample=200 window=1h grace=0s"
    expect send("ana", repeat) == "OK"
    expect send("ana", "{repeat} shops=norte") == "ERR plan_is_fixed"
  })
}
