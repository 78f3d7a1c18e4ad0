// Starts the server on the data of the release whose shop lines had no conversions.
import time { Timestamp }
import server/scenarios
import /src/plan { Name }
import /src/tests/harness { send, usual_time }
import ./layouts { Conditions3, Experiment4, Plan4, State4, usual_plan_4 }
import ./old_release { add_shoppers, first_exposure, full_sample, shopper_4, upgrade_from }

with scenarios

// norte has 60 of each group and sur has 40. `buyers` is how many of A's and of B's ordered.
fn add(edit state: State4, name: Name, buyers: (Int, Int), closed_at: Moment?) {
  state.experiments.insert(name, Experiment4 {
    plan: Plan4 { ..usual_plan_4, shops: ["norte", "sur"] },
    closed_at,
    closed_under: Conditions3 { is_catching_up: false, limits_exclusions: closed_at is not none },
    marks: List<Timestamp?>.filled(2, Timestamp.of(usual_time + 1h)),
  })

  add_shoppers(edit state.shoppers, name, full_sample(buyers, (design, i, has_ordered) => {
    shopper_4(first_exposure(design, if i < 60 { 0 } else { 1 }), has_ordered)
  }))
}

fn fill(edit state: State4) {
  add(edit state, "open", (40, 60), none)
  add(edit state, "closed", (40, 60), usual_time + 24h)
  add(edit state, "abandoned", (0, 0), usual_time + 24h)
}

const old_ending = """
  shop norte A=60 B=60 sent=2026-11-02T19:00:00Z
  shop sur A=40 B=40 sent=2026-11-02T19:00:00Z
  closed 2026-11-03T18:00:00.000Z
  """

test "an experiment with shops that was closed before the upgrade keeps its reply" {
  upgrade_from(fill, () => {
    for request in ["CLOSE closed", "CLOSE closed force"] { expect send("ana", request) == "OK" }
    expect send("ana", "RESULT abandoned").ends_with(old_ending)
    expect send("ana", "RESULT closed") == """
      OK 12
      verdict winner B
      difference B-A=20.00 points, 95% range 6.14 to 32.81
      conversion A=40.00% (40/100) B=60.00% (60/100)
      plan split=50/50 sample=200 window=1h0m0s grace=0s shops=norte,sur
      shoppers A=100 B=100
      converted 100
      excluded_saw_both 0
      ordered_without_exposure 0
      exposed_after_sample 0
      {old_ending}
      """
  })
}

test "one that was open gains its shops' conversions, and keeps them when it's closed" {
  upgrade_from(fill, () => {
    open = send("ana", "RESULT open").lines()[1..].join("\n")
    expect open.lines().last_items(2) == [
      "shop norte A=60 B=60 converted=100 sent=2026-11-02T19:00:00Z",
      "shop sur A=40 B=40 converted=0 sent=2026-11-02T19:00:00Z",
    ]
    expect send("ana", "CLOSE open") == "OK"
    expect send("ana", "RESULT open").starts_with("OK 12\n{open}\nclosed ")
  })
}
