// Starts the server on the data of the release that had no wait and no limit on exclusions.
import time { Timestamp }
import server/rules
import server/saved_state
import server/scenarios { start, write_bytes }
import server/store
import ./event { Event, ShopperId }
import ./main
import ./plan { Design, Name, Plan, Split }
import ./shopper { Shopper }

data OldExperiment { plan: Plan, closed_at: Moment? = none }

type OldState {
  experiments: store.Table<Name, OldExperiment> = store.Table(),
  shoppers: store.Table<(Name, ShopperId), Shopper> = store.Table(),
}

OldState is store.Tables

OldState is saved_state.Stored {
  fn rules(_before: OldState, _after: OldState, edit _tx: saved_state.Tx) {}
}

const exposed_at = Moment.from_seconds(1_801_472_400)

fn OldState.record(edit self, experiment: Name, shopper: Str, action: event.Action) {
  id = ShopperId.of(shopper) else panic("it's a valid ID")
  var row = @shoppers.get((experiment, id)) else Shopper()
  row.record(Event { experiment, shopper: id, action, at: Timestamp.of(exposed_at) }, 0, exposed_at)
  @shoppers.put((experiment, id), row)
}

// B wins among 200 shoppers, and 1,800 more saw both designs.
fn OldState.add(edit self, name: Name, closed_at: Moment?) {
  plan = Plan { split: Split { a: 50, b: 50 }, sample: 200, window: 1h, grace: 0s }
  @experiments.insert(name, OldExperiment { plan, closed_at })
  for (design, orders) in [(Design.a, 40), (Design.b, 60)] {
    for i in 0..100 { @record(name, "{design.letter}-{i}", :saw(design)) }
    for i in 0..orders { @record(name, "{design.letter}-{i}", :ordered) }
    for i in 0..1_800 { @record(name, "both-{i}", :saw(design)) }
  }
}

fn either_release() -> u8 {
  if Env.get("RELEASE") == "new" { return main.main() }

  database = saved_state.Database<OldState>.new()
  with saved_state.Store = database.open_in("data") catch e { panic("{e}") } {
    database.change(rules.no_caller(), (state, _) => {
      state.add("open", none)
      state.add("closed", exposed_at + 24h)
    }) catch e {
      panic("{e}")
    }
  }

  0
}

fn send(request: Str) -> Text {
  write_bytes("analyst", "{request}\n", 10s).bytes().utf8_lossy()
}

test "an experiment that was closed before the upgrade keeps its reply, and an open one doesn't"
    with scenarios {
  settings: List<Text> = [
    "--listen",
    "127.0.0.1:8090",
    "SHOP_TOKENS=norte:shop-0123456789abcdef",
    "ANALYST_TOKENS=ana:analyst-0123456789abcdef",
  ]
  scenarios.run(either_release, autostart: false, settings: settings, () => {
    start([])
    start(["RELEASE=new"])
    expect send("AUTH analyst-0123456789abcdef") == "OK analyst\n"
    expect send("RESULT open").contains(
      "\nverdict withheld\nreason too_many_excluded: 1800 of the 2000 exposed shoppers saw both designs\nplan "
    )

    for request in ["CLOSE closed", "CLOSE closed force"] { expect send(request) == "OK\n" }
    expect send("RESULT closed") == """
      OK 10
      verdict winner B
      difference B-A=20.00 points, 95% range 6.14 to 32.81
      conversion A=40.00% (40/100) B=60.00% (60/100)
      plan split=50/50 sample=200 window=1h0m0s grace=0s
      shoppers A=100 B=100
      converted 100
      excluded_saw_both 1800
      ordered_without_exposure 0
      exposed_after_sample 0
      closed 2027-02-02T09:00:00.000Z

      """
  })
}
