// Starts the server on the data of the release whose plans couldn't name shops.
import time { Timestamp }
import server/rules
import server/saved_state
import server/scenarios { start, write_bytes }
import server/store
import ./event { ShopperId }
import ./main
import ./plan { Design, Grace, Name, SampleSize, Split, Window }

data OldPlan { split: Split, sample: SampleSize, window: Window, grace: Grace }
data OldConditions { is_catching_up: Bool, limits_exclusions: Bool }
data OldExperiment { plan: OldPlan, closed_at: Moment?, closed_under: OldConditions }
data OldFirstExposure { design: Design, at: Timestamp, arrived: Moment }
type OldExposure = unexposed | saw_one(OldFirstExposure) | saw_both
data OldShopper { exposure: OldExposure, orders: List<Timestamp> }
data NeverSaved {}

NeverSaved is store.Row

OldShopper is store.Row {
  version = 2
  fn upgrade(take _old: NeverSaved) -> OldShopper {
    OldShopper { exposure: :unexposed, orders: [] }
  }
}

type OldState {
  experiments: store.Table<Name, OldExperiment> = store.Table(),
  shoppers: store.Table<(Name, ShopperId), OldShopper> = store.Table(),
}

OldState is store.Tables

OldState is saved_state.Stored {
  fn rules(_before: OldState, _after: OldState, edit _tx: saved_state.Tx) {}
}

const exposed_at = Moment.from_seconds(1_793_642_400)

fn OldState.add(edit self, name: Name, closed_at: Moment?) {
  plan = OldPlan { split: Split { a: 50, b: 50 }, sample: 200, window: 1h, grace: 0s }
  closed_under = OldConditions { is_catching_up: false, limits_exclusions: closed_at is not none }
  @experiments.insert(name, OldExperiment { plan, closed_at, closed_under })
  at = Timestamp.of(exposed_at)
  for (design, orders) in [(Design.a, 40), (Design.b, 60)] {
    for i in 0..100 {
      id = ShopperId.of("{design.letter}-{i}") else panic("it's a valid ID")
      @shoppers.insert((name, id), OldShopper {
        exposure: :saw_one(OldFirstExposure { design, at, arrived: exposed_at }),
        orders: if i < orders { [at] } else { [] },
      })
    }
  }
}

fn either_release() -> u8 {
  if Env.get("RELEASE") == "new" { return main.main() }

  database = saved_state.Database<OldState>.new()
  with saved_state.Store = database.open_in("data") catch e { panic("{e}") } {
    database.change(rules.no_caller(), (state, _) => {
      state.add("open", none)
      state.add("closed", exposed_at + 24h)
    }) catch e {
      panic("{e}")
    }
  }

  0
}

fn send(connection: Str, request: Str) -> Text {
  write_bytes(connection, "{request}\n", 10s).bytes().utf8_lossy()
}

const usual_lines = """
  verdict winner B
  difference B-A=20.00 points, 95% range 6.14 to 32.81
  conversion A=40.00% (40/100) B=60.00% (60/100)
  plan split=50/50 sample=200 window=1h0m0s grace=0s
  shoppers A=100 B=100
  converted 100
  excluded_saw_both 0
  ordered_without_exposure 0
  exposed_after_sample 0
  """

test "experiments from before the upgrade keep their replies, and name no shops (case 8)"
    with scenarios {
  settings: List<Text> = [
    "--listen",
    "127.0.0.1:8090",
    "SHOP_TOKENS=centro:centro-0123456789abcdef,norte:norte-0123456789abcdef",
    "ANALYST_TOKENS=ana:ana-0123456789abcdef",
  ]
  scenarios.run(either_release, autostart: false, settings: settings, () => {
    start([])
    start(["RELEASE=new"])
    for client in ["ana", "centro", "norte"] {
      expect send(client, "AUTH {client}-0123456789abcdef").starts_with("OK ")
    }

    expect send("ana", "RESULT open") == "OK 9\n{usual_lines}\n"
    expect send("ana", "RESULT closed") == "OK 10\n{usual_lines}\nclosed 2026-11-03T18:00:00.000Z\n"
    expect send("norte", "SENT open 2026-11-02T19:00:00Z") == "ERR not_in_plan\n"
    expect send("centro", "ORDER open A-99 2026-11-02T18:00:00Z") == "OK\n"

    repeat = "PLAN open split=50/50 sample=200 window=1h grace=0s"
    expect send("ana", repeat) == "OK\n"
    expect send("ana", "{repeat} shops=norte") == "ERR plan_is_fixed\n"
  })
}
