// Starts the server on the data of the release whose shop lines had no conversions.
import time { Timestamp }
import server/rules
import server/saved_state
import server/scenarios { start, write_bytes }
import server/store
import ./event { Event, ShopperId }
import ./main
import ./plan { Design, Name, Plan, Split }
import ./progress { Mark }
import ./shopper { Shopper }

data OldConditions { is_catching_up: Bool, limits_exclusions: Bool }

data OldExperiment {
  plan: Plan,
  closed_at: Moment?,
  closed_under: OldConditions,
  marks: List<Mark>,
}

type OldState {
  experiments: store.Table<Name, OldExperiment> = store.Table(),
  shoppers: store.Table<(Name, ShopperId), Shopper> = store.Table(),
}

OldState is store.Tables

OldState is saved_state.Stored {
  fn rules(_before: OldState, _after: OldState, edit _tx: saved_state.Tx) {}
}

const exposed_at = Moment.from_seconds(1_793_642_400)

// norte has 60 of each group and sur has 40. `orders` is how many of A's and of B's ordered.
fn OldState.add(edit self, experiment: Name, orders: (Int, Int), closed_at: Moment?) {
  shops: List<Name> = ["norte", "sur"]
  @experiments.insert(experiment, OldExperiment {
    plan: Plan { split: Split { a: 50, b: 50 }, sample: 200, window: 1h, grace: 0s, shops },
    closed_at,
    closed_under: OldConditions { is_catching_up: false, limits_exclusions: closed_at is not none },
    marks: List<Mark>.filled(2, Timestamp.of(exposed_at + 1h)),
  })

  for (design, ordered) in [(Design.a, orders.0), (Design.b, orders.1)] {
    for i in 0..100 {
      id = ShopperId.of("{design.letter}-{i}") else panic("it's a valid ID")
      seen = Event { experiment, shopper: id, action: :saw(design), at: Timestamp.of(exposed_at) }
      var row = Shopper()
      row.record(seen, if i < 60 { 0 } else { 1 }, exposed_at)
      if i < ordered {
        row.record(Event { ..seen, action: :ordered }, 0, exposed_at)
      }

      @shoppers.insert((experiment, id), row)
    }
  }
}

fn either_release() -> u8 {
  if Env.get("RELEASE") == "new" { return main.main() }

  database = saved_state.Database<OldState>.new()
  with saved_state.Store = database.open_in("data") catch e { panic("{e}") } {
    database.change(rules.no_caller(), (state, _) => {
      state.add("open", (40, 60), none)
      state.add("closed", (40, 60), exposed_at + 24h)
      state.add("abandoned", (0, 0), exposed_at + 24h)
    }) catch e {
      panic("{e}")
    }
  }

  0
}

fn send(request: Str) -> Text {
  write_bytes("ana", "{request}\n", 10s).bytes().utf8_lossy().trim_end()
}

fn after_upgrade(scenario: fn()) {
  settings: List<Text> = [
    "--listen",
    "127.0.0.1:8090",
    "SHOP_TOKENS=norte:norte-0123456789abcdef",
    "ANALYST_TOKENS=ana:ana-0123456789abcdef",
  ]
  scenarios.run(either_release, autostart: false, settings: settings, () => {
    start([])
    start(["RELEASE=new"])
    expect send("AUTH ana-0123456789abcdef") == "OK analyst"
    scenario()
  })
}

const old_ending = """
  shop norte A=60 B=60 sent=2026-11-02T19:00:00Z
  shop sur A=40 B=40 sent=2026-11-02T19:00:00Z
  closed 2026-11-03T18:00:00.000Z
  """

test "an experiment with shops that was closed before the upgrade keeps its reply" with scenarios {
  after_upgrade(() => {
    for request in ["CLOSE closed", "CLOSE closed force"] { expect send(request) == "OK" }
    expect send("RESULT abandoned").ends_with(old_ending)
    expect send("RESULT closed") == """
      OK 12
      verdict winner B
      difference B-A=20.00 points, 95% range 6.14 to 32.81
      conversion A=40.00% (40/100) B=60.00% (60/100)
      plan split=50/50 sample=200 window=1h0m0s grace=0s shops=norte,sur
      shoppers A=100 B=100
      converted 100
      excluded_saw_both 0
      ordered_without_exposure 0
      exposed_after_sample 0
      {old_ending}
      """
  })
}

test "one that was open gains its shops' conversions, and keeps them when it's closed"
    with scenarios {
  after_upgrade(() => {
    open = send("RESULT open").lines()[1..].join("\n")
    expect open.lines().last_items(2) == [
      "shop norte A=60 B=60 converted=100 sent=2026-11-02T19:00:00Z",
      "shop sur A=40 B=40 converted=0 sent=2026-11-02T19:00:00Z",
    ]
    expect send("CLOSE open") == "OK"
    expect send("RESULT open").starts_with("OK 12\n{open}\nclosed ")
  })
}
