// Starts the server on the data of the last release that didn't check each shop's groups.
import time { Timestamp }
import server/rules
import server/saved_state
import server/scenarios { start, write_bytes }
import server/store
import ./event { ShopperId }
import ./main
import ./plan { Design, Name, Plan, ShopNumber, Split }
import ./progress { Mark }

data OldConditions { is_catching_up: Bool, limits_exclusions: Bool, has_shop_conversions: Bool }

data OldExperiment {
  plan: Plan,
  closed_at: Moment?,
  closed_under: OldConditions,
  marks: List<Mark>,
}

data OldFirstExposure { design: Design, at: Timestamp, arrived: Moment, shop: ShopNumber }
type OldExposure = unexposed | saw_one(OldFirstExposure) | saw_both
data OldShopper { exposure: OldExposure, orders: List<Timestamp> }
data NeverSaved {}

NeverSaved is store.Row

OldShopper is store.Row {
  version = 2
  fn upgrade(take _old: NeverSaved) -> OldShopper {
    OldShopper { exposure: :unexposed, orders: [] }
  }
}

type OldState {
  experiments: store.Table<Name, OldExperiment> = store.Table(),
  shoppers: store.Table<(Name, ShopperId), OldShopper> = store.Table(),
}

OldState is store.Tables

OldState is saved_state.Stored {
  fn rules(_before: OldState, _after: OldState, edit _tx: saved_state.Tx) {}
}

const exposed_at = Moment.from_seconds(1_793_642_400)
const next_year = exposed_at + 365 * 24h
const usual_plan = Plan { split: Split { a: 50, b: 50 }, sample: 200, window: 1h, grace: 0s }

type Shoppers = Map<Text, OldShopper>

fn first_exposure(design: Design) -> OldFirstExposure {
  OldFirstExposure { design, at: Timestamp.of(exposed_at), arrived: exposed_at, shop: 0 }
}

fn shopper(first: OldFirstExposure, has_ordered: Bool = false) -> OldShopper {
  OldShopper {
    exposure: :saw_one(first),
    orders: if has_ordered { [Timestamp.of(exposed_at)] } else { [] },
  }
}

// Adds the experiment twice, as NAME-open and NAME-closed.
fn OldState.add(edit self, name: Str, plan: Plan, shoppers: Shoppers, mark: Mark = none) {
  for (ending, closed_at) in [("open", none), ("closed", some(exposed_at + 48h))] {
    experiment = Name.of("{name}-{ending}") else panic("it's a valid name")
    is_closed = closed_at is not none
    @experiments.insert(experiment, OldExperiment {
      plan,
      closed_at,
      closed_under: OldConditions {
        is_catching_up: false,
        limits_exclusions: is_closed,
        has_shop_conversions: is_closed,
      },
      marks: List<Mark>.filled(plan.shops.size, mark),
    })

    for id, row in shoppers {
      @shoppers.insert((experiment, ShopperId.of(id) else panic("it's a valid ID")), row)
    }
  }
}

// The splits are 80/20 and 20/80, and A does better at both shops.
fn skewed_shoppers() -> Shoppers {
  groups: [(ShopNumber, Design, Int, Int)] = [
    (0, :a, 80, 16),
    (0, :b, 20, 2),
    (1, :a, 20, 16),
    (1, :b, 80, 56),
  ]
  var shoppers = Shoppers()
  for (shop, design, size, orders) in groups {
    first = OldFirstExposure { ..first_exposure(design), shop }
    for i in 0..size {
      shoppers["{shop}-{design.letter}-{i}"] = shopper(first, i < orders)
    }
  }

  shoppers
}

fn usual_shoppers() -> Shoppers {
  var shoppers = Shoppers()
  for (design, orders) in [(Design.a, 40), (Design.b, 60)] {
    for i in 0..100 {
      shoppers["{design.letter}-{i}"] = shopper(first_exposure(design), i < orders)
    }
  }

  shoppers
}

fn dated(design: Design, at: Str) -> OldFirstExposure {
  OldFirstExposure { ..first_exposure(design), at: Timestamp.parse(at) catch e { panic("{e}") } }
}

// Forty of B's buyers were exposed again by a clock that was never set.
fn misdated_shoppers() -> Shoppers {
  var shoppers = usual_shoppers()
  for i in 0..40 {
    shoppers["B-{i}"] = shopper(dated(:b, "0001-01-01T00:00:00Z"), true)
  }

  shoppers
}

// A hundred more saw both designs, and next day 700 saw only B.
fn diluted_shoppers() -> Shoppers {
  var shoppers = usual_shoppers()
  for i in 0..100 {
    shoppers["both-{i}"] = OldShopper { exposure: :saw_both, orders: [] }
  }

  for i in 0..700 {
    shoppers["later-{i}"] = shopper(dated(:b, "2026-11-03T18:00:00Z"))
  }

  shoppers
}

// One exposure arrived while the server's clock was fast.
fn postdated_shoppers(arrived: Moment) -> Shoppers {
  var shoppers = usual_shoppers()
  shoppers["A-99"] = shopper(OldFirstExposure { ..first_exposure(:a), arrived })
  shoppers
}

fn either_release() -> u8 {
  if Env.get("RELEASE") == "new" { return main.main() }

  database = saved_state.Database<OldState>.new()
  with saved_state.Store = database.open_in("data") catch e { panic("{e}") } {
    database.change(rules.no_caller(), (state, _) => {
      with_shops = Plan { ..usual_plan, shops: ["norte", "sur"] }
      state.add("skewed", with_shops, skewed_shoppers(), Timestamp.of(exposed_at + 1h))
      state.add("misdated", usual_plan, misdated_shoppers())
      state.add("diluted", usual_plan, diluted_shoppers())
      state.add("postdated", Plan { ..usual_plan, grace: 10m }, postdated_shoppers(next_year))
      state.add("instant", usual_plan, postdated_shoppers(exposed_at + 48h + 2m))

      var oldest = Shoppers()
      oldest["s-1"] = shopper(dated(:a, "0000-01-01T00:00:00.000000001Z"), true)
      state.add("short", Plan { ..usual_plan, sample: 1, window: 1.5s, shops: ["sur"] }, oldest)
      state.add("long", Plan { ..usual_plan, sample: 1, window: 4_000_000 * 24h }, oldest)
    }) catch e {
      panic("{e}")
    }
  }

  0
}

fn send(request: Str, client: Str = "ana") -> Text {
  write_bytes(client, "{request}\n", 10s).bytes().utf8_lossy().trim_end()
}

fn reasons(name: Str) -> List<Text> {
  send("RESULT {name}")
    .lines()
    .filter_map(line => line.strip_prefix("reason ").map(rest => Text(rest)))
}

fn after_upgrade(scenario: fn()) {
  settings: List<Text> = [
    "--listen",
    "127.0.0.1:8090",
    "SHOP_TOKENS=norte:norte-0123456789abcdef",
    "ANALYST_TOKENS=ana:ana-0123456789abcdef",
  ]
  scenarios.run(either_release, autostart: false, settings: settings, () => {
    start([])
    start(["RELEASE=new"])
    expect send("AUTH ana-0123456789abcdef") == "OK analyst"
    expect send("AUTH norte-0123456789abcdef", "norte") == "OK shop"
    scenario()
  })
}

test "skewed shops withhold an open experiment's verdict, and not a closed one's" with scenarios {
  after_upgrade(() => {
    expect reasons("skewed-open")
      == ["shops_unbalanced: the groups at norte, sur don't fit the planned 50/50 split"]
    expect send("RESULT skewed-closed") == """
      OK 12
      verdict winner B
      difference B-A=26.00 points, 95% range 12.24 to 38.41
      conversion A=32.00% (32/100) B=58.00% (58/100)
      plan split=50/50 sample=200 window=1h0m0s grace=0s shops=norte,sur
      shoppers A=100 B=100
      converted 90
      excluded_saw_both 0
      ordered_without_exposure 0
      exposed_after_sample 0
      shop norte A=80 B=20 converted=18 sent=2026-11-02T19:00:00Z unbalanced
      shop sur A=20 B=80 converted=72 sent=2026-11-02T19:00:00Z unbalanced
      closed 2026-11-04T18:00:00.000Z
      """

    expect send("CLOSE skewed-open force") == "OK"
    expect reasons("skewed-open")[0].starts_with("shops_unbalanced: ")
  })
}

test "times from before 2020 still count if they were stored, however old they are" with scenarios {
  after_upgrade(() => {
    for name in ["misdated-open", "misdated-closed"] {
      expect send("RESULT {name}").lines()[1..4] == [
        "verdict winner A",
        "difference B-A=-20.00 points, 95% range -31.85 to -7.31",
        "conversion A=40.00% (40/100) B=20.00% (20/100)",
      ]
    }

    expect reasons("short-open")[0]
      == "shops_behind: waiting for sur to report through 0000-01-01T00:00:01.500000001Z"
    expect reasons("long-open")
      == ["windows_open: orders may still arrive for 1 of the sample's shoppers"]
    expect send("RESULT long-open").contains("\nconverted 1\n")
  })
}

fn expose(shopper: Str, design: Str, at: Str) {
  expect send("EXPOSURE diluted-open {shopper} {design} {at}", "norte") == "OK"
}

test "those who were excluded before the upgrade count only toward the first limit" with scenarios {
  after_upgrade(() => {
    for i in 0..30 { expose("both-{i}", "A", "2026-11-02T18:00:00Z") }
    for name in ["diluted-open", "diluted-closed"] {
      expect send("RESULT {name}").lines()[1] == "verdict winner B"
    }

    // One who is only excluded now goes by the exposure that was stored.
    for i in 0..300 { expose("later-{700 + i}", "B", "2026-11-03T18:00:00Z") }
    for i in 0..22 { expose("new-{i}", "A", "2026-11-02T18:00:00Z") }
    for i in 0..22 { expose("new-{i}", "B", "2026-11-02T18:00:00Z") }
    expose("spare", "A", "2026-11-02T18:00:00Z")
    expect reasons("diluted-open").is_empty()

    expose("A-99", "B", "2026-11-04T18:00:00Z")
    expect reasons("diluted-open") == [
      "too_many_excluded: 23 of the 223 shoppers exposed while the sample was filling saw both designs",
    ]
  })
}

test "an arrival from a fast clock only goes on withholding a verdict that was closed on it"
    with scenarios {
  after_upgrade(() => {
    scenarios.move_clock(10m)
    expect reasons("postdated-closed") == [
      "windows_open: it was closed while orders could still arrive for 1 of the sample's shoppers",
    ]
    expect reasons("instant-closed") == reasons("postdated-closed")
    expect send("CLOSE postdated-open") == "OK"
    final = send("RESULT postdated-open")
    expect final.lines()[1] == "verdict winner B"

    // It stays so when the clock reaches that arrival.
    scenarios.move_clock(next_year - Clock.now())
    expect send("RESULT postdated-open") == final
  })
}
