// Starts the server on the data of the last release that didn't check each shop's groups.
import time { Timestamp }
import server/scenarios
import /src/plan { Design, Name, ShopNumber }
import /src/tests/harness { result_lines, send, usual_time }
import ./layouts { Conditions5, Experiment4, FirstExposure4, Plan4, Shopper4, State5, usual_plan_4 }
import ./old_release { add_shoppers, first_exposure, full_sample, shopper_4, upgrade_from }

with scenarios

const next_year = usual_time + 365 * 24h

type Shoppers = Map<Text, Shopper4>

// Adds the experiment twice, as NAME-open and NAME-closed.
fn add_both(
  edit state: State5,
  name: Str,
  plan: Plan4,
  shoppers: Shoppers,
  mark: Timestamp? = none,
) {
  for (ending, closed_at) in [("open", none), ("closed", some(usual_time + 48h))] {
    is_closed = closed_at is not none
    closed_under = Conditions5 {
      is_catching_up: false,
      limits_exclusions: is_closed,
      has_shop_conversions: is_closed,
    }

    marks = List<Timestamp?>.filled(plan.shops.size, mark)
    experiment = Name.of("{name}-{ending}") else panic("it's a valid name")
    state.experiments.insert(experiment, Experiment4 { plan, closed_at, closed_under, marks })
    add_shoppers(edit state.shoppers, experiment, shoppers)
  }
}

// The splits are 80/20 and 20/80, and A does better at both shops.
fn skewed_shoppers() -> Shoppers {
  groups: [(ShopNumber, Design, Int, Int)] = [
    (0, :a, 80, 16),
    (0, :b, 20, 2),
    (1, :a, 20, 16),
    (1, :b, 80, 56),
  ]
  var shoppers = Shoppers()
  for (shop, design, size, orders) in groups {
    first = first_exposure(design, shop)
    for i in 0..size {
      shoppers["{shop}-{design.letter}-{i}"] = shopper_4(first, i < orders)
    }
  }

  shoppers
}

fn usual_shoppers() -> Shoppers {
  full_sample((40, 60), (design, _, has_ordered) => shopper_4(first_exposure(design), has_ordered))
}

fn dated(design: Design, at: Str) -> FirstExposure4 {
  FirstExposure4 { ..first_exposure(design), at: Timestamp.parse(at) catch e { panic("{e}") } }
}

// Forty of B's buyers were exposed again by a clock that was never set.
fn misdated_shoppers() -> Shoppers {
  var shoppers = usual_shoppers()
  for i in 0..40 {
    shoppers["B-{i}"] = shopper_4(dated(:b, "0001-01-01T00:00:00Z"), true)
  }

  shoppers
}

// A hundred more saw both designs, and next day 700 saw only B.
fn diluted_shoppers() -> Shoppers {
  var shoppers = usual_shoppers()
  for i in 0..100 {
    shoppers["both-{i}"] = Shopper4 { exposure: :saw_both, orders: [] }
  }

  for i in 0..700 {
    shoppers["later-{i}"] = shopper_4(dated(:b, "2026-11-03T18:00:00Z"))
  }

  shoppers
}

// One exposure arrived while the server's clock was fast.
fn postdated_shoppers(arrived: Moment) -> Shoppers {
  var shoppers = usual_shoppers()
  shoppers["A-99"] = shopper_4(FirstExposure4 { ..first_exposure(:a), arrived })
  shoppers
}

fn fill(edit state: State5) {
  with_shops = Plan4 { ..usual_plan_4, shops: ["norte", "sur"] }
  add_both(edit state, "skewed", with_shops, skewed_shoppers(), Timestamp.of(usual_time + 1h))
  add_both(edit state, "misdated", usual_plan_4, misdated_shoppers())
  add_both(edit state, "diluted", usual_plan_4, diluted_shoppers())
  add_both(
    edit state,
    "postdated",
    Plan4 { ..usual_plan_4, grace: 10m },
    postdated_shoppers(next_year),
  )
  add_both(edit state, "instant", usual_plan_4, postdated_shoppers(usual_time + 48h + 2m))

  var oldest = Shoppers()
  oldest["s-1"] = shopper_4(dated(:a, "0000-01-01T00:00:00.000000001Z"), true)
  add_both(
    edit state,
    "short",
    Plan4 { ..usual_plan_4, sample: 1, window: 1.5s, shops: ["sur"] },
    oldest,
  )
  add_both(edit state, "long", Plan4 { ..usual_plan_4, sample: 1, window: 4_000_000 * 24h }, oldest)
}

test "skewed shops withhold an open experiment's verdict, and not a closed one's" {
  upgrade_from(fill, () => {
    expect result_lines("reason", "skewed-open")
      == ["shops_unbalanced: the groups at norte, sur don't fit the planned 50/50 split"]
    expect send("ana", "RESULT skewed-closed") == """
      OK 12
      verdict winner B
      difference B-A=26.00 points, 95% range 12.24 to 38.41
      conversion A=32.00% (32/100) B=58.00% (58/100)
      plan split=50/50 sample=200 window=1h0m0s grace=0s shops=norte,sur
      shoppers A=100 B=100
      converted 90
      excluded_saw_both 0
      ordered_without_exposure 0
      exposed_after_sample 0
      shop norte A=80 B=20 converted=18 sent=2026-11-02T19:00:00Z unbalanced
      shop sur A=20 B=80 converted=72 sent=2026-11-02T19:00:00Z unbalanced
      closed 2026-11-04T18:00:00.000Z
      """

    expect send("ana", "CLOSE skewed-open force") == "OK"
    expect result_lines("reason", "skewed-open")[0].starts_with("shops_unbalanced: ")
  })
}

test "times from before 2020 still count if they were stored, however old they are" {
  upgrade_from(fill, () => {
    for name in ["misdated-open", "misdated-closed"] {
      expect send("ana", "RESULT {name}").lines()[1..4] == [
        "verdict winner A",
        "difference B-A=-20.00 points, 95% range -31.85 to -7.31",
        "conversion A=40.00% (40/100) B=20.00% (20/100)",
      ]
    }

    expect result_lines("reason", "short-open")[0]
      == "shops_behind: waiting for sur to report through 0000-01-01T00:00:01.500000001Z"
    expect result_lines("reason", "long-open")
      == ["windows_open: orders may still arrive for 1 of the sample's shoppers"]
    expect send("ana", "RESULT long-open").contains("\nconverted 1\n")
  })
}

fn expose(shopper: Str, design: Str, at: Str) {
  expect send("norte", "EXPOSURE diluted-open {shopper} {design} {at}") == "OK"
}

test "those who were excluded before the upgrade count only toward the first limit" {
  upgrade_from(fill, () => {
    for i in 0..30 { expose("both-{i}", "A", "2026-11-02T18:00:00Z") }
    for name in ["diluted-open", "diluted-closed"] {
      expect send("ana", "RESULT {name}").lines()[1] == "verdict winner B"
    }

    // One who is only excluded now goes by the exposure that was stored.
    for i in 0..300 { expose("later-{700 + i}", "B", "2026-11-03T18:00:00Z") }
    for i in 0..22 { expose("new-{i}", "A", "2026-11-02T18:00:00Z") }
    for i in 0..22 { expose("new-{i}", "B", "2026-11-02T18:00:00Z") }
    expose("spare", "A", "2026-11-02T18:00:00Z")
    expect result_lines("reason", "diluted-open").is_empty()

    expose("A-99", "B", "2026-11-04T18:00:00Z")
    expect result_lines("reason", "diluted-open") == [
      "too_many_excluded: 23 of the 223 shoppers exposed while the sample was filling saw both designs",
    ]
  })
}

test "an arrival from a fast clock only goes on withholding a verdict that was closed on it" {
  upgrade_from(fill, () => {
    scenarios.move_clock(10m)
    expect result_lines("reason", "postdated-closed") == [
      "windows_open: it was closed while orders could still arrive for 1 of the sample's shoppers",
    ]
    expect result_lines("reason", "instant-closed") == result_lines("reason", "postdated-closed")
    expect send("ana", "CLOSE postdated-open") == "OK"
    final = send("ana", "RESULT postdated-open")
    expect final.lines()[1] == "verdict winner B"

    // It stays so when the clock reaches that arrival.
    scenarios.move_clock(next_year - Clock.now())
    expect send("ana", "RESULT postdated-open") == final
  })
}
