// Starts the server on the data of the first release that had all of today's rules. The replies
// that are expected here are the ones that release gave.
import time { Timestamp }
import server/scenarios
import /src/plan { Design, Name, ShopNumber }
import /src/tests/harness { send, usual_time }
import ./layouts { Conditions6, Experiment4, FirstExposure4, Plan4, Shopper6, State6, usual_plan_4 }
import ./old_release { add_shoppers, first_exposure, full_sample, upgrade_from, usual_orders }

with scenarios

const reported: Timestamp? = Timestamp.of(usual_time + 1h)

type Shoppers = Map<Text, Shopper6>

// Adds the experiment twice, as NAME-open and NAME-closed.
fn add_both(
  edit state: State6,
  name: Str,
  plan: Plan4,
  shoppers: Shoppers,
  marks: List<Timestamp?>,
  closes_in_wait: Bool = false,
) {
  for (ending, closed_at) in [("open", none), ("closed", some(usual_time + 48h))] {
    is_closed = closed_at is not none
    closed_under = Conditions6 {
      is_catching_up: is_closed and closes_in_wait,
      limits_exclusions: is_closed,
      has_shop_conversions: is_closed,
      checks_shops: is_closed,
      limits_arrival_wait: is_closed,
    }

    experiment = Name.of("{name}-{ending}") else panic("it's a valid name")
    state.experiments.insert(experiment, Experiment4 { plan, closed_at, closed_under, marks })
    add_shoppers(edit state.shoppers, experiment, shoppers)
  }
}

fn shopper(first: FirstExposure4, has_ordered: Bool = false) -> Shopper6 {
  Shopper6 { exposure: :saw_one(first), orders: usual_orders(has_ordered) }
}

fn usual_shoppers(shop_of: fn(Design, Int) -> ShopNumber) -> Shoppers {
  full_sample((40, 60), (design, i, has_ordered) => {
    shopper(first_exposure(design, shop_of(design, i)), has_ordered)
  })
}

fn add_excluded(edit shoppers: Shoppers, count: Size) {
  for i in 0..count {
    shoppers["both-{i}"] = Shopper6 {
      exposure: :saw_both_since(Timestamp.of(usual_time)),
      orders: [],
    }
  }
}

fn expect_reply(name: Str, lines: Str) {
  expect send("ana", "RESULT {name}") == "OK {lines.lines().size}\n{lines}"
}

const closed_line = "closed 2026-11-04T18:00:00.000Z"

fn expect_open_and_closed(name: Str, lines: Str) {
  expect_reply("{name}-open", lines)
  expect_reply("{name}-closed", "{lines}\n{closed_line}")
}

fn fill_broken(edit state: State6) {
  var shoppers = Shoppers()
  for i in 0..200 {
    shoppers["s-{i}"] = shopper(first_exposure(if i < 150 { :a } else { :b }))
  }

  add_excluded(edit shoppers, 30)
  plan = Plan4 { ..usual_plan_4, grace: 3s, shops: ["norte", "sur"] }
  add_both(edit state, "broken", plan, shoppers, [none, none], closes_in_wait: true)
}

test "an experiment that was closed during the wait keeps all six of its reasons" {
  upgrade_from(fill_broken, () => {
    scenarios.wait(3s)
    expect_reply(
      "broken-closed",
      """
        verdict withheld
        reason unbalanced: groups of 150 and 50 don't fit the planned 50/50 split (p < 0.001)
        reason shops_unbalanced: the groups at norte don't fit the planned 50/50 split
        reason too_many_excluded: 30 of the 230 exposed shoppers saw both designs
        reason shops_behind: waiting for norte, sur to report through 2026-11-02T19:00:00Z
        reason catching_up: it was closed during the wait for shops to catch up after an outage
        reason too_few_outcomes: at this conversion rate, a group expects fewer than 5 shoppers who order, or who don't
        plan split=50/50 sample=200 window=1h0m0s grace=3s shops=norte,sur
        shoppers A=150 B=50
        converted 0
        excluded_saw_both 30
        ordered_without_exposure 0
        exposed_after_sample 0
        shop norte A=150 B=50 converted=0 sent=none unbalanced
        shop sur A=0 B=0 converted=0 sent=none
        {closed_line}
        """,
    )
  })
}

// centro has 25 of A's shoppers and one of B's, and sur the other way around.
fn fill_skewed(edit state: State6) {
  shoppers = usual_shoppers((design, i) => {
    if i < (if design is :a { 25 } else { 1 }) { 0 } else if i < 26 { 2 } else { 1 }
  })

  plan = Plan4 { ..usual_plan_4, shops: ["centro", "norte", "sur"] }
  add_both(edit state, "skewed", plan, shoppers, [reported, none, reported])
}

test "the same shops are skewed and behind" {
  upgrade_from(
    fill_skewed,
    () => expect_open_and_closed(
      "skewed",
      """
        verdict withheld
        reason shops_unbalanced: the groups at centro, sur don't fit the planned 50/50 split
        reason shops_behind: waiting for norte to report through 2026-11-02T19:00:00Z
        plan split=50/50 sample=200 window=1h0m0s grace=0s shops=centro,norte,sur
        shoppers A=100 B=100
        converted 100
        excluded_saw_both 0
        ordered_without_exposure 0
        exposed_after_sample 0
        shop centro A=25 B=1 sent=2026-11-02T19:00:00Z unbalanced
        shop norte A=74 B=74 sent=none
        shop sur A=1 B=25 sent=2026-11-02T19:00:00Z unbalanced
        """,
    ),
  )
}

fn fill_diluted(edit state: State6) {
  var shoppers = usual_shoppers((_, _) => 0)
  add_excluded(edit shoppers, 100)
  next_day = FirstExposure4 { ..first_exposure(:b), at: Timestamp.of(usual_time + 24h) }
  for i in 0..700 { shoppers["later-{i}"] = shopper(next_day) }
  add_both(edit state, "diluted", usual_plan_4, shoppers, [])
}

test "the same limit on exclusions fails" {
  upgrade_from(
    fill_diluted,
    () => expect_open_and_closed(
      "diluted",
      """
        verdict withheld
        reason too_many_excluded: 100 of the 300 shoppers exposed while the sample was filling saw both designs
        plan split=50/50 sample=200 window=1h0m0s grace=0s
        shoppers A=100 B=100
        converted 100
        excluded_saw_both 100
        ordered_without_exposure 0
        exposed_after_sample 700
        """,
    ),
  )
}

// One exposure arrived while the server's clock was a year fast, and isn't waited for.
fn fill_sound(edit state: State6) {
  var shoppers = usual_shoppers((_, i) => if i < 60 { 0 } else { 1 })
  shoppers["A-99"] =
    shopper(FirstExposure4 { ..first_exposure(:a, 1), arrived: usual_time + 365 * 24h })
  plan = Plan4 { ..usual_plan_4, shops: ["norte", "sur"] }
  add_both(edit state, "sound", plan, shoppers, [reported, reported])
}

test "a winner is kept, with each shop's conversions" {
  upgrade_from(
    fill_sound,
    () => expect_open_and_closed(
      "sound",
      """
        verdict winner B
        difference B-A=20.00 points, 95% range 6.14 to 32.81
        conversion A=40.00% (40/100) B=60.00% (60/100)
        plan split=50/50 sample=200 window=1h0m0s grace=0s shops=norte,sur
        shoppers A=100 B=100
        converted 100
        excluded_saw_both 0
        ordered_without_exposure 0
        exposed_after_sample 0
        shop norte A=60 B=60 converted=100 sent=2026-11-02T19:00:00Z
        shop sur A=40 B=40 converted=0 sent=2026-11-02T19:00:00Z
        """,
    ),
  )
}
