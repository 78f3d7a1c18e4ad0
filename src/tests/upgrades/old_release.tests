// Stands in for an earlier release, and then starts today's server on the data that it saved.
import time { Timestamp }
import server/rules
import server/saved_state
import server/scenarios { start }
import server/store
import /src/event { ShopperId }
import /src/main
import /src/plan { Design, Name, ShopNumber }
import /src/tests/harness { server_settings, sign_in_everyone, usual_time }
import ./layouts { FirstExposure2, FirstExposure4, Shopper2, Shopper4 }

// Has the old release save what `fill` adds, and runs `scenario` on today's, with everyone signed
// in.
pub fn upgrade_from<Old: saved_state.Stored>(fill: pure fn(edit Old), scenario: fn()) {
  scenarios.run(() => either_release(fill), autostart: false, settings: server_settings(), () => {
    start([])
    start(["RELEASE=new"])
    sign_in_everyone()
    scenario()
  })
}

fn either_release<Old: saved_state.Stored>(fill: pure fn(edit Old)) -> u8 {
  if Env.get("RELEASE") == "new" { return main.main() }

  database = saved_state.Database<Old>.new()
  with saved_state.Store = database.open_in("data") catch e { panic("{e}") } {
    database.change(rules.no_caller(), (state, _) => fill(edit state)) catch e { panic("{e}") }
  }

  0
}

pub fn add_shoppers<S: store.Row + Copy + Owned>(
  edit table: store.Table<(Name, ShopperId), S>,
  experiment: Name,
  shoppers: Map<Text, S>,
) {
  for id, row in shoppers {
    table.insert((experiment, ShopperId.of(id) else panic("it's a valid ID")), row)
  }
}

// Returns 100 shoppers for each design, with IDs like those of the harness's usual events. `buyers`
// is how many of A's and of B's ordered. `row` is given each one's design and number, and whether
// they ordered.
pub fn full_sample<S: Copy + Owned>(
  buyers: (Int, Int),
  row: fn(Design, Int, Bool) -> S,
) -> Map<Text, S> {
  var shoppers = Map<Text, S>()
  for (design, count) in [(Design.a, buyers.0), (Design.b, buyers.1)] {
    for i in 0..100 { shoppers["{design.letter}-{i}"] = row(design, i, i < count) }
  }

  shoppers
}

pub fn usual_orders(has_ordered: Bool) -> List<Timestamp> {
  if has_ordered { [Timestamp.of(usual_time)] } else { [] }
}

// The shoppers of the usual events, as they were saved before plans named shops.
pub fn usual_shoppers_2() -> Map<Text, Shopper2> {
  full_sample((40, 60), (design, _, has_ordered) => Shopper2 {
    exposure: :saw_one(FirstExposure2 {
      design,
      at: Timestamp.of(usual_time),
      arrived: usual_time,
    }),
    orders: usual_orders(has_ordered),
  })
}

pub fn first_exposure(design: Design, shop: ShopNumber = 0) -> FirstExposure4 {
  FirstExposure4 { design, at: Timestamp.of(usual_time), arrived: usual_time, shop }
}

pub fn shopper_4(first: FirstExposure4, has_ordered: Bool = false) -> Shopper4 {
  Shopper4 { exposure: :saw_one(first), orders: usual_orders(has_ordered) }
}
