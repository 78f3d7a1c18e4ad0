// The data that earlier releases saved. Each type has the number of the file in saved/ that first
// recorded it. They use none of today's records, so a test can only store what its release could.
import time { Timestamp }
import server/saved_state
import server/store
import /src/event { ShopperId }
import /src/plan { Design, Grace, Name, SampleSize, ShopNumber, Weight, Window }

// ## Plans

pub data Split1 { a: Weight, b: Weight }
pub data Plan1 { split: Split1, sample: SampleSize, window: Window, grace: Grace }

pub data Plan4 {
  split: Split1,
  sample: SampleSize,
  window: Window,
  grace: Grace,
  shops: List<Name>,
}

pub const usual_plan_1 = Plan1 {
  split: Split1 { a: 50, b: 50 },
  sample: 200,
  window: 1h,
  grace: 0s,
}

pub const usual_plan_4 = Plan4 {
  split: Split1 { a: 50, b: 50 },
  sample: 200,
  window: 1h,
  grace: 0s,
  shops: [],
}

// ## Experiments

pub data Conditions3 { is_catching_up: Bool, limits_exclusions: Bool }
pub data Conditions5 { is_catching_up: Bool, limits_exclusions: Bool, has_shop_conversions: Bool }

pub data Conditions6 {
  is_catching_up: Bool,
  limits_exclusions: Bool,
  has_shop_conversions: Bool,
  checks_shops: Bool,
  limits_arrival_wait: Bool,
}

pub data Experiment1 { plan: Plan1, closed_at: Moment? }
pub data Experiment3 { plan: Plan1, closed_at: Moment?, closed_under: Conditions3 }

pub data Experiment4<Conditions> {
  plan: Plan4,
  closed_at: Moment?,
  closed_under: Conditions,
  marks: List<Timestamp?>,
}

// ## Shoppers

pub data FirstExposure1 { design: Design, at: Moment, arrived: Moment }
pub data FirstExposure2 { design: Design, at: Timestamp, arrived: Moment }
pub data FirstExposure4 { design: Design, at: Timestamp, arrived: Moment, shop: ShopNumber }

pub type Exposure1<First> = unexposed | saw_one(First) | saw_both
pub type Exposure6 = unexposed | saw_one(FirstExposure4) | saw_both_since(Timestamp) | saw_both

pub data Shopper1 { exposure: Exposure1<FirstExposure1>, orders: List<Moment> }
pub data Shopper2 { exposure: Exposure1<FirstExposure2>, orders: List<Timestamp> }
pub data Shopper4 { exposure: Exposure1<FirstExposure4>, orders: List<Timestamp> }
pub data Shopper6 { exposure: Exposure6, orders: List<Timestamp> }

pub Shopper1 is store.Row

pub Shopper2 is store.Row {
  version = 2
  fn upgrade(take _old: Shopper1) -> Shopper2 { panic("an old release starts with no data") }
}

pub Shopper4 is store.Row {
  version = 2
  fn upgrade(take _old: Shopper1) -> Shopper4 { panic("an old release starts with no data") }
}

pub Shopper6 is store.Row {
  version = 2
  fn upgrade(take _old: Shopper1) -> Shopper6 { panic("an old release starts with no data") }
}

// ## Stores
// A store's type can't be generic, so each release needs one of its own.

pub data State1 is store.Tables {
  experiments: store.Table<Name, Experiment1> = store.Table(),
  shoppers: store.Table<(Name, ShopperId), Shopper1> = store.Table(),
}

pub State1 is saved_state.Stored {
  fn rules(_before: State1, _after: State1, edit _tx: saved_state.Tx) {}
}

pub data State2 is store.Tables {
  experiments: store.Table<Name, Experiment1> = store.Table(),
  shoppers: store.Table<(Name, ShopperId), Shopper2> = store.Table(),
}

pub State2 is saved_state.Stored {
  fn rules(_before: State2, _after: State2, edit _tx: saved_state.Tx) {}
}

pub data State3 is store.Tables {
  experiments: store.Table<Name, Experiment3> = store.Table(),
  shoppers: store.Table<(Name, ShopperId), Shopper2> = store.Table(),
}

pub State3 is saved_state.Stored {
  fn rules(_before: State3, _after: State3, edit _tx: saved_state.Tx) {}
}

pub data State4 is store.Tables {
  experiments: store.Table<Name, Experiment4<Conditions3>> = store.Table(),
  shoppers: store.Table<(Name, ShopperId), Shopper4> = store.Table(),
}

pub State4 is saved_state.Stored {
  fn rules(_before: State4, _after: State4, edit _tx: saved_state.Tx) {}
}

pub data State5 is store.Tables {
  experiments: store.Table<Name, Experiment4<Conditions5>> = store.Table(),
  shoppers: store.Table<(Name, ShopperId), Shopper4> = store.Table(),
}

pub State5 is saved_state.Stored {
  fn rules(_before: State5, _after: State5, edit _tx: saved_state.Tx) {}
}

pub data State6 is store.Tables {
  experiments: store.Table<Name, Experiment4<Conditions6>> = store.Table(),
  shoppers: store.Table<(Name, ShopperId), Shopper6> = store.Table(),
}

pub State6 is saved_state.Stored {
  fn rules(_before: State6, _after: State6, edit _tx: saved_state.Tx) {}
}
