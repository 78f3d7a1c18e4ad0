// Joins one shopper's exposures with their orders. The events come from different servers, so they
// may arrive in any order, and more than once.
part history, upgrade

import time { Timestamp }
import server/store
import ./event { Event }
import ./nanos { Nanos }
import ./plan { Design, Plan, ShopNumber }
import ./rejection { Rejection }
import ./scoring_rules { ScoringRules }

pub const max_orders = 1_000

// An arrival that's further ahead of our clock than this was dated while the clock was fast.
pub const max_arrival_lead = 5m

// A shopper's earliest exposure. `at` is by the shop's clock, and `arrived` is by ours.
pub data FirstExposure { design: Design, at: Timestamp, arrived: Moment, shop: ShopNumber = 0 }

// Of two exposures at the same time, the one from the first shop in byte order is the earlier.
fn FirstExposure.is_no_later_than(self, at: Timestamp, shop: ShopNumber) -> Bool {
  @at < at or (@at == at and @shop <= shop)
}

pub type Exposure =
  | unexposed
  | saw_one(FirstExposure)
  | saw_both_since(Timestamp)  // This is their earliest exposure, to either design.
  | saw_both                   // They were excluded by a release that didn't keep that time.

pub fn Exposure.is_excluded(self) -> Bool { self is :saw_both_since(_) | :saw_both }

pub type Shopper {
  pub readonly exposure: Exposure = :unexposed,

  // Orders that don't count are kept too, since an earlier exposure may still arrive.
  pub readonly orders: List<Timestamp> = [],
}

pub Shopper is store.Row {
  version = 2
  fn upgrade(take old: ShopperV1) -> Shopper { from_version_1(old) }
}

pub fn Shopper.new() -> Shopper { Shopper {} }

pub fn Shopper.record(edit self, event: Event, shop: ShopNumber, now: Moment) {
  claim succeeds == (old self).stays_within_quota(event)
  claim if fails {
    fails Rejection.too_many_orders and identical(self, old self)
  }

  claim if succeeds { @follows(old self, event, shop, now) }

  match event.action {
    :saw(design) => @record_exposure(FirstExposure { design, at: event.at, arrived: now, shop })
    :ordered => @record_order(event.at)
  }
}

fn Shopper.record_exposure(edit self, seen: FirstExposure) {
  claim @orders == old @orders
  claim if old @exposure is :unexposed { @exposure == :saw_one(seen) }

  // Seeing the other design excludes a shopper, and nothing brings them back.
  claim if old @exposure is :saw_one(first) and first.design != seen.design {
    @exposure == :saw_both_since(min(first.at, seen.at))
  }

  claim if old @exposure is :saw_both_since(at) { @exposure == :saw_both_since(min(at, seen.at)) }
  claim if old @exposure is :saw_both { @exposure is :saw_both }

  // Seeing the same design again doesn't give a shopper a longer window.
  claim if old @exposure is :saw_one(first) and first.design == seen.design {
    @exposure is :saw_one(kept)
      and kept.design == first.design
      and kept.at == min(first.at, seen.at)
  }

  // Only an earlier exposure restarts the grace period, so a repeat can't put off the verdict.
  claim if old @exposure is :saw_one(first) and @exposure is :saw_one(kept) {
    kept.arrived == if seen.at < first.at { seen.arrived } else { first.arrived }
  }

  match @exposure {
    :unexposed => @exposure = :saw_one(seen)
    :saw_one(first) if first.design != seen.design =>
      @exposure = :saw_both_since(min(first.at, seen.at))
    :saw_one(first) if seen.at < first.at => @exposure = :saw_one(seen)
    :saw_one(first) if seen.at == first.at and seen.shop < first.shop =>
      @exposure = :saw_one(FirstExposure { ..first, shop: seen.shop })
    :saw_both_since(at) => @exposure = :saw_both_since(min(at, seen.at))
    :saw_one(_) | :saw_both => {}
  }
}

fn Shopper.record_order(edit self, at: Timestamp) {
  claim @exposure == old @exposure
  claim succeeds == ((old @orders).has(at) or old @orders.size < max_orders)
  claim @orders == if fails or (old @orders).has(at) { old @orders } else { old @orders + [at] }

  if @orders.has(at) { return }
  if @orders.size >= max_orders { fail Rejection.too_many_orders }
  @orders.push(at)
}

// Whether this record still accounts for every event that an earlier one did.
pub fn Shopper.remembers(self, earlier: Shopper) -> Bool {
  has_exposures = match (earlier.exposure, @exposure) {
    (:unexposed, _) | (:saw_both, :saw_both) => true
    (:saw_one(was), :saw_one(now)) =>
      now.design == was.design and now.is_no_later_than(was.at, was.shop)
    (:saw_one(was), :saw_both_since(now)) => now <= was.at
    (:saw_both_since(was), :saw_both_since(now)) => now <= was
    else => false
  }

  has_exposures and @orders.first_items(earlier.orders.size) == earlier.orders[..]
}

// A shopper who saw just one design.
pub data Member {
  design: Design,
  shop: ShopNumber = 0,
  exposed_at: Moment,
  extra_nanos: u16 = 0,  // What `exposed_at` rounds away. A Timestamp would take more memory.
  has_converted: Bool,
  is_settled: Bool,  // Any order that could convert them should have arrived by now.
}

pub fn Member.exposed_nanos(self) -> Nanos { nanos.of_moment(@exposed_at, @extra_nanos) }

// Whether they were exposed after this time, if there is one.
pub fn Member.is_after(self, time: Moment?) -> Bool { time is some(last) and @exposed_at > last }

// An excluded shopper has the time of their earliest exposure, if that was kept.
pub type Standing = unexposed | excluded(Moment?) | member(Member)

pub fn Shopper.standing(self, plan: Plan, now: Moment, rules: ScoringRules) -> Standing {
  claim (result is :excluded(_)) == (@exposure is :saw_both_since(_) | :saw_both)
  claim (result is :excluded(none)) == (@exposure is :saw_both)
  claim if @exposure is :saw_both_since(at) { result == :excluded(at.moment()) }
  claim (result is :unexposed) == (@exposure is :unexposed)
  claim if @exposure is :saw_one(first) and result is :member(member) {
    member.design == first.design
      and member.shop == first.shop
      and member.exposed_at == first.at.moment()
      and member.exposed_nanos() == in_nanos(first.at)
  }

  // A shopper converts exactly when they have an order in their window.
  claim if @exposure is :saw_one(first) and result is :member(member) {
    member.has_converted == any order in @orders {
      first.at <= order and in_nanos(order) - in_nanos(first.at) <= 1_000 * plan.window.micros()
    }
  }

  // This is the rule on settling. The grace period has to run from both the window's end and the
  // exposure's arrival, unless the arrival is over 5 minutes away or there's no grace period.
  claim if @exposure is :saw_one(first) and result is :member(member) {
    is_exempt = rules.has_arrival_exemptions and (first.arrived - now > 5m or plan.grace == 0s)
    member.is_settled
      == (now - first.at.moment() - plan.window > plan.grace
        and (now - first.arrived >= plan.grace or is_exempt))
  }

  // Whatever that rule becomes, nobody is settled while an order placed now would still count.
  claim if result is :member(member) and member.is_settled { now - member.exposed_at > plan.window }

  match @exposure {
    :unexposed => :unexposed
    :saw_both_since(at) => :excluded(at.moment())
    :saw_both => :excluded(none)
    :saw_one(first) => :member(Member {
      design: first.design,
      shop: first.shop,
      exposed_at: first.at.moment(),
      extra_nanos: nanos.extra(first.at),
      has_converted: @orders.any(order => first.has_in_window(order, plan)),
      is_settled: first.is_settled(plan, now, rules),
    })
  }
}

pub spec fn in_nanos(at: Timestamp) -> Int { 1_000_000_000 * at.to_parts().0 + at.to_parts().1 }

// A Moment only holds microseconds, and rounding to those could move an order into the window.
fn FirstExposure.has_in_window(self, order: Timestamp, plan: Plan) -> Bool {
  0 <= nanos.of(order) - nanos.of(@at) <= nanos.of_duration(plan.window)
}

// An exposure that arrives late is part of a backlog, and the shopper's order may be behind it. So
// the grace period runs from its arrival, as well as from the end of the window. An arrival can be
// after `now`, if it came during this reading or the clock has been set back.
fn FirstExposure.is_settled(self, plan: Plan, now: Moment, rules: ScoringRules) -> Bool {
  ignores_arrival =
    rules.has_arrival_exemptions and (plan.grace == 0s or @arrived - now > max_arrival_lead)
  now - @at.moment() > plan.window + plan.grace
    and (ignores_arrival or now - @arrived >= plan.grace)
}
