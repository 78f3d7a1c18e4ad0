// Says what a shopper's record has to be, in terms of the events that were taken for them.
part of shopper

// Whether taking the event would keep the shopper within their quota of orders.
pub spec fn Shopper.stays_within_quota(self, event: Event) -> Bool {
  event.action is :saw(_) or @orders.has(event.at) or @orders.size < 1_000
}

// Whether this record is `was` with one more event, which arrived from `shop` at `now`.
pub spec fn Shopper.follows(
  self,
  was: Shopper,
  event: Event,
  shop: ShopNumber,
  now: Moment,
) -> Bool {
  match event.action {
    :ordered => @exposure == was.exposure
      and @orders == if was.orders.has(event.at) { was.orders } else { was.orders + [event.at] }
    :saw(design) => @orders == was.orders and match was.exposure {
      :saw_both => @exposure is :saw_both
      :saw_both_since(at) => @exposure == :saw_both_since(min(at, event.at))
      :saw_one(first) if first.design != design =>
        @exposure == :saw_both_since(min(first.at, event.at))
      :saw_one(first) if first.at < event.at => @exposure == was.exposure
      :saw_one(first) if first.at == event.at =>
        @exposure == :saw_one(FirstExposure { ..first, shop: min(first.shop, shop) })
      else => @exposure == :saw_one(FirstExposure { design, at: event.at, arrived: now, shop })
    }
  }
}

// Whether this record already says all that the event does.
pub spec fn Shopper.accounts_for(self, event: Event, shop: ShopNumber) -> Bool {
  match (event.action, @exposure) {
    (:ordered, _) => @orders.has(event.at)
    (:saw(_), :saw_both) => true
    (:saw(_), :saw_both_since(at)) => at <= event.at
    (:saw(design), :saw_one(first)) =>
      first.design == design and first.is_no_later_than(event.at, shop)
    (:saw(_), :unexposed) => false
  }
}

// An event, who sent it, and when it arrived.
pub data Delivery { event: Event, shop: ShopNumber, now: Moment }

// Builds a shopper's record as the server does. Only proofs call it.
pub fn replay(log: [Delivery]) -> Shopper {
  claim if succeeds { result.sums_up(log) }
  claim if log.size <= 1_000 { succeeds }

  var shopper = Shopper()
  for at, delivery in log {
    invariant shopper.sums_up(log[..at]) and shopper.orders.size <= at

    shopper.record(delivery.event, delivery.shop, delivery.now)
  }

  shopper
}

// This only asks which events are in the log, and never where or how often.
spec fn Shopper.sums_up(self, log: [Delivery]) -> Bool {
  has_each_order = every at: Timestamp {
    @orders.has(at) == log.any(each => each.event.action is :ordered and each.event.at == at)
  }

  has_each_order and match @exposure {
    :unexposed => not saw(log, :a) and not saw(log, :b)
    :saw_both => false  // Only an earlier release left out the time.
    :saw_both_since(at) => saw(log, :a)
      and saw(log, :b)
      and log.any(each => each.event.action is :saw(_) and each.event.at == at)
      and log.all(each => each.event.action is :ordered or at <= each.event.at)
    :saw_one(first) => log.any(
      each => each.event.action == :saw(first.design)
        and each.event.at == first.at
        and each.shop == first.shop
    )
      and log.all(
        each => each.event.action is :ordered
          or (each.event.action == :saw(first.design)
            and (first.at < each.event.at
              or (first.at == each.event.at and first.shop <= each.shop)))
      )
  }
}

spec fn saw(log: [Delivery], design: Design) -> Bool {
  log.any(each => each.event.action == :saw(design))
}

// Two logs with the same events from the same shops give a shopper the same standing, whatever
// their order and however often each is repeated. Only the time at which the shopper settles
// depends on when they arrived.
pub proof fn arrival_is_ignored(
  first: [Delivery],
  second: [Delivery],
  plan: Plan,
  now: Moment,
  rules: ScoringRules,
) {
  require every each in first {
    second.any(other => other.event == each.event and other.shop == each.shop)
  }

  require every each in second {
    first.any(other => other.event == each.event and other.shop == each.shop)
  }

  claim if replay(first) returns one and replay(second) returns other {
    match (one.standing(plan, now, rules), other.standing(plan, now, rules)) {
      (:member(x), :member(y)) => x == Member { ..y, is_settled: x.is_settled }
      (x, y) => x == y
    }
  }
}
