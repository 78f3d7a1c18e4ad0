import ./plan { Split }

const hour_plan = Plan { split: Split { a: 1, b: 1 }, sample: 100, window: 1h, grace: 10m }
const noon = Moment.from_seconds(1_800_014_400)

// Each time is measured from noon.
type Step = saw(Design, Duration) | ordered(Duration)

fn after_steps(steps: [Step]) -> Shopper {
  var shopper = Shopper()
  for step in steps {
    match step {
      :saw(design, offset) => shopper.record_exposure(FirstExposure {
        design,
        at: Timestamp.of(noon + offset),
        arrived: noon,
      })
      :ordered(offset) => shopper.record_order(Timestamp.of(noon + offset))
    }
  }

  shopper
}

fn converts(steps: [Step]) -> Bool {
  after_steps(steps).standing(hour_plan, noon, scoring_rules.current)
    is :member(Member { has_converted: true, .. })
}

fn is_settled(shopper: Shopper, now: Moment) -> Bool {
  shopper.standing(hour_plan, now, scoring_rules.current)
    is :member(Member { is_settled: true, .. })
}

test "an order counts from the moment of exposure to the end of the window" {
  expect not converts([:saw(:a, 0s), :ordered(-1us)])
  expect converts([:saw(:a, 0s), :ordered(0s)])
  expect converts([:saw(:a, 0s), :ordered(1h)])
  expect not converts([:saw(:a, 0s), :ordered(1h + 1us)])
}

test "an order before exposure doesn't hide a later one" {
  expect converts([:ordered(-5m), :saw(:b, 0s), :ordered(5m)])
}

test "the window starts at the earliest exposure, whenever that arrives" {
  expect not converts([:saw(:a, 0s), :saw(:a, 50m), :ordered(70m)])
  expect converts([:saw(:a, 50m), :ordered(10m), :saw(:a, 0s)])
}

test "a shopper who saw both designs stays excluded" {
  shopper = after_steps([:saw(:a, 0s), :ordered(1m), :saw(:b, 48h), :saw(:a, -1m)])
  expect shopper.standing(hour_plan, noon, scoring_rules.current) == :excluded(noon - 1m)
}

test "a shopper settles once the window and the grace period are over" {
  shopper = after_steps([:saw(:a, 0s), :ordered(1m)])
  expect not is_settled(shopper, noon + 70m)
  expect is_settled(shopper, noon + 70m + 1us)
}

test "an exposure that arrives late gets a whole grace period, which a repeat doesn't extend" {
  var shopper = after_steps([:saw(:a, -48h)])
  shopper.record_exposure(FirstExposure {
    design: :a,
    at: Timestamp.of(noon - 48h),
    arrived: noon + 5m,
  })

  expect not is_settled(shopper, noon + 10m - 1us)
  expect is_settled(shopper, noon + 10m)
}

test "an arrival is waited for unless it's over 5 minutes ahead, and the window is regardless" {
  late = after_steps([:saw(:a, -48h)])
  expect not is_settled(late, noon - 5m) and is_settled(late, noon - 5m - 1us)

  recent = after_steps([:saw(:a, -2h)])
  expect not is_settled(recent, noon - 50m) and is_settled(recent, noon - 50m + 1us)
}

test "a shopper belongs to the shop of their earliest exposure, and on a tie to the first" {
  var shopper = Shopper()
  (first, earlier) = (Timestamp.of(noon), Timestamp.of(noon - 1us))
  shopper.record_exposure(FirstExposure { design: :a, at: first, arrived: noon, shop: 2 })
  for shop in [u8(1), 3] {
    shopper.record_exposure(FirstExposure { design: :a, at: first, arrived: noon + 1m, shop })
  }

  // The tie doesn't restart the grace period.
  expect shopper.exposure
    == :saw_one(FirstExposure { design: :a, at: first, arrived: noon, shop: 1 })
  shopper.record_exposure(FirstExposure { design: :a, at: earlier, arrived: noon, shop: 3 })
  expect shopper.exposure is :saw_one(FirstExposure { shop: 3, .. })
}

test "an order past the quota is refused, but a repeated one isn't" {
  var shopper = after_steps(List.filled_by(max_orders, i => Step.ordered(i * 1s)))
  expect shopper.record_order(Timestamp.of(noon - 1s)) fails :too_many_orders
  shopper.record_order(Timestamp.of(noon))
  expect shopper.orders.size == max_orders
}

test "a shopper who was saved in version 1 has the same record as one who is saved now" {
  first = FirstExposureV1 { design: :b, at: noon - 1us, arrived: noon }
  expect from_version_1(ShopperV1 { exposure: :saw_one(first), orders: [noon + 1h, noon - 2us] })
    == after_steps([:saw(:b, -1us), :ordered(1h), :ordered(-2us)])
  expect from_version_1(ShopperV1 { exposure: :saw_both }) == Shopper { exposure: :saw_both }
  expect from_version_1(ShopperV1 { orders: [noon] }) == after_steps([:ordered(0s)])
}
