import ./plan { ShopNumber }

fn member(
  design: Design,
  second: Int,
  has_converted: Bool = false,
  is_settled: Bool = true,
) -> Standing {
  :member(Member { design, exposed_at: Moment.from_seconds(second), has_converted, is_settled })
}

test "an experiment with no shoppers has an empty tally" {
  expect tally([], 10, shop_count: 0) == Tally {}
}

test "the sample is the shoppers who were exposed first, and the excluded take no place in it" {
  standings = [
    member(:a, 40, has_converted: true, is_settled: false),
    member(:b, 30, is_settled: false),
    Standing.excluded(Moment.from_seconds(30)),
    Standing.excluded(Moment.from_seconds(31)),
    Standing.excluded(none),
    member(:a, 10, has_converted: true),
    Standing.unexposed,
    member(:b, 20),
  ]
  expect tally(standings, 3, shop_count: 0) == Tally {
    a: Group { shoppers: 1, converted: 1 },
    b: Group { shoppers: 2, converted: 0 },
    waiting: 1,
    after_sample: 1,
    excluded: 3,
    excluded_while_filling: 1,
    unexposed: 1,
  }
}

test "a shop's share is its own shoppers in the sample" {
  exposed: [(ShopNumber, Design, Int)] = [(2, :a, 10), (0, :b, 20), (2, :b, 20), (1, :a, 21)]
  standings = exposed.map(((shop, design, second)) => Standing.member(Member {
    design,
    shop,
    exposed_at: Moment.from_seconds(second),
    has_converted: false,
    is_settled: true,
  }))

  counts = tally(standings + [Standing.excluded(none)], 2, shop_count: 3)
  expect counts.shares == [Share { b: 1 }, Share {}, Share { a: 1, b: 1 }]
  expect counts.last_exposure == 20_000_000_000
}

test "a shop's conversions are those of its own shoppers in the sample, in both designs" {
  exposed: [(ShopNumber, Design, Int, Bool)] = [
    (2, :a, 10, true),
    (2, :b, 10, true),
    (2, :b, 10, false),
    (0, :a, 10, false),
    (0, :a, 11, true),
  ]
  standings = exposed.map(((shop, design, second, has_converted)) => Standing.member(Member {
    design,
    shop,
    exposed_at: Moment.from_seconds(second),
    has_converted,
    is_settled: true,
  }))

  expect tally(standings, 4, shop_count: 3).shares.map(share => share.converted) == [0, 0, 2]
}

test "shoppers who tie for the last place are all in the sample" {
  counts = tally([member(:a, 10), member(:a, 20), member(:b, 20), member(:b, 21)], 2, shop_count: 0)
  expect counts.a.shoppers == 2 and counts.b.shoppers == 1 and counts.after_sample == 1
}
