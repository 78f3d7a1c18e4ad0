// What's counted only if the plan names shops: each one's share of the sample, and the last
// exposure, whose window they have to report through.
part of tally

// How many of each group are one shop's shoppers, and how many of those converted in all.
pub data Share { a: Size = 0, b: Size = 0, converted: Size = 0 }

// Whether the sample's conversions could only be divided among the shops in one way. That's so if
// nobody converted, everybody did, or they all belong to one shop.
pub fn Tally.total_implies_shop_conversions(self) -> Bool {
  is_none_or_all(@a.converted + @b.converted, @sample_size())
    or @shares.all(share => is_none_or_all(share.a + share.b, @sample_size()))
}

fn is_none_or_all(part: Int, whole: Int) -> Bool { part == 0 or part == whole }

fn count_for_shops(
  standings: [Standing],
  planned: Int,
  filled_at: Moment?,
  shop_count: Size,
) -> (List<Share>, Nanos?) {
  proved require every time: Moment {
    (exposed_before(standings, time) >= planned) == (filled_at is some(last) and time > last)
  }

  claim are_exact_for_shops(
    result.0,
    result.1,
    sample_of(standings, standings, planned),
    shop_count,
  )

  if shop_count == 0 { return ([], none) }
  (shares_of(standings, filled_at, shop_count), last_exposure_of(standings, filled_at))
}

// Returns a share for each of the plan's shops, in their order.
fn shares_of(standings: [Standing], filled_at: Moment?, shop_count: Size) -> List<Share> {
  require shop_count > 0
  claim are_shares_of(result, members_until(standings, filled_at), shop_count)

  var shares = List.filled(shop_count, Share {})
  for at, standing in standings {
    invariant are_shares_of(shares, members_until(standings[..at], filled_at), shop_count)

    proof one_more_until(standings, at, filled_at)
    :member(member) = standing else continue
    if member.is_after(filled_at) { continue }
    match member.design {
      :a => shares[member.shop].a += 1
      :b => shares[member.shop].b += 1
    }

    if member.has_converted { shares[member.shop].converted += 1 }
  }

  shares
}

fn last_exposure_of(standings: [Standing], filled_at: Moment?) -> Nanos? {
  claim is_last_exposure(result, members_until(standings, filled_at))

  var last: Nanos? = none
  for standing in standings {
    :member(member) = standing else continue
    if member.is_after(filled_at) { continue }
    exposed = member.exposed_nanos()
    last = max(last else exposed, exposed)
  }

  last
}

pub spec fn Tally.is_exact_for_shops(
  self,
  standings: [Standing],
  planned: Int,
  shop_count: Int,
) -> Bool {
  are_exact_for_shops(@shares, @last_exposure, sample_of(standings, standings, planned), shop_count)
}

spec fn are_exact_for_shops(
  shares: [Share],
  last: Nanos?,
  sample: [Member],
  shop_count: Int,
) -> Bool {
  opaque
  are_shares_of(shares, sample, shop_count)
    and if shop_count > 0 { is_last_exposure(last, sample) } else { last is none }
}

spec fn is_last_exposure(last: Nanos?, members: [Member]) -> Bool {
  time = last else return members.is_empty()
  members.any(member => member.exposed_nanos() == time)
    and members.all(member => member.exposed_nanos() <= time)
}

// Whether each shop has just its own members, and between them the shops have them all.
spec fn are_shares_of(shares: [Share], members: [Member], shop_count: Int) -> Bool {
  shares.size == shop_count
    and every shop, share in shares {
      share.a == members.count(member => member.shop == shop and member.design is :a)
        and share.b == members.count(member => member.shop == shop and member.design is :b)
        and share.converted == members.count(member => member.shop == shop and member.has_converted)
    }
    and if shop_count > 0 {
      shares.sum(share => share.a) == members.count(member => member.design is :a)
        and shares.sum(share => share.b) == members.count(member => member.design is :b)
        and shares.sum(share => share.converted) == members.count(member => member.has_converted)
    }
}

pub spec fn have_same_shoppers(one: [Share], other: [Share]) -> Bool {
  one.size == other.size and every shop in 0..one.size {
    one[shop].a == other[shop].a and one[shop].b == other[shop].b
  }
}

// Whether the sample's last exposure is known, unless there's nobody in it.
pub spec fn Tally.has_last_exposure(self) -> Bool {
  @last_exposure is not none or @a.shoppers + @b.shoppers == 0
}

pub spec fn Tally.has_possible_shares(self) -> Bool {
  every share in @shares { @is_possible_share(share) }
}

// Whether the shop's conversions fit among its own shoppers, and the rest among everyone else's.
spec fn Tally.is_possible_share(self, share: Share) -> Bool {
  0 <= share.converted <= share.a + share.b
    and 0 <= @a.converted + @b.converted - share.converted <= @sample_size() - share.a - share.b
}

spec fn members_until(standings: [Standing], filled_at: Moment?) -> List<Member> {
  members_of(standings).filter(member => not member.is_after(filled_at))
}
