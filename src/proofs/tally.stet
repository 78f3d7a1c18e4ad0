// Lemmas about the sample: that the sort in `time_filled` finds it, and that orders don't affect
// it.
part of tally

// In a sorted list, `rank` times are earlier than `time` exactly if the one at that rank is.
proof fn rank_in_sorted(times: [Moment], time: Moment, rank: Int) {
  require rank >= 1,
    every j in 0..times.size {
      every i in 0..j { times[i] <= times[j] }
    }

  claim (times.count(other => other < time) >= rank)
    == (rank <= times.size and times[rank - 1] < time)
}

proof fn earlier_times_are_counted(standings: [Standing], time: Moment) {
  claim standings.filter_map(standing => exposure_time(standing)).count(other => other < time)
    == exposed_before(standings, time)
}

proof fn one_more_standing(all: [Standing], at: Int, planned: Int) {
  require 0 <= at < all.size
  claim if all[at] is :member(member) {
    members_of(all[..at + 1]) == members_of(all[..at]) + [member]
  } else {
    members_of(all[..at + 1]) == members_of(all[..at])
  }

  claim if all[at] is :member(member) and is_sampled(member, all, planned) {
    sample_of(all[..at + 1], all, planned) == sample_of(all[..at], all, planned) + [member]
  } else {
    sample_of(all[..at + 1], all, planned) == sample_of(all[..at], all, planned)
  }
}

proof fn exposures_count_alike(first: [Standing], second: [Standing], time: Moment, size: Int) {
  require differ_only_in_orders(first, second), 0 <= size <= first.size
  claim exposed_before(first[..size], time) == exposed_before(second[..size], time)
  decreases size

  if size > 0 { exposures_count_alike(first, second, time, size - 1) }
}

proof fn prefixes_count_alike(first: [Standing], second: [Standing], planned: Int, size: Int) {
  require differ_only_in_orders(first, second), 0 <= size <= first.size

  spec one = sample_of(first[..size], first, planned)
  spec other = sample_of(second[..size], second, planned)
  claim one.size == other.size and members_of(first[..size]).size == members_of(second[..size]).size
  claim one.count(member => member.design is :a) == other.count(member => member.design is :a)
  claim one.count(member => member.design is :b) == other.count(member => member.design is :b)
  claim one.count(member => not member.is_settled) == other.count(member => not member.is_settled)
  claim first[..size].count(each => each is :excluded(_))
    == second[..size].count(each => each is :excluded(_))
  claim first[..size].count(each => each is :unexposed)
    == second[..size].count(each => each is :unexposed)

  decreases size

  if size == 0 { return }
  prefixes_count_alike(first, second, planned, size - 1)
  prove without_orders(first[size - 1]) == without_orders(second[size - 1])
  if first[size - 1] is :member(last) {
    exposures_count_alike(first, second, last.exposed_at, first.size)
  }
}

proof fn exclusions_count_alike(first: [Standing], second: [Standing], planned: Int, size: Int) {
  require differ_only_in_orders(first, second), 0 <= size <= first.size
  claim first[..size].count(each => each is :member(_))
    == second[..size].count(each => each is :member(_))
  claim first[..size].count(each => is_excluded_early(each, first, planned))
    == second[..size].count(each => is_excluded_early(each, second, planned))
  decreases size

  if size == 0 { return }
  exclusions_count_alike(first, second, planned, size - 1)
  if first[size - 1] is :excluded(some(since)) {
    exposures_count_alike(first, second, since, first.size)
  }
}

proof fn prefixes_have_same_shops(first: [Standing], second: [Standing], planned: Int, size: Int) {
  require differ_only_in_orders(first, second), 0 <= size <= first.size

  spec one = sample_of(first[..size], first, planned)
  spec other = sample_of(second[..size], second, planned)
  claim one.size == other.size
    and every i in 0..one.size { one[i].exposed_nanos() == other[i].exposed_nanos() }
  claim every shop: Int {
    one.count(member => member.shop == shop and member.design is :a)
        == other.count(member => member.shop == shop and member.design is :a)
      and one.count(member => member.shop == shop and member.design is :b)
        == other.count(member => member.shop == shop and member.design is :b)
  }

  decreases size

  if size == 0 { return }
  prefixes_have_same_shops(first, second, planned, size - 1)
  one_more_standing(first, size - 1, planned)
  one_more_standing(second, size - 1, planned)
  prove without_orders(first[size - 1]) == without_orders(second[size - 1])
  if first[size - 1] is :member(last) {
    exposures_count_alike(first, second, last.exposed_at, first.size)
  }
}

proof fn one_more_until(all: [Standing], at: Int, filled_at: Moment?) {
  require 0 <= at < all.size
  claim if all[at] is :member(member) and not member.is_after(filled_at) {
    members_until(all[..at + 1], filled_at) == members_until(all[..at], filled_at) + [member]
  } else {
    members_until(all[..at + 1], filled_at) == members_until(all[..at], filled_at)
  }
}

// The shops' conversions and the groups' are counts of the same shoppers.
pub proof fn shares_fit_totals(
  counts: Tally,
  standings: [Standing],
  planned: Int,
  shop_count: Int,
) {
  require counts.is_exact(standings, planned)
  require counts.is_exact_for_shops(standings, planned, shop_count)
  claim counts.has_possible_shares()
  claim if shop_count > 0 { counts.has_last_exposure() }
  claim if shop_count > 0 {
    counts.shares.sum(share => share.converted) == counts.a.converted + counts.b.converted
  }

  spec sample = sample_of(standings, standings, planned)
  conversions_divide(sample, 0)
  prove every shop in 0..shop_count { counts.is_possible_share(counts.shares[shop]) } by {
    conversions_divide(sample, shop)
  }
}

proof fn conversions_divide(members: [Member], shop: Int) {
  spec all =
    members.count(member => member.design is :a) + members.count(member => member.design is :b)
  spec converted = members.count(member => member.has_converted)
  spec own = members.count(member => member.shop == shop and member.design is :a)
    + members.count(member => member.shop == shop and member.design is :b)
  spec own_converted = members.count(member => member.shop == shop and member.has_converted)
  claim converted
    == members.count(member => member.design is :a and member.has_converted)
      + members.count(member => member.design is :b and member.has_converted)
  claim own_converted <= own and 0 <= converted - own_converted <= all - own
}

// Where the total is said to imply the shops' conversions, it really does.
pub proof fn implied_conversions_agree(one: Tally, other: Tally) {
  require one.has_possible_shares(), other.has_possible_shares()
  require have_same_shoppers(one.shares, other.shares), one.sample_size() == other.sample_size()
  require one.a.converted + one.b.converted == other.a.converted + other.b.converted
  claim one.total_implies_shop_conversions() == other.total_implies_shop_conversions()
  claim if one.total_implies_shop_conversions() { one.shares == other.shares }
}
