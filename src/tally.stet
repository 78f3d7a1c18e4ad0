// Picks the planned sample from an experiment's shoppers, and counts it. The sample is the shoppers
// who were exposed first. If later ones could join, an analyst could keep asking until chance
// produced a winner.
part shares, proofs/tally

import ./nanos { Nanos }
import ./plan { Design, SampleSize }
import ./shopper { Member, Standing }

pub data Group { shoppers: Size = 0, converted: Size = 0 } where converted <= shoppers

pub data Tally {
  a: Group = Group {},
  b: Group = Group {},
  waiting: Size = 0,  // Shoppers in those two groups who haven't settled.
  after_sample: Size = 0,
  excluded: Size = 0,
  excluded_while_filling: Size = 0,  // Those of them who were first exposed by the time it filled.
  unexposed: Size = 0,
  shares: List<Share> = [],      // One for each shop that the plan names.
  last_exposure: Nanos? = none,  // The latest one in the sample, if the plan names any shops.
}

pub fn Tally.sample_size(self) -> Int { @a.shoppers + @b.shoppers }

pub fn Tally.exposed(self) -> Int { @sample_size() + @excluded + @after_sample }

pub fn Tally.exposed_while_filling(self) -> Int { @sample_size() + @excluded_while_filling }

pub fn tally(standings: [Standing], planned: SampleSize, shop_count: Size) -> Tally {
  // This is the rule: the sample is the shoppers who were exposed first, and every count is exact.
  claim result.is_exact(standings, planned)
  claim result.is_exact_for_shops(standings, planned, shop_count)

  // Every shopper is counted in exactly one place.
  claim result.sample_size() + result.after_sample + result.excluded + result.unexposed
    == standings.size

  // Those in the sample who aren't waiting have really settled.
  claim result.sample_size() - result.waiting <= settled_count(standings)

  // If nobody is counted as waiting, nobody in the sample is.
  claim if result.waiting == 0 { sample_has_settled(standings, planned) }

  // The sample is only short of the plan if nobody was left out of it.
  claim result.sample_size() >= planned or result.after_sample == 0

  filled_at = time_filled(standings, planned)
  var counts = Tally {}
  for at, standing in standings {
    invariant counts.is_exact_for(standings[..at], standings, planned)
    invariant counts.sample_size() + counts.after_sample + counts.excluded + counts.unexposed == at
    invariant counts.sample_size() - counts.waiting <= settled_count(standings[..at])
    invariant if filled_at is some(last) {
      counts.sample_size() >= exposed_before(standings[..at], last + 1us)
    } else {
      counts.after_sample == 0
    }

    invariant if counts.waiting == 0 {
      every each in standings[..at] { not is_awaited(each, standings, planned) }
    }

    proof one_more_standing(standings, at, planned)
    match standing {
      :unexposed => counts.unexposed += 1
      :excluded(since) => {
        counts.excluded += 1
        if since is some(first) and filled_at is some(last) and first <= last {
          counts.excluded_while_filling += 1
        }
      }
      :member(member) if filled_at is some(last) and member.exposed_at > last =>
        counts.after_sample += 1
      :member(member) => counts.add_to_sample(member)
    }
  }

  (shares, last_exposure) = count_for_shops(standings, planned, filled_at, shop_count)
  Tally { ..counts, shares, last_exposure }
}

// Returns the time of the exposure that filled the sample. Shoppers who tie with it are all
// included, since breaking the tie by ID could favor one design.
fn time_filled(standings: [Standing], planned: SampleSize) -> Moment? {
  claim every time: Moment {
    (exposed_before(standings, time) >= planned) == (result is some(last) and time > last)
  }

  claim (result is not none) == is_filled(standings, planned)

  var times = standings.filter_map(standing => exposure_time(standing))
  spec unsorted = times
  times.sort()
  prove every time: Moment {
    (exposed_before(standings, time) >= planned)
      == (planned <= times.size and times[planned - 1] < time)
  } by {
    earlier_times_are_counted(standings, time)
    prove times.count(other => other < time) == unsorted.count(other => other < time)
    rank_in_sorted(times, time, planned)
  }

  times.get(planned - 1)
}

fn exposure_time(standing: Standing) -> Moment? {
  if standing is :member(member) { member.exposed_at } else { none }
}

fn Tally.add_to_sample(edit self, member: Member) {
  match member.design {
    :a => @a.add(member)
    :b => @b.add(member)
  }

  if not member.is_settled { @waiting += 1 }
}

fn Group.add(edit self, member: Member) {
  @shoppers += 1
  if member.has_converted { @converted += 1 }
}

pub spec fn settled_count(standings: [Standing]) -> Int {
  standings.count(standing => standing is :member(member) and member.is_settled)
}

spec fn exposed_before(standings: [Standing], time: Moment) -> Int {
  standings.count(standing => standing is :member(member) and member.exposed_at < time)
}

// A shopper is in the sample unless the planned number were exposed before them.
spec fn is_sampled(member: Member, standings: [Standing], planned: Int) -> Bool {
  exposed_before(standings, member.exposed_at) < planned
}

spec fn is_filled(standings: [Standing], planned: Int) -> Bool {
  standings.count(standing => standing is :member(_)) >= planned
}

// Once the sample is full, these are the excluded whose earliest exposure would have put them in
// it.
pub spec fn count_excluded_while_filling(
  counted: [Standing],
  all: [Standing],
  planned: Int,
) -> Int {
  if not is_filled(all, planned) { return 0 }
  counted.count(each => is_excluded_early(each, all, planned))
}

spec fn is_excluded_early(standing: Standing, all: [Standing], planned: Int) -> Bool {
  standing is :excluded(some(since)) and exposed_before(all, since) < planned
}

pub spec fn sample_has_settled(standings: [Standing], planned: Int) -> Bool {
  every standing in standings { not is_awaited(standing, standings, planned) }
}

spec fn is_awaited(standing: Standing, all: [Standing], planned: Int) -> Bool {
  standing is :member(member) and is_sampled(member, all, planned) and not member.is_settled
}

// Whether each count is just the number of shoppers that it describes.
pub spec fn Tally.is_exact(self, standings: [Standing], planned: Int) -> Bool {
  @is_exact_for(standings, standings, planned)
}

// The same for the shoppers who have been counted so far. The sample is still picked from them all.
spec fn Tally.is_exact_for(self, counted: [Standing], all: [Standing], planned: Int) -> Bool {
  sample = sample_of(counted, all, planned)
  @a.shoppers == sample.count(member => member.design is :a)
    and @b.shoppers == sample.count(member => member.design is :b)
    and @a.converted == sample.count(member => member.design is :a and member.has_converted)
    and @b.converted == sample.count(member => member.design is :b and member.has_converted)
    and @waiting == sample.count(member => not member.is_settled)
    and @after_sample == members_of(counted).size - sample.size
    and @excluded == counted.count(standing => standing is :excluded(_))
    and @excluded_while_filling == count_excluded_while_filling(counted, all, planned)
    and @unexposed == counted.count(standing => standing is :unexposed)
}

pub spec fn sample_of(counted: [Standing], all: [Standing], planned: Int) -> List<Member> {
  members_of(counted).filter(member => is_sampled(member, all, planned))
}

spec fn members_of(standings: [Standing]) -> List<Member> {
  standings.filter_map(standing => if standing is :member(member) { some(member) } else { none })
}

// Whether these are the same shoppers, apart from which of them converted.
pub spec fn differ_only_in_orders(first: [Standing], second: [Standing]) -> Bool {
  first.size == second.size
    and every i in 0..first.size { without_orders(first[i]) == without_orders(second[i]) }
}

spec fn without_orders(standing: Standing) -> Standing {
  if standing is :member(member) {
    :member(Member { ..member, has_converted: false })
  } else {
    standing
  }
}

// Who converted makes no difference to who is in the sample, or to any other count.
pub proof fn orders_only_move_conversions(
  first: [Standing],
  second: [Standing],
  planned: Int,
  shop_count: Int,
) {
  require differ_only_in_orders(first, second)
  claim every one: Tally {
    every other: Tally {
      if one.is_exact(first, planned)
          and other.is_exact(second, planned)
          and one.is_exact_for_shops(first, planned, shop_count)
          and other.is_exact_for_shops(second, planned, shop_count) {
        one.a.shoppers == other.a.shoppers
          and one.b.shoppers == other.b.shoppers
          and one == Tally { ..other, a: one.a, b: one.b, shares: one.shares }
          and have_same_shoppers(one.shares, other.shares)
      }
    }
  }

  prefixes_count_alike(first, second, planned, first.size)
  exclusions_count_alike(first, second, planned, first.size)
  prefixes_have_same_shops(first, second, planned, first.size)
}
