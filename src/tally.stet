// Picks the planned sample from an experiment's shoppers, and counts it. The sample is the shoppers
// who were exposed first. If later ones could join, an analyst could keep asking until chance
// produced a winner.
import ./plan { Design, SampleSize }
import ./shopper { Member, Standing }

pub data Group { shoppers: Size = 0, converted: Size = 0 } where converted <= shoppers

pub data Tally {
  a: Group = Group {},
  b: Group = Group {},
  waiting: Size = 0,  // Shoppers in those two groups who haven't settled.
  after_sample: Size = 0,
  excluded: Size = 0,
  unexposed: Size = 0,
}

pub fn Tally.sample_size(self) -> Int { @a.shoppers + @b.shoppers }

pub fn tally(standings: [Standing], planned: SampleSize) -> Tally {
  // Every shopper is counted in exactly one place.
  claim result.sample_size() + result.after_sample + result.excluded + result.unexposed
    == standings.size
  claim result.excluded == standings.count(standing => standing is :excluded)

  // Each conversion belongs to a different shopper, who saw that design and no other.
  claim result.a.converted <= converts_of(standings, :a)
  claim result.b.converted <= converts_of(standings, :b)

  // Those in the sample who aren't waiting have really settled.
  claim result.sample_size() - result.waiting <= settled_count(standings)

  filled_at = time_filled(standings, planned)
  var counts = Tally {}
  for standing in standings {
    match standing {
      :unexposed => counts.unexposed += 1
      :excluded => counts.excluded += 1
      :member(member) if filled_at is some(last) and member.exposed_at > last =>
        counts.after_sample += 1
      :member(member) => counts.add_to_sample(member)
    }
  }

  counts
}

// Returns the time of the exposure that filled the sample. Shoppers who tie with it are all
// included, since breaking the tie by ID could favor one design.
fn time_filled(standings: [Standing], planned: SampleSize) -> Moment? {
  var times = standings.filter_map(standing => {
    if standing is :member(member) { some(member.exposed_at) } else { none }
  })

  times.sort()
  times.get(planned - 1)
}

fn Tally.add_to_sample(edit self, member: Member) {
  match member.design {
    :a => @a.add(member)
    :b => @b.add(member)
  }

  if not member.is_settled { @waiting += 1 }
}

fn Group.add(edit self, member: Member) {
  @shoppers += 1
  if member.has_converted { @converted += 1 }
}

spec fn converts_of(standings: [Standing], design: Design) -> Int {
  standings.count(standing => {
    standing is :member(member) and member.design == design and member.has_converted
  })
}

pub spec fn settled_count(standings: [Standing]) -> Int {
  standings.count(standing => standing is :member(member) and member.is_settled)
}
