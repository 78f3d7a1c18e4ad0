// The rules of scoring that were added after the first release. All of them apply to an open
// experiment. A closed one's reply never changes, so it keeps just those that existed at its
// closing.

pub data ScoringRules {
  // Too many shoppers who saw both designs withhold the verdict.
  limits_exclusions: Bool,

  // The shops' lines may say how many converted.
  shows_shop_conversions: Bool,

  // A shop whose own groups are far from the split withholds the verdict.
  checks_skewed_shops: Bool,

  // An exposure's arrival isn't waited for in two cases: when it's too far ahead of the clock, and
  // when the plan has no grace period.
  has_arrival_exemptions: Bool,
}

pub const current = ScoringRules {
  limits_exclusions: true,
  shows_shop_conversions: true,
  checks_skewed_shops: true,
  has_arrival_exemptions: true,
}
