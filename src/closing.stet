// What's saved when an experiment is closed, so that it can always be scored as it was then.
import server/store
import ./scoring_rules { ScoringRules }

// A release saved no field for what it didn't have, so each default has to be false. The rules are
// separate fields, and not a ScoringRules, since that's how they're laid out on disk.
pub data Closing {
  was_catching_up: Bool = false,  // The wait after an outage wasn't over.

  limits_exclusions: Bool = false,
  shows_shop_conversions: Bool = false,
  checks_skewed_shops: Bool = false,
  has_arrival_exemptions: Bool = false,
}

pub Closing is store.Row {
  was_catching_up as "is_catching_up"
  shows_shop_conversions as "has_shop_conversions"
  checks_skewed_shops as "checks_shops"
  has_arrival_exemptions as "limits_arrival_wait"
}

pub fn Closing.new(rules: ScoringRules, was_catching_up: Bool) -> Closing {
  claim result.scoring_rules() == rules and result.was_catching_up == was_catching_up

  ScoringRules {
    limits_exclusions,
    shows_shop_conversions,
    checks_skewed_shops,
    has_arrival_exemptions,
  } = rules

  Closing {
    was_catching_up,
    limits_exclusions,
    shows_shop_conversions,
    checks_skewed_shops,
    has_arrival_exemptions,
  }
}

pub fn Closing.scoring_rules(self) -> ScoringRules {
  ScoringRules {
    limits_exclusions: @limits_exclusions,
    shows_shop_conversions: @shows_shop_conversions,
    checks_skewed_shops: @checks_skewed_shops,
    has_arrival_exemptions: @has_arrival_exemptions,
  }
}
