// What a shop's server reports.
import time { Timestamp }
import ./plan { Design, Name }

pub type ShopperId = Text where plan.is_identifier(it)
pub type Action = saw(Design) | ordered

pub data Event { experiment: Name, shopper: ShopperId, action: Action, at: Timestamp }
