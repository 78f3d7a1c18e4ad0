// What a shop's server sends. An event is an EXPOSURE or an ORDER, and a report is a SENT.
import time { Timestamp }
import ./plan { Design, Name }

pub type ShopperId = Text where plan.is_identifier(it)
pub type Action = saw(Design) | ordered

pub data Event { experiment: Name, shopper: ShopperId, action: Action, at: Timestamp }

// Says that the shop has sent all of its events that are dated at or before `through`.
pub data Report { experiment: Name, through: Timestamp }

pub type Message = event(Event) | report(Report)
