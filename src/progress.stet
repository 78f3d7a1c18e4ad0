// How far each shop has got with sending its events.
import time { Timestamp }

// The latest time that a shop has reported, if it has reported any.
pub type Mark = Timestamp?

pub fn has_reached(mark: Mark, time: Timestamp) -> Bool { mark is some(latest) and latest >= time }

// Whether no shop's mark is any further back than it was.
pub fn keeps_marks(was: [Mark], now: [Mark]) -> Bool {
  now.size == was.size and every shop in 0..was.size {
    was[shop] is none or (was[shop] is some(time) and has_reached(now[shop], time))
  }
}
