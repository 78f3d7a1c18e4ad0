// How far each shop has got with sending its events.
import time { Timestamp }
import ./nanos { Nanos }

// The latest time that a shop has reported, if it has reported any.
pub type Mark = Timestamp?

pub fn has_reached(mark: Mark, time: Timestamp) -> Bool { mark is some(latest) and latest >= time }

// `end` is that of the latest window in the sample.
pub fn is_behind(mark: Mark, end: Nanos) -> Bool {
  reported = mark else return true
  nanos.of(reported) < end
}

// Whether no shop's mark is any further back than it was.
pub fn keeps_marks(was: [Mark], now: [Mark]) -> Bool {
  now.size == was.size and every shop in 0..was.size {
    was[shop] is none or (was[shop] is some(time) and has_reached(now[shop], time))
  }
}
