// A time as the nanoseconds since 1970. A Timestamp has no arithmetic, and a Moment only holds
// microseconds.
import time { Timestamp }

pub type Nanos = i128

const per_second = 1_000_000_000
const per_microsecond = 1_000

pub fn of(at: Timestamp) -> Nanos {
  (seconds, fraction) = at.to_parts()
  i128(seconds) * per_second + fraction
}

pub fn of_duration(length: Duration) -> Nanos { i128(length.micros()) * per_microsecond }

// The nanoseconds that `at.moment()` rounds away.
pub fn extra(at: Timestamp) -> u16 { u16(at.to_parts().1 % per_microsecond) }

pub fn of_moment(at: Moment, extra_nanos: u16) -> Nanos {
  i128(at.micros()) * per_microsecond + extra_nanos
}

// This is none outside the years 0 to 9999.
pub fn to_timestamp(at: Nanos) -> Timestamp? {
  fraction = (at % per_second + per_second) % per_second
  Timestamp.from_stand_in((try Int.of((at - fraction) / per_second), Int(fraction)))
}

test "any time converts and converts back" (since_1970: Int) {
  at = Timestamp.from_nanos(since_1970)
  expect of(at) == since_1970 and to_timestamp(since_1970) == at
  expect of_moment(at.moment(), extra(at)) == since_1970
}
