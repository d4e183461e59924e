// How old a recovered moment may be.
import time { Timestamp }

pub type MaxAge = Duration where it >= 0s

pub data AgeLimit { max_age: MaxAge, as_of: Timestamp }

pub fn AgeLimit.allows(self, moment: Timestamp) -> Bool {
  in_nanos(@as_of) - in_nanos(moment) <= i128(@max_age.micros()) * 1000
}

// A Moment would round to the microsecond, and an Int can't hold the nanoseconds of every year.
fn in_nanos(moment: Timestamp) -> i128 {
  (seconds, nanos) = moment.to_parts()
  i128(seconds) * 1_000_000_000 + nanos
}
