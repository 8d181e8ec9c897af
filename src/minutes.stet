// Converts between the times that people send and see, and whole minutes.
import time { Timestamp }
import ./series { Minute }

pub const last = 4_223_371_679  // A Timestamp ends with the year 9999.

// Returns the minute that a moment is in.
pub fn of(moment: Moment) -> Minute { moment.ms().floor_div(60_000) }

pub fn timestamp(minute: Minute) -> Timestamp { Timestamp.of(Moment.from_seconds(minute * 60)) }

// Returns none if the time has seconds.
pub fn exactly(time: Timestamp) -> Minute? {
  minute = of(time.moment())
  if timestamp(minute) == time { minute } else { none }
}

test "a time with any offset is read as a minute in UTC" {
  expect exactly(Timestamp.parse("1970-01-01T09:35:00+09:30")) == 5
  expect exactly(Timestamp.parse("1970-01-01T00:05:01Z")) is none
  expect of(Timestamp.parse("1970-01-01T00:05:59Z").moment()) == 5
}

expect timestamp(last) == Timestamp.parse("9999-12-31T23:59:00Z")
