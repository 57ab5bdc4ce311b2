import time
import ./helpers { hour }

test "a reading may be from the first minute of 2000 until this very minute" {
  first = minute_of(time.parse("2000-01-01T00:00:59Z") else panic("that's a time"))
  expect checked_reading(5.0, first, hour(0)) succeeds
  expect checked_reading(5.0, first - 1, hour(0)) fails Refusal.too_long_ago
  expect checked_reading(5.0, hour(0), hour(0)) succeeds
  expect checked_reading(5.0, hour(0) + 1, hour(0)) fails Refusal.in_the_future
}

test "a pick may be in this very minute, but not the next" {
  expect checked_pick(none, hour(0), hour(0)) succeeds
  expect checked_pick(none, hour(0) + 1, hour(0)) fails Refusal.in_the_future
}
