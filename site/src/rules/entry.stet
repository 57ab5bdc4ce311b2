// Checks a reading as it comes in.
import ./mushroom { Minute, Reading, Width }
import ./refusal { Refusal }

pub fn minute_of(moment: Moment) -> Int { moment.ms().floor_div(60_000) }

pub fn moment_of(minute: Int) -> Moment {
  Moment.checked_from_ms(minute * 60_000) else panic("the timeline stays near its readings")
}

// A time in the future is a slip, and would let a guess be drawn as if it had been measured.
pub fn checked_reading(width: Width?, minute: Int, now: Int) -> Reading {
  claim succeeds == (width is not none and minute <= now and Minute.of(minute) is not none)
  claim if succeeds {
    result.width == width and result.minute == minute and minute <= now
  }

  given = width else fail Refusal.no_width
  if minute > now { fail Refusal.in_the_future }
  Reading { minute: Minute.of(minute) else fail Refusal.too_long_ago, width: given }
}
