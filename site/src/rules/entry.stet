// Checks a reading or a pick as it comes in.
import ./mushroom { Minute, Pick, Reading, Weight, Width }
import ./refusal { Refusal }

pub fn minute_of(moment: Moment) -> Int { moment.ms().floor_div(60_000) }

pub fn moment_of(minute: Int) -> Moment {
  Moment.checked_from_ms(minute * 60_000) else panic("the timeline stays near its readings")
}

// A time in the future is a slip, and would let a guess be drawn as if it had been measured.
pub fn checked_reading(width: Width?, minute: Int, now: Int) -> Reading {
  claim succeeds == (width is not none and minute <= now and Minute.of(minute) is not none)
  claim if succeeds {
    result.width == width and result.minute == minute and minute <= now
  }

  given = width else fail Refusal.no_width
  Reading { minute: checked_minute(minute, now), width: given }
}

pub fn checked_pick(weight: Weight?, minute: Int, now: Int) -> Pick {
  claim succeeds == (minute <= now and Minute.of(minute) is not none)
  claim if succeeds { result.weight == weight and result.minute == minute }

  Pick { minute: checked_minute(minute, now), weight }
}

fn checked_minute(minute: Int, now: Int) -> Minute {
  if minute > now { fail Refusal.in_the_future }
  Minute.of(minute) else fail Refusal.too_long_ago
}
