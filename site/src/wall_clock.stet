// What time it is, and how a time reads in the grower's own zone.
import locale
import time
import ./rules/entry { minute_of, moment_of }

pub fn this_minute() -> Int { minute_of(Clock.now()) }

pub fn year_of(moment: Moment) -> Int {
  locale.local_date(moment)?.year else panic("a device knows its own zone")
}

// A local minute counts from 1970 by the clock on the grower's wall.
pub fn to_local(minute: Int) -> Int { minute + minutes_ahead(minute) }

// As in the form, a time that the clocks skip moves forward, and one that they repeat is taken the
// first time.
pub fn from_local(local: Int) -> Int {
  on_the_wall = moment_of(local)
  moment = locale.moment_at(time.date(on_the_wall), time.time_of_day(on_the_wall))
  minute_of(moment else panic("a device knows its own zone"))
}

fn minutes_ahead(minute: Int) -> Int {
  offset = locale.utc_offset(moment_of(minute)) else panic("a device knows its own zone")
  offset.ms() / 60_000
}
