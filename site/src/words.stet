// Times, as the page words them.
import locale
import time
import ./rules/entry { minute_of, moment_of }
import ./rules/mushroom { Pick, weight_text }
import ./rules/refusal { Refusal }

var this_year = year_of(Clock.now())

pub fn day(minute: Int) -> Text { locale.moment_date(moment_of(minute), :month_and_day) }

pub fn time_of_day(minute: Int) -> Text { locale.moment_time(moment_of(minute)) }

// Any year but the one that the page was opened in is shown, so that a mistyped one stands out.
fn date(minute: Int) -> Text {
  moment = moment_of(minute)
  if year_of(moment) == @this_year { day(minute) } else { locale.moment_date(moment) }
}

pub fn when(minute: Int) -> Text { "{date(minute)}, {time_of_day(minute)}" }

pub fn days(first: Int, last: Int) -> Text {
  (from, to) = (date(first), date(last))
  if from == to { from } else { "{from} to {to}" }
}

pub fn pick(made: Pick) -> Text {
  "{when(made.minute)}, {made.weight.map(it => weight_text(it)) else "not weighed"}"
}

pub fn advice(reason: Refusal) -> Text { reason.advice(minute => when(minute)) }

fn year_of(moment: Moment) -> Int {
  locale.local_date(moment)?.year else panic("a device knows its own zone")
}

pub fn length(minutes: Int) -> Text {
  if minutes < 60 { "{minutes} min" } else { "{(F64(minutes) / 60.0).round()} h" }
}

pub fn age(minutes: Int) -> Text {
  if minutes == 0 { return "The fastest moment" }
  "{length(minutes.abs())} {if minutes < 0 { "before" } else { "after" }} the fastest"
}

expect [-600, 0, 45].map(age)
  == ["10 h before the fastest", "The fastest moment", "45 min after the fastest"]

// A local minute counts from 1970 by the clock on the grower's wall.
pub fn to_local(minute: Int) -> Int { minute + minutes_ahead(minute) }

// As in the form, a time that the clocks skip moves forward, and one that they repeat is taken the
// first time.
pub fn from_local(local: Int) -> Int {
  on_the_wall = moment_of(local)
  moment = locale.moment_at(time.date(on_the_wall), time.time_of_day(on_the_wall))
  minute_of(moment else panic("a device knows its own zone"))
}

fn minutes_ahead(minute: Int) -> Int {
  offset = locale.utc_offset(moment_of(minute)) else panic("a device knows its own zone")
  offset.ms() / 60_000
}
