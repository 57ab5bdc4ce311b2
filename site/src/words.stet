// Times, as the page words them.
import locale
import ./rules/entry { moment_of }

pub fn day(minute: Int) -> Text { locale.moment_date(moment_of(minute), :month_and_day) }

pub fn time_of_day(minute: Int) -> Text { locale.moment_time(moment_of(minute)) }

pub fn when(minute: Int) -> Text { "{day(minute)}, {time_of_day(minute)}" }
