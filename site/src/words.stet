// Times, picks and guesses, as the page words them.
import locale
import ./rules/entry { moment_of }
import ./rules/mushroom { Pick, weight_text }
import ./wall_clock

var this_year = wall_clock.year_of(Clock.now())

pub fn day(minute: Int) -> Text { locale.moment_date(moment_of(minute), :month_and_day) }

pub fn time_of_day(minute: Int) -> Text { locale.moment_time(moment_of(minute)) }

// Any year but the one that the page was opened in is shown, so that a mistyped one stands out.
fn date(minute: Int) -> Text {
  moment = moment_of(minute)
  if wall_clock.year_of(moment) == @this_year { day(minute) } else { locale.moment_date(moment) }
}

pub fn when(minute: Int) -> Text { "{date(minute)}, {time_of_day(minute)}" }

pub fn days(first: Int, last: Int) -> Text {
  (from, to) = (date(first), date(last))
  if from == to { from } else { "{from} to {to}" }
}

pub fn pick(made: Pick) -> Text {
  "{when(made.minute)}, {made.weight.map(it => weight_text(it)) else "not weighed"}"
}

pub fn hedged(text: Str, is_guessed: Bool) -> Text {
  if is_guessed { "maybe {text}" } else { text }
}

pub fn length(minutes: Int) -> Text {
  if minutes < 60 { "{minutes} min" } else { "{(F64(minutes) / 60.0).round()} h" }
}

pub fn age(minutes: Int) -> Text {
  if minutes == 0 { return "The fastest moment" }
  "{length(minutes.abs())} {if minutes < 0 { "before" } else { "after" }} the fastest"
}

expect [-600, 0, 45].map(age)
  == ["10 h before the fastest", "The fastest moment", "45 min after the fastest"]
