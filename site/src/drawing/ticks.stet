// Chooses the round numbers that rulers and axes are marked with.

// The first of 1, 2, 5, 10, 20, 50 and so on that's at least `least`.
pub fn round_step(least: F64) -> F64 {
  var power = 1.0
  while power * 5.0 < least { power *= 10.0 }
  if power >= least { power } else if power * 2.0 >= least { power * 2.0 } else { power * 5.0 }
}

expect [0.04, 2.0, 2.1, 6.0, 38.0].map(round_step) == [1.0, 2.0, 5.0, 10.0, 50.0]

pub const minutes_a_day = 24 * 60

// A round number of minutes, hours or days that's at least `least` minutes.
pub fn time_step(least: F64) -> Int {
  [5, 15, 30, 60, 180, 360, 720, 1440, 2880, 4320].first_where(step => F64(step) >= least)
    else (round_step(least / F64(minutes_a_day)).to_int_clamped() * minutes_a_day)
}

expect [1.0, 61.0, 721.0, 3000.0, 5000.0].map(time_step) == [5, 180, 1440, 4320, 7200]

pub fn multiples(step: Int, from: Int, to: Int) -> List<Int> {
  var found = List<Int>()
  for count in from.ceil_div(step)..=to.floor_div(step) { found.push(count * step) }

  found
}

expect multiples(10, -25, 20) == [-20, -10, 0, 10, 20]
