// The S-shaped curve that a cap follows. It's the logistic function.

pub data Curve {
  full_width: F64,  // The width that it levels off at, in millimeters.
  fastest: Int,     // The minute at which it grows fastest, which is when it's half open.
  pace: F64,        // How many minutes a very young cap takes to grow e times wider.
}

// How far open a cap is, from 0 to 1, this many paces after its fastest moment.
pub fn logistic(paces: F64) -> F64 { 1.0 / (1.0 + (-paces).exp()) }

pub fn Curve.openness_at(self, minute: Int) -> F64 { logistic(F64(minute - @fastest) / @pace) }

pub fn Curve.width_at(self, minute: Int) -> F64 { @full_width * @openness_at(minute) }

// The slope at the fastest moment, in millimeters an hour.
pub fn Curve.top_speed(self) -> F64 { @full_width / (4.0 * @pace) * 60.0 }

// How many minutes it takes to go from a tenth of its full width to nine tenths.
pub fn Curve.opening_minutes(self) -> F64 { @pace * F64(81).ln() }

// The minute at which it reaches four fifths of its full width, and so is ready to pick.
pub fn Curve.ready_at(self) -> Int { @fastest + (@pace * F64(4).ln()).round().to_int_clamped() }

pub fn Curve.ready_width(self) -> F64 { @full_width * 0.8 }

// How many minutes it takes to grow from a narrower width to its ready width.
pub fn Curve.minutes_to_ready(self, width: F64) -> Size {
  // The odds of being open grow e times with each pace, and are 4 to 1 when it's ready.
  odds = width / (@full_width - width)
  (@pace * (4.0 / odds).ln()).round().to_int_clamped()
}
