// Its odds of being open triple every ten hours. They're 1 to 9 at 6 mm, and 4 to 1 at 48.
test "the time to the ready width is as it was worked out by hand" {
  cap = Curve { full_width: 60.0, fastest: 0, pace: 600.0 / F64(3).ln() }
  expect cap.ready_width() == 48.0
  expect [6.0, 15.0, 30.0, 45.0, 47.9].map(it => cap.minutes_to_ready(it))
    == [1957, 1357, 757, 157, 6]
}

test "from any earlier point on a curve, the wait ends at that curve's own ready time" (
  size: u8,
  slowness: u16,
  earliness: u8,
) {
  cap = Curve { full_width: F64(size) + 1.0, fastest: 500, pace: F64(slowness) + 1.0 }
  early = 1 + Int(slowness) * Int(earliness) / 25
  expect cap.minutes_to_ready(cap.width_at(cap.ready_at() - early)) == early
}
