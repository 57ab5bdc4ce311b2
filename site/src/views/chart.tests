// These read the chart's pixels, at places that are worked out by hand for `open_three`.
import test_tabs { BrowserTab, css }
import ../rules/helpers { early_and_large }
import ../steps { flip_switch, open_three, open_with, seek_age }

with test_tabs

// The calendar runs for 124 hours from hour -17, and up to 80 mm.
fn on_calendar(tab: BrowserTab, hours: F64, width: F64) -> (F64, F64) {
  box = tab.bounding_box(css("#chart"))
  x = 68.0 + (hours + 17.0) / 124.0 * (box.width - 92.0)
  (x, box.height - 26.0 - width / 80.0 * (box.height - 40.0))
}

// The ages run for 74 hours from -37. With a mushroom that has no curve, there's a shelf below.
fn at_one_age(tab: BrowserTab, hours: F64, openness: F64, shelf: F64 = 22.0) -> (F64, F64) {
  box = tab.bounding_box(css("#chart"))
  x = 68.0 + (hours + 37.0) / 74.0 * (box.width - 92.0)
  (x, box.height - 26.0 - shelf - openness * (box.height - 40.0 - shelf))
}

fn opacity(tab: BrowserTab, point: (F64, F64)) -> Int {
  tab.color_at(css("#chart"), point.0, point.1).a
}

test "a curve is solid between its readings, and translucent beyond them" {
  tab = open_three()
  expect opacity(tab, on_calendar(tab, 25.0, 50.7)) == 255
  expect 70 < opacity(tab, on_calendar(tab, 32.0, 63.1)) < 110
  expect 70 < opacity(tab, on_calendar(tab, 100.0, 38.6)) < 110
  expect 70 < opacity(tab, on_calendar(tab, -10.0, 2.9)) < 110
}

test "three readings are three dots, with nothing between them" {
  tab = open_three()
  for (hours, width) in [(30.0, 5.0), (40.0, 20.0), (60.0, 45.0)] {
    expect opacity(tab, on_calendar(tab, hours, width)) == 255
  }

  for width in 22..38 { expect opacity(tab, on_calendar(tab, 45.0, F64(width))) == 0 }
}

test "at one age the curves become one, and dots with no curve wait on the shelf" {
  tab = open_three()
  flip_switch(tab)
  seek_age(tab, -37)
  for (hours, openness) in [(-20.0, 0.1), (-5.0, 0.366), (0.0, 0.5), (20.0, 0.9)] {
    expect opacity(tab, at_one_age(tab, hours, openness)) == 255
  }

  // The shared band shows just beside the curves, and nothing is left where Big was.
  expect 35 < opacity(tab, at_one_age(tab, 20.0, 0.865)) < 50
  expect opacity(tab, on_calendar(tab, 20.0, 40.0)) < 50
  for hours in [-15.0, -5.0, 15.0] {
    (x, floor) = at_one_age(tab, hours, 0.0)
    expect opacity(tab, (x, floor + 13.0)) == 255
  }
}

test "guesses that lie on top of each other are still translucent" {
  tab = open_with(["A", "B", "C", "D", "E", "F"].map(name => (name, early_and_large())))
  flip_switch(tab)
  seek_age(tab, -37)
  expect 70 < opacity(tab, at_one_age(tab, 20.0, 0.9, shelf: 0.0)) < 128
}
