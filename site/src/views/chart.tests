// These read the chart's pixels, at places that are worked out by hand for `open_three`.
import test_tabs { BrowserTab, css }
import ../rules/helpers { ann, bo, cy, grown, measured, named, picked_ann, shriveled, sudden }
import ../steps { at_hour, choose, clock, flip_switch, open_three, open_with, pick, seek_age }

with test_tabs

// This is a share of the way across the chart, and a share of the way up it, inside its margins.
fn part_way(tab: BrowserTab, across: F64, up: F64, shelf: F64 = 0.0) -> (F64, F64) {
  box = tab.bounding_box(css("#chart"))
  (left, right, top, bottom) = (68.0, box.width - 24.0, 14.0, box.height - 26.0 - shelf)
  (left + across * (right - left), bottom - up * (bottom - top))
}

// The calendar runs for 124 hours from hour -17, and up to 80 mm.
fn on_calendar(tab: BrowserTab, hours: F64, width: F64, span: F64 = 124.0) -> (F64, F64) {
  part_way(tab, (hours + 17.0) / span, width / 80.0)
}

// The ages run for 74 hours from -37. With a mushroom that has no curve, there's a shelf below.
fn at_one_age(
  tab: BrowserTab,
  hours: F64,
  openness: F64,
  shelf: F64 = 22.0,
  span: F64 = 74.0,
) -> (F64, F64) {
  part_way(tab, (hours + 37.0) / span, openness, shelf: shelf)
}

fn opacity(tab: BrowserTab, point: (F64, F64)) -> Int {
  tab.color_at(css("#chart"), point.0, point.1).a
}

test "a curve is solid between its readings, and translucent beyond them" {
  tab = open_three()
  expect opacity(tab, on_calendar(tab, 25.0, 50.7)) == 255
  expect 70 < opacity(tab, on_calendar(tab, 32.0, 63.1)) < 110
  expect 70 < opacity(tab, on_calendar(tab, 100.0, 38.6)) < 110
  expect 70 < opacity(tab, on_calendar(tab, -10.0, 2.9)) < 110
}

test "three readings are three dots, with nothing between them" {
  tab = open_three()
  for (hours, width) in [(30.0, 5.0), (40.0, 20.0), (60.0, 45.0)] {
    expect opacity(tab, on_calendar(tab, hours, width)) == 255
  }

  for width in 22..38 { expect opacity(tab, on_calendar(tab, 45.0, F64(width))) == 0 }
}

test "at one age the curves become one, and dots with no curve wait on the shelf" {
  tab = open_three()
  flip_switch(tab)
  seek_age(tab, -37)
  for (hours, openness) in [(-20.0, 0.1), (-5.0, 0.366), (0.0, 0.5), (20.0, 0.9)] {
    expect opacity(tab, at_one_age(tab, hours, openness)) == 255
  }

  // The shared band shows just beside the curves, and nothing is left where Ann was.
  expect 35 < opacity(tab, at_one_age(tab, 20.0, 0.865)) < 50
  expect opacity(tab, on_calendar(tab, 20.0, 40.0)) < 50
  for hours in [-15.0, -5.0, 15.0] {
    (x, floor) = at_one_age(tab, hours, 0.0)
    expect opacity(tab, (x, floor + 13.0)) == 255
  }
}

test "guesses that lie on top of each other are still translucent" {
  tab = open_with(["A", "B", "C", "D", "E", "F"].map(name => named(name, ann())))
  flip_switch(tab)
  seek_age(tab, -37)
  expect 70 < opacity(tab, at_one_age(tab, 20.0, 0.9, shelf: 0.0)) < 128
}

fn point_at(tab: BrowserTab, point: (F64, F64)) { tab.point_at(css("#chart"), point.0, point.1) }

test "a dot tells of the same reading before and after aligning, and a press chooses it" {
  tab = open_three()
  point_at(tab, on_calendar(tab, 90.0, 36.0))
  expect tab.texts(css(".dot-tip")) == ["Wee, 36 mm Feb 4, 6:00 PM"]
  flip_switch(tab)
  expect tab.count(css(".dot-tip")) == 0
  point_at(tab, at_one_age(tab, 20.0, 0.9))
  expect tab.texts(css(".dot-tip")) == ["Wee, 36 mm Feb 4, 6:00 PM"]
  tab.pointer_down()
  tab.pointer_up()
  expect tab.texts(css(".readings h2")) == ["Wee"]
}

test "dragging moves the playhead, as far as the edge and until it's let go" {
  tab = open_three()
  point_at(tab, on_calendar(tab, 12.5, 70.0))
  tab.pointer_down()
  expect clock(tab).starts_with("Feb 1, 12:")
  point_at(tab, (5.0, 50.0))
  tab.pointer_up()
  point_at(tab, (300.0, 50.0))
  expect clock(tab) == "Jan 31, 7:00 AM"
}

test "a touch that's interrupted lets go of the playhead" {
  tab = open_three()
  tab.finger_down(css("#chart"), 5.0, 50.0)
  tab.cancel_touch()
  point_at(tab, (300.0, 50.0))
  expect clock(tab) == "Jan 31, 7:00 AM"
}

// Midnight in Tokyo is hour 15. A thin line may fall on either of two pixels.
test "the grid is ruled at round widths, and at the grower's own midnight" {
  tab = open_three(zone: "Asia/Tokyo")
  for (hours, width, is_ruled) in [(15.0, 70.0, true), (24.0, 70.0, false), (-5.0, 60.0, true)] {
    (x, y) = on_calendar(tab, hours, width)
    expect (opacity(tab, (x - 0.5, y - 0.5)) + opacity(tab, (x + 0.5, y + 0.5)) > 0) == is_ruled
  }
}

test "at one age, a curve is translucent before its first reading and after its last" {
  tab = open_with([ann()])
  flip_switch(tab)
  seek_age(tab, -37)
  expect 70 < opacity(tab, at_one_age(tab, -21.0, 0.0905, shelf: 0.0)) < 110
  expect opacity(tab, at_one_age(tab, -19.0, 0.1103, shelf: 0.0)) == 255
  expect opacity(tab, at_one_age(tab, 9.0, 0.7288, shelf: 0.0)) == 255
  expect 70 < opacity(tab, at_one_age(tab, 11.0, 0.77, shelf: 0.0)) < 110
}

// Sudden's last reading is at age 86.7, so the ages run for 124 hours. The band is looked for just
// above the foot of the curves, which it would cover whatever its pace.
test "the band needs two caps that were caught opening, and one that hasn't grown is shelved" {
  (other, has_band) = each((bo(), true), (sudden(), false))
  tab = open_with([ann(), named("Other", other), grown(), sudden()])
  flip_switch(tab)
  seek_age(tab, -37)
  expect (opacity(tab, at_one_age(tab, -35.0, 0.045, span: 124.0)) > 0) == has_band
  for hours in [-18.0, -6.0, 6.0, 18.0] {
    (x, floor) = at_one_age(tab, hours, 0.0, span: 124.0)
    expect opacity(tab, (x, floor + 13.0)) == 255
  }
}

// Alone, Shriveled has a calendar of 126 hours, and its curve levels off at the chart's top.
test "a shriveled cap's dots are as recorded, under a line that's solid to the very last" {
  tab = open_with([shriveled()])
  for (hours, width, tip) in [
    (84.0, 70.0, "Shriveled, 70 mm Feb 4, 12:00 PM"),
    (108.0, 55.0, "Shriveled, 55 mm Feb 5, 12:00 PM"),
  ] {
    dot = on_calendar(tab, hours, width, span: 126.0)
    point_at(tab, dot)
    expect opacity(tab, dot) == 255 and tab.texts(css(".dot-tip")) == [tip]
  }

  expect opacity(tab, on_calendar(tab, 107.5, 80.0, span: 126.0)) == 255
  expect 70 < opacity(tab, on_calendar(tab, 108.6, 80.0, span: 126.0)) < 128
}

// Ann and Bo have a calendar of 74 hours.
test "a line is a guess from the last reading to the pick, and then ends" {
  tab = open_with([picked_ann(), bo()])
  expect opacity(tab, on_calendar(tab, 29.0, 58.3, span: 74.0)) == 255
  expect 70 < opacity(tab, on_calendar(tab, 31.0, 61.6, span: 74.0)) < 110
  expect 70 < opacity(tab, on_calendar(tab, 34.5, 66.5, span: 74.0)) < 110
  expect opacity(tab, on_calendar(tab, 35.5, 67.7, span: 74.0)) == 0
  expect opacity(tab, on_calendar(tab, 50.0, 77.1, span: 74.0)) == 0
}

test "at one age, a picked cap's line goes on past its pick" {
  tab = open_with([picked_ann()])
  flip_switch(tab)
  seek_age(tab, -37)
  expect 70 < opacity(tab, at_one_age(tab, 20.0, 0.9, shelf: 0.0)) < 110
}

// A diamond covers all four of these points, which no line or dot does.
fn has_diamond(tab: BrowserTab, middle: (F64, F64)) -> Bool {
  [(-6.5, 0.0), (6.5, 0.0), (0.0, -6.5), (0.0, 6.5)].all(((x, y)) => {
    opacity(tab, (middle.0 + x, middle.1 + y)) > 70
  })
}

fn explains_diamonds(tab: BrowserTab) -> Bool { tab.has_text(css(".key"), "Ready to pick") }

// The calendar runs for 610 hours from hour -17, and up to 100 mm. Bo is ready at hour 32.6, and Cy
// at hour 545.2.
test "each cap to pick has a diamond on its line, until it's picked or the switch is on" {
  set_time_limit(120s)
  tab = open_with([bo(), cy()])
  tab.type("Show", "All")
  (for_bo, for_cy) = (part_way(tab, 49.6 / 610.0, 0.32), part_way(tab, 562.2 / 610.0, 0.8))
  expect tab.texts(css(".to-pick li"))
    == ["Bo maybe Feb 2, 8:37 AM ready", "Cy Feb 23, 5:13 PM ready"]
  expect has_diamond(tab, for_bo) and has_diamond(tab, for_cy) and explains_diamonds(tab)

  // Beside their lines, one is solid yellow, and the other solid red.
  fills = [for_bo, for_cy].map(it => tab.color_at(css("#chart"), it.0 + 3.5, it.1))
  expect fills.map(it => (it.r, it.g, it.b, it.a)) == [(220, 196, 116, 255), (220, 120, 116, 255)]
  pick(tab, "Bo", when: at_hour(40))
  choose(tab, "")
  expect not has_diamond(tab, for_bo) and has_diamond(tab, for_cy)
  tab.click("Undo")
  expect has_diamond(tab, for_bo) and has_diamond(tab, for_cy)
  flip_switch(tab)
  expect not has_diamond(tab, for_bo)
    and not has_diamond(tab, for_cy)
    and not explains_diamonds(tab)

  // Nor have they followed their lines, whose ages run for 154 hours from -73.
  for age in [12.6, 25.2] {
    expect not has_diamond(tab, part_way(tab, (age + 73.0) / 154.0, 0.8))
  }
}

// Gil is ready 32.6 hours after his reading, at 48 mm. Alone, he'd have a chart of one hour by 40
// mm.
test "the chart reaches a young cap's diamond, which is translucent and has no line to it" {
  gil = measured([(670, 6.0)])
  alike = ["Gil", "Twin", "Triplet"][..each(1, 3)].map(name => named(name, gil))
  tab = open_with([ann(), bo()] + alike)
  diamond = part_way(tab, 32.6 / 33.0, 1.0)
  expect has_diamond(tab, diamond) and 70 < opacity(tab, (diamond.0, diamond.1 + 2.0)) < 110
  expect opacity(tab, part_way(tab, 0.0, 6.0 / 48.0)) == 255
  expect opacity(tab, part_way(tab, 10.0 / 33.0, 15.0 / 48.0)) == 0
}

test "a young cap that's already wide enough has its diamond around its dot" {
  tab = open_with([ann(), bo(), named("Hal", measured([(666, 30.0), (675, 50.0)]))])
  dot = part_way(tab, 0.9, 1.0)
  expect has_diamond(tab, dot) and not has_diamond(tab, part_way(tab, 0.0, 0.6))
  point_at(tab, dot)
  expect tab.texts(css(".dot-tip")) == ["Hal, 50 mm Mar 1, 3:00 AM"]
}

test "the key has no diamond while nothing is listed" {
  expect not explains_diamonds(open_with([named("Gil", measured([(670, 6.0)]))]))
}

// A typical cap is 90 mm wide here, so the chart reaches 72.
test "the grid is ruled all the way up to a young cap's diamond" {
  tab = open_with([ann(), cy(), named("Gil", measured([(680, 6.0)]))])
  (x, y) = part_way(tab, 0.51, 60.0 / 72.0)
  expect opacity(tab, (x, y - 0.5)) + opacity(tab, (x, y + 0.5)) > 0
  expect opacity(tab, (x, y - 5.0)) == 0
}
