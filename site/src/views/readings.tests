import test_tabs { css, in_row, role }
import ../rules/helpers { measured, named }
import ../steps { clock, flip_switch, open_three, open_with, picture, readings, record }

with test_tabs

test "a mushroom's readings are listed alike with the switch off and on" {
  tab = open_three()
  tab.click(role(:button, "Ann"))
  listed = readings(tab)
  expect listed == [
    "Feb 1, 12:00 AM 8 mm",
    "Feb 1, 10:00 AM 20 mm",
    "Feb 1, 8:00 PM 40 mm",
    "Feb 2, 6:00 AM 60 mm",
  ]
  flip_switch(tab)
  expect readings(tab) == listed
}

test "erasing a fourth reading takes the curve away, and Undo brings it back" {
  tab = open_three()
  tab.click(role(:button, "Ann"))
  tab.double_click(in_row("20 mm", "Erase"))
  expect readings(tab).size == 3 and picture(tab).starts_with("Ann: read 60 mm")
  tab.click("Undo")
  expect picture(tab).starts_with("Ann: maybe 80 mm")
  tab.click("Redo")
  tab.reload()
  expect picture(tab).starts_with("Ann: read 60 mm")
}

// 2027 began at hour -744 in UTC, and 2026 had 8760 hours.
test "a time has its year unless that's this one, by the grower's own calendar" {
  set_time_limit(120s)
  (zone, new_year) = each(("UTC", -744), ("Asia/Tokyo", -753), ("America/New_York", -739))
  hours = [-8761, -8760, -1, 0].map(it => new_year + it)
  tab = open_with([named("Old", measured(hours.map(it => (it, 5.0))))], zone: zone)
  tab.click(role(:button, "Old"))
  times = [
    "Dec 31, 2025, 11:00 PM",
    "Jan 1, 2026, 12:00 AM",
    "Dec 31, 2026, 11:00 PM",
    "Jan 1, 12:00 AM",
  ]
  expect readings(tab) == times.map(it => "{it} 5 mm")
  expect clock(tab) == times[3]
  tab.press_in("Time", "home")
  expect clock(tab) == times[0]
  tab.resize(360, 740)
  expect not tab.overflows_horizontally(css(".notebook, .theater"))
}

test "a reading with its year leaves room for its buttons on a phone" {
  tab = open_with([])
  tab.resize(360, 740)
  record(tab, "Pip", "103.5", when: "2026-12-24T22:30")
  (row, list) = (tab.bounding_box(css(".readings table")), tab.bounding_box(css(".readings")))
  expect row.width <= list.width
}
