import test_tabs { BrowserTab, css, in_row, open_tab, role }
import ../rules/helpers { ann, hour, measured, named }
import ../rules/mushroom { Millimeters }
import ../steps {
  clock, confirm_removal, edit_elsewhere, export_file, flip_switch, import_file, open_three,
  open_with, picture, readings, record, save_has, saved_text,
}

with test_tabs

const fews_readings: List<Text> = [
  "Feb 2, 6:00 AM 5 mm",
  "Feb 2, 4:00 PM 20 mm",
  "Feb 3, 12:00 PM 45 mm",
]

fn open_few() -> BrowserTab {
  tab = open_three()
  tab.click(role(:button, "Few"))
  tab
}

test "a mushroom's readings are listed alike with the switch off and on" {
  tab = open_three()
  tab.click(role(:button, "Ann"))
  listed = readings(tab)
  expect listed == [
    "Feb 1, 12:00 AM 8 mm",
    "Feb 1, 10:00 AM 20 mm",
    "Feb 1, 8:00 PM 40 mm",
    "Feb 2, 6:00 AM 60 mm",
  ]
  flip_switch(tab)
  expect readings(tab) == listed
}

test "a correction is refused onto another reading, and otherwise takes its place in time" {
  tab = open_few()
  tab.click(in_row("5 mm", "Correct"))
  tab.type("Width (mm)", "31.5")
  tab.type("Measured at", "2027-02-02T16:00")
  tab.click("Save")
  expect tab.is_visible("That mushroom already has a reading in that minute.")
  tab.type("Measured at", "2027-03-01T09:05")
  tab.click("Save")
  expect tab.is_visible("That time hasn't come yet.")
  tab.type("Measured at", "2027-02-02T23:30")
  tab.click("Save")
  expect readings(tab) == [fews_readings[1], "Feb 2, 11:30 PM 31.5 mm", fews_readings[2]]
}

// Hour -2375 is 1:00 UTC on October 25, 2026, when Paris had 2:00 for the second time.
test "correcting a width in the hour that the clocks repeat leaves its time alone" {
  tab = open_with([named("Owl", measured([(-2375, 5.0)]))], zone: "Europe/Paris")
  tab.click(role(:button, "Owl"))
  tab.click(in_row("5 mm", "Correct"))
  tab.type("Width (mm)", "6")
  tab.click("Save")
  expect readings(tab) == ["Oct 25, 2026, 2:00 AM 6 mm"]
  expect save_has(tab, "{hour(-2375)}")
}

test "a correction that's abandoned leaves no trace" {
  tab = open_few()
  tab.click(in_row("5 mm", "Correct"))
  tab.type("Width (mm)", "99")
  tab.press("escape")
  expect readings(tab) == fews_readings and tab.is_disabled("Undo")
  tab.click(in_row("20 mm", "Correct"))
  expect tab.value("Width (mm)") == "20.0"
}

test "erasing a fourth reading takes the curve away, and Undo brings it back" {
  tab = open_three()
  tab.click(role(:button, "Ann"))
  tab.double_click(in_row("20 mm", "Erase"))
  expect readings(tab).size == 3 and picture(tab).starts_with("Ann: read 60 mm")
  tab.click("Undo")
  expect picture(tab).starts_with("Ann: maybe 80 mm")
  tab.click("Redo")
  tab.reload()
  expect picture(tab).starts_with("Ann: read 60 mm")
}

test "a mushroom keeps its readings when it's renamed" {
  tab = open_few()
  tab.click("Rename")
  tab.type("New name", "wee")
  tab.click("Save")
  expect tab.is_visible("Another mushroom has that name.")
  tab.type("New name", "Fern")
  tab.click("Save")
  expect tab.texts(css(".readings h2")) == ["Fern"] and readings(tab) == fews_readings
}

test "each patch has its own Undo" {
  tab = open_few()
  tab.click("Remove")
  confirm_removal(tab)
  expect picture(tab) == "Ann: maybe 80 mm. Wee: 36 mm"
  tab.click("Sample patch")
  expect tab.is_disabled("Undo")
  record(tab, "Pip", "9")
  expect tab.is_enabled("Undo")
  tab.click("My patch")
  tab.click("Undo")
  expect picture(tab) == "Ann: maybe 80 mm. Wee: 36 mm. Few: read 45 mm"
}

test "Undo never erases what another tab has recorded since" {
  tab = open_few()
  tab.click("Remove")
  confirm_removal(tab)
  theirs = edit_elsewhere(tab, "Wee", "Theirs", is_heard: false)
  tab.click("Undo")
  expect saved_text(tab) == theirs and tab.is_disabled("Undo")
}

test "with ten readings to a page, erasing the 26th leaves the way to the others" {
  rising = measured(List.filled_by(26, hours => (hours, Millimeters.units(100 + hours * 10))))
  tab = open_with([named("Long", rising)])
  tab.click(role(:button, "Long"))
  tab.type("Rows per page", "10")
  tab.click(in_row("12 mm", "Erase"))
  expect tab.has_text(css(".readings"), "1–10 of 25")
}

// 2027 began at hour -744 in UTC, and 2026 had 8760 hours.
test "a time has its year unless that's this one, by the grower's own calendar" {
  set_time_limit(120s)
  (zone, new_year) = each(("UTC", -744), ("Asia/Tokyo", -753), ("America/New_York", -739))
  hours = [-8761, -8760, -1, 0].map(it => new_year + it)
  tab = open_with([named("Old", measured(hours.map(it => (it, 5.0))))], zone: zone)
  tab.click(role(:button, "Old"))
  times = [
    "Dec 31, 2025, 11:00 PM",
    "Jan 1, 2026, 12:00 AM",
    "Dec 31, 2026, 11:00 PM",
    "Jan 1, 12:00 AM",
  ]
  expect readings(tab) == times.map(it => "{it} 5 mm")
  expect clock(tab) == times[3]
  tab.press_in("Time", "home")
  expect clock(tab) == times[0]
  tab.resize(360, 740)
  expect not tab.overflows_horizontally(css(".notebook, .theater"))
}

test "a reading with its year leaves room for its buttons on a phone" {
  tab = open_with([])
  tab.resize(360, 740)
  record(tab, "Pip", "103.5", when: "2026-12-24T22:30")
  (row, list) = (tab.bounding_box(css(".readings table")), tab.bounding_box(css(".readings")))
  expect row.width <= list.width
}

test "one stray tap on Remove loses nothing" {
  tab = open_few()
  tab.click("Remove")
  tab.reload()
  expect picture(tab) == "Ann: maybe 80 mm. Wee: 36 mm. Few: read 45 mm"
}

test "Remove asks first, and a yes takes only the readings that it counted" {
  set_time_limit(120s)
  tab = open_with([ann()])
  tab.click(role(:button, "Ann"))
  tab.click("Remove")
  expect tab.is_visible("Remove Ann?") and tab.is_visible("Its 4 readings will go with it.")
  tab.click("Cancel")
  expect readings(tab).size == 4

  tab.click("Remove")
  record(open_tab("/"), "Ann", "72")
  confirm_removal(tab)
  expect readings(tab).size == 5
  expect tab.is_visible("That mushroom changed while you were deciding, so nothing was removed.")

  tab.click("Remove")
  confirm_removal(tab)
  expect picture(tab) == "An empty patch"
  tab.click("Undo")
  expect readings(tab).size == 5
}

test "a yes to Remove is refused just if that mushroom has changed, even unheard" {
  set_time_limit(3m)
  tab = open_few()
  tab.click("Remove")
  (was, now, is_refused) =
    each(("Few", "Fern", true), ("45.0", "46.0", true), ("Wee", "Theirs", false))
  theirs = edit_elsewhere(tab, was, now, is_heard: each(true, false))
  confirm_removal(tab)
  if is_refused {
    expect saved_text(tab) == theirs
  } else {
    expect save_has(tab, now) and not save_has(tab, "Few")
  }

  expect tab.has_text(css("body"), "so nothing was removed") == is_refused
}

test "a yes to removing from the sample doesn't take the same mushroom from My patch" {
  tab = open_tab("/")
  sample = export_file(tab)
  tab.click(role(:button, "Pip"))
  tab.click("Remove")
  import_file(tab, sample, onto: "dialog")
  confirm_removal(tab)
  expect tab.is_visible("The other patch opened while you were deciding, so nothing was removed.")
  for book in ["My patch", "Sample patch"] {
    tab.click(book)
    expect picture(tab).contains("Pip")
  }
}
