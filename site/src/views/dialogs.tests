import test_tabs { css, in_row, role }
import ../rules/helpers { ann, bo, hour, measured, named }
import ../steps {
  at_hour, choose, open_few, open_with, pick, pick_shown, readings, record, rename_chosen, save_has,
  save_pick, saved_text,
}

with test_tabs

const fews_readings: List<Text> = [
  "Feb 2, 6:00 AM 5 mm",
  "Feb 2, 4:00 PM 20 mm",
  "Feb 3, 12:00 PM 45 mm",
]

test "a correction is refused onto another reading, and otherwise takes its place in time" {
  tab = open_few()
  tab.click(in_row("5 mm", "Correct"))
  tab.type("Width (mm)", "31.5")
  tab.type("Measured at", "2027-02-02T16:00")
  tab.click("Save")
  expect tab.is_visible("That mushroom already has a reading in that minute.")
  tab.type("Measured at", "2027-03-01T09:05")
  tab.click("Save")
  expect tab.is_visible("That time hasn't come yet.")
  tab.type("Measured at", "2027-02-02T23:30")
  tab.click("Save")
  expect readings(tab) == [fews_readings[1], "Feb 2, 11:30 PM 31.5 mm", fews_readings[2]]
}

// Hour -2375 is 1:00 UTC on October 25, 2026, when Paris had 2:00 for the second time.
test "correcting a width in the hour that the clocks repeat leaves its time alone" {
  tab = open_with([named("Owl", measured([(-2375, 5.0)]))], zone: "Europe/Paris")
  tab.click(role(:button, "Owl"))
  tab.click(in_row("5 mm", "Correct"))
  tab.type("Width (mm)", "6")
  tab.click("Save")
  expect readings(tab) == ["Oct 25, 2026, 2:00 AM 6 mm"]
  expect save_has(tab, "{hour(-2375)}")
}

test "a correction that's abandoned leaves no trace" {
  tab = open_few()
  tab.click(in_row("5 mm", "Correct"))
  tab.type("Width (mm)", "99")
  tab.press("escape")
  expect readings(tab) == fews_readings and tab.is_disabled("Undo")
  tab.click(in_row("20 mm", "Correct"))
  expect tab.value("Width (mm)") == "20.0"
}

test "a refusal goes with its dialog" {
  tab = open_few()
  rename_chosen(tab, "wee")
  expect tab.count(css("dialog [role=alert]")) == 1
  tab.click("Cancel")
  tab.click(each("Rename", "Pick"))
  expect tab.count(css("dialog [role=alert]")) == 0
}

test "a mushroom keeps its readings when it's renamed" {
  tab = open_few()
  rename_chosen(tab, "wee")
  expect tab.is_visible("Another mushroom has that name.")
  tab.type("New name", "Fern")
  tab.click("Save")
  expect tab.texts(css(".readings h2")) == ["Fern"] and readings(tab) == fews_readings
}

const anns_pick = "Picked Feb 2, 11:00 AM, 42.5 g"
const too_late = "That mushroom was picked on Feb 2, 11:00 AM, so a reading can't be later."

test "a pick is refused before the last reading, in the future, or with a weight out of range" {
  set_time_limit(120s)
  tab = open_with([ann(), bo()])
  before = saved_text(tab)
  pick(tab, "Ann", when: at_hour(29))
  expect tab.is_visible(
    "That mushroom was last read on Feb 2, 6:00 AM, so its pick can't be earlier."
  )
  save_pick(tab, at_hour(682), "")
  expect tab.is_visible("That time hasn't come yet.")
  for weight in ["0", "5000.1", "42.55", "heavy"] {
    save_pick(tab, at_hour(35), weight)
    expect saved_text(tab) == before and tab.is_visible("Pick Ann")
    expect tab.is_visible("Give a weight from 0.1 to 5000 g, to one decimal place.")
  }

  save_pick(tab, at_hour(35), "42.5")
  expect pick_shown(tab) == anns_pick and tab.is_visible("Picked Ann on Feb 2, 11:00 AM, 42.5 g.")
  expect tab.texts(css(".findings tbody tr", showing: "Ann"))
    == ["Ann 4 60 mm maybe 80 mm Feb 1, 8:00 PM 2.2 mm/h Feb 2, 11:00 AM, 42.5 g"]
}

test "a pick holds off later readings, through a rename and a reload, until it's taken back" {
  set_time_limit(120s)
  tab = open_with([ann(), bo()])
  pick(tab, "Ann", when: at_hour(35), weight: "42.5")
  record(tab, "Ann", "70", when: at_hour(36))
  expect tab.is_visible(too_late)
  tab.click(in_row("Feb 2, 6:00 AM", "Correct"))
  tab.type("Measured at", at_hour(36))
  tab.click("Save")
  expect tab.has_text(css("dialog"), too_late)
  tab.click("Cancel")
  record(tab, "Ann", "67", when: at_hour(35))
  rename_chosen(tab, "Anna")
  tab.reload()
  choose(tab, "Anna")
  expect pick_shown(tab) == anns_pick and readings(tab).size == 5

  tab.click("Take it back")
  record(tab, "Anna", "70", when: at_hour(36))
  expect pick_shown(tab) == "" and readings(tab).size == 6
  tab.click("Undo")
  tab.click("Undo")
  expect pick_shown(tab) == anns_pick and readings(tab).size == 5
}

test "a pick needs no time or weight, and can be corrected, undone and redone" {
  set_time_limit(120s)
  tab = open_with([ann(), bo()], zone: "Asia/Tokyo")
  pick(tab, "Ann")
  expect pick_shown(tab) == "Picked Mar 1, 6:00 PM, not weighed"
  tab.click("Correct the pick")
  expect tab.value("Picked at, if not now") == "2027-03-01T18:00"
  save_pick(tab, "2027-02-02T15:00", "5000")
  tab.click("Undo")
  expect pick_shown(tab) == "Picked Mar 1, 6:00 PM, not weighed"
  tab.click("Redo")
  expect pick_shown(tab) == "Picked Feb 2, 3:00 PM, 5000 g"
  tab.click("Correct the pick")
  expect tab.value("Weight (g), if weighed") == "5000.0"
}
