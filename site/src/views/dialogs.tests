import test_tabs { BrowserTab, css, in_row, open_tab }
import ../rules/helpers { ann, bo, named, picked, picked_ann }
import ../steps {
  at_hour, choose, confirm_removal, edit_elsewhere, export_file, import_file, open_with, pick,
  pick_shown, readings, record, save_elsewhere, save_has, save_pick, saved_text,
}

with test_tabs

const anns_pick = "Picked Feb 2, 11:00 AM, 42.5 g"
const too_late = "That mushroom was picked on Feb 2, 11:00 AM, so a reading can't be later."

test "a pick is refused before the last reading, in the future, or with a weight out of range" {
  set_time_limit(120s)
  tab = open_with([ann(), bo()])
  before = saved_text(tab)
  pick(tab, "Ann", when: at_hour(29))
  expect tab.is_visible(
    "That mushroom was last read on Feb 2, 6:00 AM, so its pick can't be earlier."
  )
  save_pick(tab, at_hour(682), "")
  expect tab.is_visible("That time hasn't come yet.")
  for weight in ["0", "5000.1", "42.55", "heavy"] {
    save_pick(tab, at_hour(35), weight)
    expect saved_text(tab) == before and tab.is_visible("Pick Ann")
    expect tab.is_visible("Give a weight from 0.1 to 5000 g, to one decimal place.")
  }

  save_pick(tab, at_hour(35), "42.5")
  expect pick_shown(tab) == anns_pick and tab.is_visible("Picked Ann on Feb 2, 11:00 AM, 42.5 g.")
  expect tab.texts(css(".findings tbody tr", showing: "Ann"))
    == ["Ann 4 60 mm maybe 80 mm Feb 1, 8:00 PM 2.2 mm/h Feb 2, 11:00 AM, 42.5 g"]
}

test "a pick holds off later readings, through a rename and a reload, until it's taken back" {
  set_time_limit(120s)
  tab = open_with([ann(), bo()])
  pick(tab, "Ann", when: at_hour(35), weight: "42.5")
  record(tab, "Ann", "70", when: at_hour(36))
  expect tab.is_visible(too_late)
  tab.click(in_row("Feb 2, 6:00 AM", "Correct"))
  tab.type("Measured at", at_hour(36))
  tab.click("Save")
  expect tab.has_text(css("dialog"), too_late)
  tab.click("Cancel")
  record(tab, "Ann", "67", when: at_hour(35))
  tab.click("Rename")
  tab.type("New name", "Anna")
  tab.click("Save")
  tab.reload()
  choose(tab, "Anna")
  expect pick_shown(tab) == anns_pick and readings(tab).size == 5

  tab.click("Take it back")
  record(tab, "Anna", "70", when: at_hour(36))
  expect pick_shown(tab) == "" and readings(tab).size == 6
  tab.click("Undo")
  tab.click("Undo")
  expect pick_shown(tab) == anns_pick and readings(tab).size == 5
}

test "a pick needs no time or weight, and can be corrected, undone and redone" {
  set_time_limit(120s)
  tab = open_with([ann(), bo()], zone: "Asia/Tokyo")
  pick(tab, "Ann")
  expect pick_shown(tab) == "Picked Mar 1, 6:00 PM, not weighed"
  tab.click("Correct the pick")
  expect tab.value("Picked at, if not now") == "2027-03-01T18:00"
  save_pick(tab, "2027-02-02T15:00", "5000")
  tab.click("Undo")
  expect pick_shown(tab) == "Picked Mar 1, 6:00 PM, not weighed"
  tab.click("Redo")
  expect pick_shown(tab) == "Picked Feb 2, 3:00 PM, 5000 g"
  tab.click("Correct the pick")
  expect tab.value("Weight (g), if weighed") == "5000.0"
}

test "a pick that a full browser can't save says so" {
  tab = open_with([ann(), bo()])
  tab.set_storage_full(true)
  pick(tab, "Bo", weight: "0.1")
  expect tab.is_visible(
    "Picked Bo on Mar 1, 9:00 AM, 0.1 g. My patch couldn't be saved, so export it to keep a copy."
  )
}

test "a tab that hasn't heard of another's pick still can't record after it" {
  tab = open_with([ann(), bo()])
  standing = saved_text(tab)
  pick(tab, "Ann", when: at_hour(35))
  theirs = saved_text(tab)
  save_elsewhere(tab, standing)
  save_elsewhere(tab, theirs, is_heard: false)
  record(tab, "Ann", "70", when: at_hour(36))
  expect tab.is_visible(too_late) and saved_text(tab) == theirs
}

test "a pick is refused if another tab records a later reading while it's being typed" {
  tab = open_with([ann(), bo()])
  choose(tab, "Ann")
  tab.click("Pick")
  record(open_tab("/"), "Ann", "70", when: at_hour(36))
  save_pick(tab, at_hour(35), "")
  expect tab.has_text(css("dialog"), "last read on Feb 2, 12:00 PM")
}

test "Remove says that the pick goes too" {
  tab = open_with([picked_ann(), bo()])
  choose(tab, "Ann")
  tab.click("Remove")
  expect tab.is_visible("Its 4 readings and its pick will go with it.")
  confirm_removal(tab)
  tab.click("Undo")
  expect pick_shown(tab) == anns_pick
}

test "the table sorts by the time of picking" {
  (tenth, ninth) = (named("Tenth", picked(ann(), 220)), named("Ninth", picked(ann(), 200)))
  tab = open_with([named("Standing", ann()), tenth, ninth])
  tab.click(css(".findings th button", text: "Picked"))
  expect tab.texts(css(".findings tbody button")) == ["Ninth", "Tenth", "Standing"]
}

const pick_changed = "That mushroom's pick changed while you were deciding, so nothing was saved."
const other_patch = "The other patch opened while you were deciding, so nothing was changed."

fn whole_yield(tab: BrowserTab) -> Text {
  tab.texts(css(".yields tbody tr")).last() else panic("Yield has a line for the whole patch")
}

test "a pick that's left open doesn't replace one that another tab has made or corrected" {
  set_time_limit(120s)
  first = open_with([ann()])
  choose(first, "Ann")
  first.click("Pick")
  second = open_tab("/")
  pick(second, "Ann", when: at_hour(35), weight: "55")
  first.click("Save")
  expect first.has_text(css("dialog"), pick_changed)
  expect whole_yield(first).contains("55 g") and whole_yield(second).contains("55 g")

  first.click("Cancel")
  first.click("Correct the pick")
  expect first.value("Picked at, if not now") == at_hour(35)
  expect first.value("Weight (g), if weighed") == "55.0"
  second.click("Correct the pick")
  save_pick(second, at_hour(35), "56")
  first.type("Picked at, if not now", at_hour(36))
  first.click("Save")
  expect first.has_text(css("dialog"), pick_changed)
  expect first.value("Picked at, if not now") == at_hour(36)
  expect pick_shown(second) == "Picked Feb 2, 11:00 AM, 56 g"
}

test "a pick that's left open is saved beside another tab's reading, and another cap's pick" {
  first = open_with([ann(), bo()])
  choose(first, "Ann")
  first.click("Pick")
  second = open_tab("/")
  record(second, "Ann", "65", when: at_hour(33))
  pick(second, "Bo", when: at_hour(40), weight: "20")
  save_pick(first, at_hour(35), "55")
  expect readings(first).size == 5 and whole_yield(first).contains("75 g")
}

test "a pick or a rename that's begun on the sample doesn't land on a real mushroom" {
  set_time_limit(120s)
  (button, field, typed) =
    each(("Pick", "Weight (g), if weighed", "99"), ("Rename", "New name", "Jo"))
  first = open_tab("/")
  choose(first, "Juniper")
  first.click(button)
  first.type(field, typed)
  second = open_tab("/")
  second.click("Start my own patch")
  record(second, "Juniper", "5", when: at_hour(600))
  first.click("Save")
  expect first.has_text(css("dialog"), other_patch) and first.value(field) == typed
  first.reload()
  choose(first, "Juniper")
  expect readings(first) == ["Feb 26, 12:00 AM 5 mm"] and pick_shown(first) == ""
}

// This opens each of the dialogs, and types a change into it. It returns the field and its text.
fn begin(tab: BrowserTab, dialog: Str, when: Str) -> (Text, Text) {
  (button, field, typed) = match dialog {
    "pick" => (css(".picking button:first-of-type"), "Picked at, if not now", when)
    "name" => ("Rename", "New name", "Anna")
    else => (css(".readings tbody tr:last-child [aria-label=Correct]"), "Width (mm)", "59")
  }

  tab.click(button)
  tab.type(field, typed)
  (field, typed)
}

test "any dialog's Save keeps whatever another tab has saved, and is refused only if it can't" {
  set_time_limit(5m)
  dialog = each("pick", "name", "reading")
  is_heard = each(true, false)
  tab = open_with([picked_ann(), bo()])
  at_first = saved_text(tab)
  for (part, was, now) in [
    ("pick", "42.5", "55.0"), ("name", "Ann", "ANN"), ("reading", "60.0", "61.0"),
    ("other", "Bo", "Cy"),
  ] {
    save_elsewhere(tab, at_first)
    choose(tab, "Ann")
    (field, typed) = begin(tab, dialog, at_hour(36))
    theirs = edit_elsewhere(tab, was, now, is_heard: is_heard)
    tab.click("Save")
    expect save_has(tab, now) and (saved_text(tab) == theirs) == (part == dialog)
    expect tab.count(css("dialog [role=alert]")) == if part == dialog { 1 } else { 0 }
    if part == dialog {
      expect tab.value(field) == typed
      tab.click("Cancel")
    }
  }
}

test "any dialog's Save is refused in words once the other patch has opened, whatever that holds" {
  set_time_limit(5m)
  other = open_tab("/", browser: "other")
  sample = export_file(other)
  import_file(other, each(sample, sample.replace("Pip", "Kip")))
  real = saved_text(other)

  tab = open_tab("/")
  choose(tab, "Pip")
  (field, typed) = begin(tab, each("pick", "name", "reading"), at_hour(681))
  save_elsewhere(tab, real)
  tab.click("Save")
  expect saved_text(tab) == real
  expect tab.has_text(css("dialog"), other_patch) and tab.value(field) == typed
}

test "a dialog whose mushroom is renamed in another tab doesn't save to the next of that name" {
  first = open_with([ann(), bo()])
  choose(first, "Ann")
  first.click("Pick")
  second = open_tab("/")
  choose(second, "Ann")
  second.click("Rename")
  second.type("New name", "Old Ann")
  second.click("Save")
  record(second, "Ann", "6", when: at_hour(20))
  theirs = saved_text(second)
  save_pick(first, at_hour(35), "55")
  expect first.has_text(css("dialog"), "That mushroom is no longer there.")
  expect saved_text(first) == theirs
}
