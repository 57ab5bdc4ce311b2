import test_tabs { css, in_row, open_tab }
import ../rules/helpers { all_columns, ann, bo, cy }
import ../steps {
  at_hour, choose, confirmation, import_rows, open_book, open_three, open_with, picture, readings,
  record, save_has, saved_text, typing,
}

with test_tabs

test "a first reading starts a patch, which is there after a reload" {
  tab = open_tab("/")
  tab.click("Start my own patch")
  expect picture(tab) == "An empty patch" and tab.is_focused(css("#name"))
  record(tab, "Pip", "12.5")
  expect tab.is_visible("Recorded 12.5 mm on Mar 1, 9:00 AM.") and tab.value("Cap (mm)") == ""
  tab.reload()
  expect picture(tab) == "Pip: read 12.5 mm"
}

test "each slip is explained, keeps what was typed and records nothing" {
  set_time_limit(120s)
  tab = open_three()
  before = saved_text(tab)
  for (name, width, when, advice) in [
    ("", "9", "", "Give the mushroom a name."),
    ("Ann", "", "", "Give a width from 0.1 to 1000 mm."),
    ("Ann", "9", "2027-03-01T09:05", "That time hasn't come yet."),
    ("Ann", "9", "1927-02-01T09:00", "That's before 2000. Check the year."),
    ("ann", "9", "2027-02-01T10:00", "That mushroom already has a reading in that minute."),
  ] {
    record(tab, name, width, when: when)
    expect tab.is_visible(advice) and tab.value("Cap (mm)") == width
  }

  for width in ["0", "-4", "1000.1", "wide"] { record(tab, "Ann", width) }
  expect saved_text(tab) == before
}

test "the button says when a name would start a new mushroom" {
  tab = open_three()
  tab.type(css("#name"), "Anna")
  expect tab.is_visible("Record a new mushroom")
  tab.type(css("#name"), "ANN")
  expect not tab.is_visible("Record a new mushroom")
}

test "a time is typed in the grower's own zone" {
  tab = open_with([], zone: "Asia/Tokyo")
  record(tab, "Pip", "5", when: "2027-02-01T09:00")
  expect save_has(tab, `"minute":30024000`)
  tab.click("Now")
  expect tab.value("When, if not now") == ""
}

test "a typed time stays after Record, for the next cap of the round" {
  tab = open_with([])
  record(tab, "Pip", "5", when: "2027-02-01T09:00")
  expect typing(tab) == ["Pip", "", "2027-02-01T09:00"]
}

test "a double click records once, and then asks for a width" {
  tab = open_with([])
  choose(tab, "Pip")
  tab.type("Cap (mm)", "5")
  tab.double_click("Record a new mushroom")
  expect readings(tab) == ["Mar 1, 9:00 AM 5 mm"]
  expect tab.is_visible("Give a width from 0.1 to 1000 mm.")
}

test "a reading that's been undone is no longer called recorded" {
  tab = open_with([])
  record(tab, "Pip", "5")
  expect tab.is_visible("Recorded 5 mm on Mar 1, 9:00 AM.")
  tab.click("Undo")
  expect not tab.is_visible("Recorded 5 mm on Mar 1, 9:00 AM.")
}

test "a mushroom can be picked from the suggestions" {
  tab = open_three()
  tab.type(css("#name"), "e")
  expect tab.texts(css("[role=option]")) == ["Wee", "Few"]
  tab.click(css("[role=option]", text: "Few"))
  expect tab.texts(css(".readings h2")) == ["Few"]
}

test "a reading that's typed with last year's date says so" {
  tab = open_three()
  record(tab, "Ann", "72", when: "2026-02-02T16:00")
  expect tab.is_visible("Recorded 72 mm on Feb 2, 2026, 4:00 PM.")
}

test "Now clears a time however much of it is typed, so that the reading can be recorded" {
  set_time_limit(5m)
  tab = open_with([])
  tab.type(css("#name"), "Pip")
  tab.press("tab")
  tab.type("Cap (mm)", "5")
  tab.focus("When, if not now")
  keys = "0 2 0 1 2 0 2 7 right 0 8 3 0 a".words().list()
  for key in keys[..each(2, 4, 8, 13, 14)] { tab.press(key) }
  expect tab.is_enabled("Now")
  if each(true, false) { tab.click("Now") } else { tab.press_in("Now", "enter") }
  tab.press_in("Cap (mm)", "enter")
  expect tab.is_visible("Recorded 5 mm on Mar 1, 9:00 AM.")
}

test "turning to the other patch by hand starts the form afresh" {
  tab = open_tab("/")
  record(tab, "Mine", "12", when: "2027-02-02T06:00")
  width = each("9", "wide")
  for book in ["Sample patch", "My patch"] {
    tab.type("Cap (mm)", width)
    tab.click(book)
    expect typing(tab) == ["", "", ""] and confirmation(tab) == ""
  }
}

const new_cap = "That mushroom was last read on Feb 2, 6:00 AM, and has been over twice that wide. "
  + "If this is a new cap, give it a new name, such as Ann 2."

test "a pin with the name of an old cap is refused, and is recorded under a new one" {
  set_time_limit(120s)
  tab = open_with([ann(), bo(), cy()])
  saved = saved_text(tab)
  book = each("My patch", "Sample patch")
  tab.click(book)
  record(tab, "Ann", "6", when: at_hour(500))
  expect tab.is_visible(new_cap) and typing(tab) == ["Ann", "6", at_hour(500)]
  expect saved_text(tab) == saved and open_book(tab) == book
  choose(tab, "Ann 2")
  tab.press_in("Cap (mm)", "enter")
  expect confirmation(tab).starts_with("Recorded 6 mm on Feb 21, 8:00 PM.")
  expect tab.count(css(".yields tbody tr", showing: "Flush")) == 2
}

test "a reading is refused only if it's both over 96 hours late and under half as wide" {
  set_time_limit(120s)
  (width, when, is_refused) = each(
    ("29.9", at_hour(126, minutes: 1), true),
    ("29.9", at_hour(126), false),
    ("30", at_hour(500), false),
  )
  tab = open_with([ann(), bo(), cy()])
  record(tab, "Ann", width, when: when)
  expect tab.is_visible(new_cap) == is_refused
  expect readings(tab).size == if is_refused { 4 } else { 5 }
}

test "an import and a correction may give an old cap a reading that Record would refuse" {
  tab = open_with([ann(), bo(), cy()])
  import_rows(tab, ["Ann,2027-02-21 20:00,6,,"], columns: all_columns)
  expect tab.is_visible("Imported 1 new reading.")
  tab.reload()
  choose(tab, "Ann")
  tab.click(in_row("6 mm", "Correct"))
  tab.type("Width (mm)", "5")
  tab.click("Save")
  expect readings(tab).last() == "Feb 21, 8:00 PM 5 mm"
}
