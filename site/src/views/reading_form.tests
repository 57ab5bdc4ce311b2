import test_tabs { BrowserTab, css, in_row, open_tab }
import ../rules/helpers { all_columns, ann, bo, cy }
import ../steps {
  at_hour, choose, edit_elsewhere, import_rows, open_book, open_saved, open_three, open_with,
  picture, readings, record, save_elsewhere, save_has, saved_text, typing,
}

with test_tabs

fn confirmation(tab: BrowserTab) -> Text {
  tab.texts(css(".reading-form > [role=status]")).join("")
}

test "a first reading starts a patch, which is there after a reload" {
  tab = open_tab("/")
  tab.click("Start my own patch")
  expect picture(tab) == "An empty patch" and tab.is_focused(css("#name"))
  record(tab, "Pip", "12.5")
  expect tab.is_visible("Recorded 12.5 mm on Mar 1, 9:00 AM.") and tab.value("Cap (mm)") == ""
  tab.reload()
  expect picture(tab) == "Pip: read 12.5 mm"
}

test "each slip is explained, keeps what was typed and records nothing" {
  set_time_limit(120s)
  tab = open_three()
  before = saved_text(tab)
  for (name, width, when, advice) in [
    ("", "9", "", "Give the mushroom a name."),
    ("Ann", "", "", "Give a width from 0.1 to 1000 mm."),
    ("Ann", "9", "2027-03-01T09:05", "That time hasn't come yet."),
    ("Ann", "9", "1927-02-01T09:00", "That's before 2000. Check the year."),
    ("ann", "9", "2027-02-01T10:00", "That mushroom already has a reading in that minute."),
  ] {
    record(tab, name, width, when: when)
    expect tab.is_visible(advice) and tab.value("Cap (mm)") == width
  }

  for width in ["0", "-4", "1000.1", "wide"] { record(tab, "Ann", width) }
  expect saved_text(tab) == before
}

test "the button says when a name would start a new mushroom" {
  tab = open_three()
  tab.type(css("#name"), "Anna")
  expect tab.is_visible("Record a new mushroom")
  tab.type(css("#name"), "ANN")
  expect not tab.is_visible("Record a new mushroom")
}

test "a time is typed in the grower's own zone" {
  tab = open_with([], zone: "Asia/Tokyo")
  record(tab, "Pip", "5", when: "2027-02-01T09:00")
  expect save_has(tab, `"minute":30024000`)
  tab.click("Now")
  expect tab.value("When, if not now") == ""
}

test "a typed time stays after Record, for the next cap of the round" {
  tab = open_with([])
  record(tab, "Pip", "5", when: "2027-02-01T09:00")
  expect typing(tab) == ["Pip", "", "2027-02-01T09:00"]
}

test "playing with the sample leaves the grower's patch alone" {
  tab = open_three()
  before = picture(tab)
  tab.click("Sample patch")
  record(tab, "Button", "30")
  expect picture(tab).ends_with("Button: read 30 mm")
  tab.click("My patch")
  expect picture(tab) == before and tab.value(css("#name")) == ""
}

test "two tabs record into one patch, even if one hasn't heard from the other" {
  first = open_with([])
  second = open_tab("/")
  record(first, "Pip", "5")
  record(second, "Moss", "6")
  _ = edit_elsewhere(first, "Pip", "Kip", is_heard: false)
  record(first, "Fern", "7")
  expect picture(first) == "Kip: read 5 mm. Moss: read 6 mm. Fern: read 7 mm"
  expect picture(second) == picture(first)
}

test "a saved patch that's damaged is reported, and not hidden behind the sample" {
  tab = open_saved(`{"mushrooms":[{"name":`)
  expect tab.has_text(css(".alert"), "can't be read")
}

test "a saved patch with two mushrooms of one name is reported, and its text is kept" {
  tab = open_three()
  clashing = edit_elsewhere(tab, "Few", "ann")
  tab.reload()
  expect tab.has_text(css(".alert"), "can't be read") and saved_text(tab) == clashing
  record(tab, "Pip", "5")
  expect picture(tab) == "Pip: read 5 mm" and tab.stored(:unsent, "patch.unread") == clashing
}

test "a reading that's been undone is no longer called recorded" {
  tab = open_with([])
  record(tab, "Pip", "5")
  expect tab.is_visible("Recorded 5 mm on Mar 1, 9:00 AM.")
  tab.click("Undo")
  expect not tab.is_visible("Recorded 5 mm on Mar 1, 9:00 AM.")
}

test "a mushroom can be picked from the suggestions" {
  tab = open_three()
  tab.type(css("#name"), "e")
  expect tab.texts(css("[role=option]")) == ["Wee", "Few"]
  tab.click(css("[role=option]", text: "Few"))
  expect tab.texts(css(".readings h2")) == ["Few"]
}

test "a reading that's typed with last year's date says so" {
  tab = open_three()
  record(tab, "Ann", "72", when: "2026-02-02T16:00")
  expect tab.is_visible("Recorded 72 mm on Feb 2, 2026, 4:00 PM.")
}

test "Now clears a time however much of it is typed, so that the reading can be recorded" {
  set_time_limit(5m)
  tab = open_with([])
  tab.type(css("#name"), "Pip")
  tab.press("tab")
  tab.type("Cap (mm)", "5")
  tab.focus("When, if not now")
  keys = "0 2 0 1 2 0 2 7 right 0 8 3 0 a".words().list()
  for key in keys[..each(2, 4, 8, 13, 14)] { tab.press(key) }
  expect tab.is_enabled("Now")
  if each(true, false) { tab.click("Now") } else { tab.press_in("Now", "enter") }
  tab.press_in("Cap (mm)", "enter")
  expect tab.is_visible("Recorded 5 mm on Mar 1, 9:00 AM.")
}

test "a newcomer's first real reading is there after a reload" {
  tab = open_tab("/")
  sample = picture(tab)
  record(tab, "Mine", "12")
  expect confirmation(tab) == "Recorded 12 mm on Mar 1, 9:00 AM. It went into My patch."
  expect open_book(tab) == "My patch" and tab.texts(css(".readings h2")) == ["Mine"]
  tab.click("Sample patch")
  expect picture(tab) == sample
  tab.reload()
  expect picture(tab) == "Mine: read 12 mm"
}

test "a reading of the sample's own mushroom stays there, and is said not to be saved" {
  tab = open_tab("/")
  record(tab, "Mine", "12")
  tab.click("Sample patch")
  record(tab, "Pip", "47")
  expect confirmation(tab)
    == "Recorded 47 mm on Mar 1, 9:00 AM. It's in the sample, so it won't be saved."
  expect open_book(tab) == "Sample patch"
  tab.click("My patch")
  expect picture(tab) == "Mine: read 12 mm"
}

test "a real reading that's typed on the sample is refused, recorded and undone as in My patch" {
  tab = open_with([ann()])
  tab.click("Sample patch")
  (saved, sample) = (saved_text(tab), picture(tab))
  record(tab, "ann", "61", when: "2027-02-02T06:00")
  expect tab.is_visible("That mushroom already has a reading in that minute.")
  expect typing(tab) == ["ann", "61", "2027-02-02T06:00"]
  expect picture(tab) == sample and saved_text(tab) == saved
  tab.type("When, if not now", "2027-02-02T07:00")
  tab.press_in("Cap (mm)", "enter")
  expect open_book(tab) == "My patch" and readings(tab).size == 5
  expect typing(tab) == ["ann", "", "2027-02-02T07:00"] and tab.is_focused("Cap (mm)")
  tab.click("Undo")
  expect readings(tab).size == 4 and saved_text(tab) == saved
}

test "a refusal leaves a first visit's sample open, though it finds another tab's save" {
  other = open_tab("/", browser: "other")
  record(other, "Mine", "12")
  tab = open_tab("/")
  save_elsewhere(tab, saved_text(other), is_heard: false)
  record(tab, "Mine", "13")
  expect tab.is_visible("That mushroom already has a reading in that minute.")
  expect open_book(tab) == "Sample patch" and typing(tab) == ["Mine", "13", ""]
}

test "a reading with no name doesn't start My patch" {
  tab = open_tab("/")
  record(tab, " ", "12")
  expect tab.is_visible("Give the mushroom a name.") and open_book(tab) == "Sample patch"
  expect saved_text(tab) is none
}

test "turning to the other patch by hand starts the form afresh" {
  tab = open_tab("/")
  record(tab, "Mine", "12", when: "2027-02-02T06:00")
  width = each("9", "wide")
  for book in ["Sample patch", "My patch"] {
    tab.type("Cap (mm)", width)
    tab.click(book)
    expect typing(tab) == ["", "", ""] and confirmation(tab) == ""
  }
}

// Pip is in the sample, and Ann is in `open_three`.
test "wherever a reading is typed, it's either saved or said not to be" {
  set_time_limit(5m)
  tab = match each("first visit", "has a patch", "damaged") {
    "first visit" => open_tab("/")
    "has a patch" => open_three()
    else => open_saved("damaged")
  }

  tab.click(each("Sample patch", "My patch"))
  record(tab, each("Mine", " pip", "Ann"), "42.3")
  is_saved = save_has(tab, `"width":42.3`)
  expect confirmation(tab).starts_with("Recorded 42.3 mm")
  expect confirmation(tab).contains("n't be saved") == not is_saved
}

test "a reading that a full browser can't save says so, after the first notice has been dismissed" {
  tab = open_with([])
  tab.set_storage_full(true)
  record(tab, "Pip", "5")
  tab.click("Dismiss")
  record(tab, "Moss", "6")
  expect confirmation(tab)
    == "Recorded 6 mm on Mar 1, 9:00 AM. My patch couldn't be saved, so export it to keep a copy."
}

const new_cap = "That mushroom was last read on Feb 2, 6:00 AM, and has been over twice that wide. "
  + "If this is a new cap, give it a new name, such as Ann 2."

test "a pin with the name of an old cap is refused, and is recorded under a new one" {
  set_time_limit(120s)
  tab = open_with([ann(), bo(), cy()])
  saved = saved_text(tab)
  book = each("My patch", "Sample patch")
  tab.click(book)
  record(tab, "Ann", "6", when: at_hour(500))
  expect tab.is_visible(new_cap) and typing(tab) == ["Ann", "6", at_hour(500)]
  expect saved_text(tab) == saved and open_book(tab) == book
  choose(tab, "Ann 2")
  tab.press_in("Cap (mm)", "enter")
  expect confirmation(tab).starts_with("Recorded 6 mm on Feb 21, 8:00 PM.")
  expect tab.count(css(".yields tbody tr", showing: "Flush")) == 2
}

test "a reading is refused only if it's both over 96 hours late and under half as wide" {
  set_time_limit(120s)
  (width, when, is_refused) = each(
    ("29.9", at_hour(126, minutes: 1), true),
    ("29.9", at_hour(126), false),
    ("30", at_hour(500), false),
  )
  tab = open_with([ann(), bo(), cy()])
  record(tab, "Ann", width, when: when)
  expect tab.is_visible(new_cap) == is_refused
  expect readings(tab).size == if is_refused { 4 } else { 5 }
}

test "an import and a correction may give an old cap a reading that Record would refuse" {
  tab = open_with([ann(), bo(), cy()])
  import_rows(tab, ["Ann,2027-02-21 20:00,6,,"], columns: all_columns)
  expect tab.is_visible("Imported 1 new reading.")
  tab.reload()
  choose(tab, "Ann")
  tab.click(in_row("6 mm", "Correct"))
  tab.type("Width (mm)", "5")
  tab.click("Save")
  expect readings(tab).last() == "Feb 21, 8:00 PM 5 mm"
}
