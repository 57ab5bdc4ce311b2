// Steps that the page tests share. Their clock starts at 9:00 UTC on March 1, 2027.
import json
import test_tabs { BrowserTab, css, open_blank_tab, role, wait }
import time
import ./rules/entry { moment_of }
import ./rules/helpers { ann, few, hour, reading_columns, row_of, sheet_of, wee }
import ./rules/mushroom { Mushroom }
import ./rules/patch { Patch }

pub fn open_with(mushrooms: [Mushroom], zone: Str = "UTC") -> BrowserTab {
  var saved = Patch()
  for cap in mushrooms {
    saved.apply(:merge(cap.readings.map(it => row_of(cap.name, it, pick: cap.pick))))
  }

  open_saved(json.encode(saved), zone: zone)
}

pub fn open_saved(text: Str, zone: Str = "UTC") -> BrowserTab {
  tab = open_blank_tab()
  tab.set_time_zone(zone)
  tab.visit("/")
  save_elsewhere(tab, text)
  tab.set_frame_rate(10)
  tab
}

pub fn open_three(zone: Str = "UTC") -> BrowserTab { open_with([ann(), wee(), few()], zone: zone) }

pub fn open_few() -> BrowserTab {
  tab = open_three()
  tab.click(role(:button, "Few"))
  tab
}

// What the browser holds of My patch, which is none until the first save.
pub fn saved_text(tab: BrowserTab) -> Text? { tab.stored(:unsent, "patch") }

pub fn save_has(tab: BrowserTab, part: Str) -> Bool { saved_text(tab)?.contains(part) == true }

// Saves as another tab would. A tab that's busy or frozen doesn't hear of that.
pub fn save_elsewhere(tab: BrowserTab, text: Str?, is_heard: Bool = true) {
  tab.store(:unsent, "patch", text, is_heard: is_heard)
}

// Has another tab change a name or a number in the save, and returns what it saved.
pub fn edit_elsewhere(tab: BrowserTab, was: Str, now: Str, is_heard: Bool = true) -> Text {
  expect save_has(tab, was)
  theirs = (saved_text(tab) else panic("it has that part")).replace(was, now)
  save_elsewhere(tab, theirs, is_heard: is_heard)
  theirs
}

// An hour of the tests' calendar, as it's typed in UTC.
pub fn at_hour(hours: Int, minutes: Int = 0) -> Text {
  "{time.format(moment_of(hour(hours) + minutes))[..16]}"
}

pub fn choose(tab: BrowserTab, name: Str) {
  tab.type(css("#name"), name)
  tab.press("tab")
}

pub fn rename_chosen(tab: BrowserTab, new_name: Str) {
  tab.click("Rename")
  tab.type("New name", new_name)
  tab.click("Save")
}

pub fn pick(tab: BrowserTab, name: Str, when: Str = "", weight: Str = "") {
  choose(tab, name)
  tab.click("Pick")
  save_pick(tab, when, weight)
}

pub fn save_pick(tab: BrowserTab, when: Str, weight: Str) {
  tab.type("Weight (g), if weighed", weight)
  tab.type("Picked at, if not now", when)
  tab.click("Save")
}

pub fn pick_shown(tab: BrowserTab) -> Text { tab.texts(css(".picking p")).join("") }

pub fn record(tab: BrowserTab, name: Str, width: Str, when: Str = "") {
  choose(tab, name)
  tab.type("Cap (mm)", width)
  tab.type("When, if not now", when)
  tab.press_in("Cap (mm)", "enter")
}

pub fn confirmation(tab: BrowserTab) -> Text {
  tab.texts(css(".reading-form > [role=status]")).join("")
}

pub fn open_book(tab: BrowserTab) -> Text {
  tab.texts(css("[role=tab][aria-selected=true]")).join("")
}

pub fn typing(tab: BrowserTab) -> List<Text> {
  [tab.value(css("#name")), tab.value("Cap (mm)"), tab.value("When, if not now")]
}

pub fn import_rows(tab: BrowserTab, rows: [Text], columns: Str = reading_columns) {
  import_file(tab, sheet_of(rows, columns: columns))
}

pub fn import_file(tab: BrowserTab, content: [u8], onto: Str = ".theater") {
  begin_import(tab, content, onto: onto)

  // An import saves only after 50 ms with no news from other tabs, and news starts that wait again.
  wait(200ms)
}

pub fn begin_import(tab: BrowserTab, content: [u8], onto: Str = ".theater") {
  tab.add_file("log.csv", "text/csv", content)
  tab.drop_files(css(onto), ["log.csv"])
}

// Returns the text of the file.
pub fn export_file(tab: BrowserTab) -> Text {
  tab.click("Export CSV")
  (tab.downloads().last() else panic("a file was exported")).text()
}

pub fn picture(tab: BrowserTab) -> Text { tab.name_of(css("#patch")) }

// The mushrooms in the time-lapse, which have to be those in the table too.
pub fn names_shown(tab: BrowserTab) -> Text {
  drawn = picture(tab).split_text(". ").list().map(it => "{it.cut(':').0}")
  expect tab.texts(css(".findings tbody button")) == drawn
  drawn.join(" ")
}

pub fn clock(tab: BrowserTab) -> Text { tab.texts(css(".clock")).join("") }

// The calendar of `open_three` starts at hour -17, and its ages start at -37.
pub fn seek_hour(tab: BrowserTab, hours: Int) { tab.type("Time", "{(hours + 17) * 60}") }

pub fn seek_age(tab: BrowserTab, hours: Int) { tab.type("Time", "{(hours + 37) * 60}") }

pub fn flip_switch(tab: BrowserTab) {
  tab.click("All one age")
  wait(2s)
}

pub fn readings(tab: BrowserTab) -> List<Text> {
  tab.texts(css(".readings tbody tr", showing: "mm"))
}

pub fn remove(tab: BrowserTab, name: Str) {
  choose(tab, name)
  tab.click("Remove")
  confirm_removal(tab)
}

// The button that says yes to Remove's question has the same label as the one that asks it.
pub fn confirm_removal(tab: BrowserTab) { tab.click(css("dialog button", text: "Remove")) }
