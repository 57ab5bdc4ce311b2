// Steps that the page tests share. Their clock starts at 9:00 UTC on March 1, 2027.
import json
import test_tabs { BrowserTab, css, open_blank_tab, wait }
import time
import ./rules/entry { moment_of }
import ./rules/helpers { early_and_large, hour, late_and_small, row_of, seldom_measured }
import ./rules/mushroom { Mushroom }
import ./rules/patch { Patch }

pub fn open_with(mushrooms: [(Str, Mushroom)], zone: Str = "UTC") -> BrowserTab {
  var saved = Patch()
  for (name, measured) in mushrooms {
    saved.apply(:merge(measured.readings.map(it => row_of(name, it, pick: measured.pick))))
  }

  open_saved(json.encode(saved), zone: zone)
}

pub fn open_saved(text: Str, zone: Str = "UTC") -> BrowserTab {
  tab = open_blank_tab()
  tab.set_time_zone(zone)
  tab.visit("/")
  tab.store(:unsent, "patch", text)
  tab.set_frame_rate(10)
  tab
}

pub fn open_three(zone: Str = "UTC") -> BrowserTab {
  open_with(
    [("Big", early_and_large()), ("Wee", late_and_small()), ("Few", seldom_measured())],
    zone: zone,
  )
}

// An hour of the tests' calendar, as it's typed in UTC.
pub fn at_hour(hours: Int, minutes: Int = 0) -> Text {
  "{time.format(moment_of(hour(hours) + minutes))[..16]}"
}

pub fn choose(tab: BrowserTab, name: Str) {
  tab.type(css("#name"), name)
  tab.press("tab")
}

pub fn pick(tab: BrowserTab, name: Str, when: Str = "", weight: Str = "") {
  choose(tab, name)
  tab.click("Pick")
  save_pick(tab, when, weight)
}

pub fn save_pick(tab: BrowserTab, when: Str, weight: Str) {
  tab.type("Weight (g), if weighed", weight)
  tab.type("Picked at, if not now", when)
  tab.click("Save")
}

pub fn pick_shown(tab: BrowserTab) -> Text { tab.texts(css(".picking p")).join("") }

pub fn record(tab: BrowserTab, name: Str, width: Str, when: Str = "") {
  choose(tab, name)
  tab.type("Cap (mm)", width)
  tab.type("When, if not now", when)
  tab.press_in("Cap (mm)", "enter")
}

pub fn open_book(tab: BrowserTab) -> Text {
  tab.texts(css("[role=tab][aria-selected=true]")).join("")
}

pub fn typing(tab: BrowserTab) -> List<Text> {
  [tab.value(css("#name")), tab.value("Cap (mm)"), tab.value("When, if not now")]
}

pub fn drop(tab: BrowserTab, name: Str, text: Str, onto: Str = ".theater") {
  begin_import(tab, name, text, onto: onto)
  wait(200ms)
}

pub fn begin_import(tab: BrowserTab, name: Str, text: Str, onto: Str = ".theater") {
  tab.add_file(name, "text/csv", text.bytes)
  tab.drop_files(css(onto), [name])
}

pub fn picture(tab: BrowserTab) -> Text { tab.name_of(css("#patch")) }

// The mushrooms in the time-lapse, which have to be those in the table too.
pub fn names_shown(tab: BrowserTab) -> Text {
  drawn = picture(tab).split_text(". ").list().map(it => "{it.cut(':').0}")
  expect tab.texts(css(".findings tbody button")) == drawn
  drawn.join(" ")
}

pub fn clock(tab: BrowserTab) -> Text { tab.texts(css(".clock")).join("") }

// The calendar of `open_three` starts at hour -17, and its ages start at -37.
pub fn seek_hour(tab: BrowserTab, hours: Int) { tab.type("Time", "{(hours + 17) * 60}") }

pub fn seek_age(tab: BrowserTab, hours: Int) { tab.type("Time", "{(hours + 37) * 60}") }

pub fn flip_switch(tab: BrowserTab) {
  tab.click("All one age")
  wait(2s)
}

pub fn readings(tab: BrowserTab) -> List<Text> {
  tab.texts(css(".readings tbody tr", showing: "mm"))
}

// The button that says yes to Remove's question has the same label as the one that asks it.
pub fn confirm_removal(tab: BrowserTab) { tab.click(css("dialog button", text: "Remove")) }
