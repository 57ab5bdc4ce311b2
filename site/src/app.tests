import test_tabs { css, open_tab, wait }
import ./rules/helpers { ann, measured, named, wee }
import ./steps {
  flip_switch, import_rows, open_three, open_with, picture, readings, record, saved_text, seek_age,
}

with test_tabs

test "the example in README.md imports, and the page says what's quoted there" {
  tab = open_tab("/")
  import_rows(tab, [
    "Ann,2026-12-01 08:00,8", "Ann,2026-12-01 18:00,20", "Ann,2026-12-02 04:00,40",
    "Ann,2026-12-02 14:00,60", "Bo,2026-12-02 08:00,4", "Bo,2026-12-02 18:00,10",
    "Bo,2026-12-03 04:00,20", "Bo,2026-12-03 14:00,30", "Bo,2026-12-04 00:00,36",
    "Cy,2026-12-03 18:00,6",
  ])
  expect tab.is_visible("Imported 10 new readings.") and tab.is_visible("needs 3 more readings")
  expect tab.has_text(
    css(".verdict"),
    "A typical cap here takes 40 h to open from a tenth of its full width to nine tenths.",
  )
  expect tab.texts(css(".to-pick li")) == [
    "Ann maybe Dec 2, 2026, 4:37 PM ready",
    "Bo maybe Dec 3, 2026, 4:37 PM ready",
    "Cy roughly Dec 5, 2026, 2:37 AM ready",
  ]
}

test "the page fits a phone, even with a very long name" {
  name = "Theoneatthebackofthelogbythewaterbutt".repeat(2)
  tab = open_with([named(name, ann()), wee()])
  tab.resize(360, 740)
  tab.click(css(".findings button", text: name))
  expect not tab.overflows_horizontally(css("html"))
  expect not tab.overflows_horizontally(css(".notebook, .theater"))
}

test "the shortcuts do what Help says" {
  tab = open_three()
  tab.press("p")
  expect tab.is_visible("Pause")
  tab.press("a")
  expect tab.is_checked("All one age")
  record(tab, "Cap", "9")
  expect tab.is_checked("All one age") and picture(tab).contains("Cap")
  tab.press_in("Help", "ctrl+z")
  expect not picture(tab).contains("Cap")
  tab.press("ctrl+shift+z")
  expect picture(tab).contains("Cap")
  tab.click("Help")
  expect tab.is_visible("Flip the switch")
}

// The claims let four views save: the form, the list of readings, the toolbar and the dialogs. The
// first three are on screen here, and an open dialog would put the slider out of reach.
test "playing and aligning leave the saved patch and its Undo alone" {
  tab = open_three()
  at_first = saved_text(tab)
  record(tab, "Ann", "72", when: "2027-02-02T16:00")
  (saved, listed) = (saved_text(tab), readings(tab))
  for key in ["p", "a", "a"] {
    tab.press_in("Help", key)
    wait(2s)
    seek_age(tab, 5)
    expect saved_text(tab) == saved and readings(tab) == listed
  }

  tab.click("Undo")
  expect saved_text(tab) == at_first and tab.is_disabled("Undo")
}

test "random use never breaks the page" {
  set_time_limit(3m)
  tab = open_tab("/")
  tab.set_frame_rate(2)
  tab.run_random_steps(40)
}

test "odd readings can be drawn and aligned" {
  tab = open_with([
    named("Withered", measured([(0, 50.0), (1, 51.0), (2, 9.0), (3, 0.1)])),
    named("Collapsed", measured([(0, 50.0), (1, 56.0), (2, 9.0), (3, 0.1)])),
    named("Burst", measured([(0, 0.1), (1, 0.1), (2, 0.1), (3, 1000.0)])),
    named("Ancient", measured([(-200_000, 5.0), (1, 6.0), (2, 20.0), (3, 30.0)])),
  ])
  flip_switch(tab)
  tab.press_in("Time", "end")
  expect picture(tab).contains("Burst: maybe") and not picture(tab).contains("NaN")
}
