// Saves that can't be read, or can't be made.
import test_tabs { css, open_tab }
import ../rules/helpers { ann, bo }
import ../steps {
  confirmation, edit_elsewhere, import_rows, open_saved, open_three, open_with, pick, picture,
  record, save_has, saved_text,
}

with test_tabs

test "a saved patch that's damaged is reported, and not hidden behind the sample" {
  tab = open_saved(`{"mushrooms":[{"name":`)
  expect tab.has_text(css(".alert"), "can't be read")
}

test "a saved patch with two mushrooms of one name is reported, and its text is kept" {
  tab = open_three()
  clashing = edit_elsewhere(tab, "Few", "ann")
  tab.reload()
  expect tab.has_text(css(".alert"), "can't be read") and saved_text(tab) == clashing
  record(tab, "Pip", "5")
  expect picture(tab) == "Pip: read 5 mm" and tab.stored(:unsent, "patch.unread") == clashing
}

test "a reading that a full browser can't save says so, after the first notice has been dismissed" {
  tab = open_with([])
  tab.set_storage_full(true)
  record(tab, "Pip", "5")
  tab.click("Dismiss")
  record(tab, "Moss", "6")
  expect confirmation(tab)
    == "Recorded 6 mm on Mar 1, 9:00 AM. My patch couldn't be saved, so export it to keep a copy."
}

test "a pick that a full browser can't save says so" {
  tab = open_with([ann(), bo()])
  tab.set_storage_full(true)
  pick(tab, "Bo", weight: "0.1")
  expect tab.is_visible(
    "Picked Bo on Mar 1, 9:00 AM, 0.1 g. My patch couldn't be saved, so export it to keep a copy."
  )
}

test "however a reading comes in, its confirmation says so just when the save failed" {
  set_time_limit(3m)
  tab = open_with([])
  tab.set_storage_full(true)
  record(tab, "First", "5")
  tab.click("Dismiss")
  is_full = each(true, false)
  tab.set_storage_full(is_full)
  tab.click(each("Sample patch", "My patch"))
  confirmation = if each(true, false) {
    import_rows(tab, ["Oyster,2027-02-20 08:00,14"])
    "Imported 1 new reading."
  } else {
    record(tab, "Oyster", "14")
    "Recorded 14 mm"
  }

  expect tab.has_text(css("body"), confirmation)
  expect tab.has_text(css("body"), "My patch couldn't be saved") == is_full
  expect save_has(tab, "Oyster") == not is_full
}

// Pip is in the sample, and Ann is in `open_three`.
test "wherever a reading is typed, it's either saved or said not to be" {
  set_time_limit(5m)
  tab = match each("first visit", "has a patch", "damaged") {
    "first visit" => open_tab("/")
    "has a patch" => open_three()
    else => open_saved("damaged")
  }

  tab.click(each("Sample patch", "My patch"))
  record(tab, each("Mine", " pip", "Ann"), "42.3")
  is_saved = save_has(tab, `"width":42.3`)
  expect confirmation(tab).starts_with("Recorded 42.3 mm")
  expect confirmation(tab).contains("n't be saved") == not is_saved
}
