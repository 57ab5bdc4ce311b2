// The sample, and the way from it to My patch.
import test_tabs { css, open_tab }
import ../rules/helpers { ann }
import ../steps {
  confirm_removal, confirmation, open_book, open_few, open_three, open_with, picture, readings,
  record, remove, saved_text, typing,
}

with test_tabs

test "a first visit shows the sample patch, as it was last measured" {
  tab = open_tab("/")
  shown = picture(tab)
  expect shown.starts_with("Juniper: maybe 6") and shown.contains("Button: read 2")
  expect shown.split_text(". ").list().filter(it => it.ends_with("picked")) == ["Hazel: picked"]
}

test "playing with the sample leaves the grower's patch alone" {
  tab = open_three()
  before = picture(tab)
  tab.click("Sample patch")
  record(tab, "Button", "30")
  expect picture(tab).ends_with("Button: read 30 mm")
  tab.click("My patch")
  expect picture(tab) == before and tab.value(css("#name")) == ""
}

test "a change to the sample can be undone and redone, and is never saved" {
  tab = open_tab("/")
  remove(tab, "Pip")
  expect not picture(tab).contains("Pip")
  tab.click("Undo")
  expect picture(tab).contains("Pip")
  tab.click("Redo")
  expect not picture(tab).contains("Pip") and saved_text(tab) is none
  tab.reload()
  expect picture(tab).contains("Pip")
}

test "each patch has its own Undo" {
  tab = open_few()
  tab.click("Remove")
  confirm_removal(tab)
  expect picture(tab) == "Ann: maybe 80 mm. Wee: 36 mm"
  tab.click("Sample patch")
  expect tab.is_disabled("Undo")
  record(tab, "Pip", "9")
  expect tab.is_enabled("Undo")
  tab.click("My patch")
  tab.click("Undo")
  expect picture(tab) == "Ann: maybe 80 mm. Wee: 36 mm. Few: read 45 mm"
}

test "a newcomer's first real reading is there after a reload" {
  tab = open_tab("/")
  sample = picture(tab)
  record(tab, "Mine", "12")
  expect confirmation(tab) == "Recorded 12 mm on Mar 1, 9:00 AM. It went into My patch."
  expect open_book(tab) == "My patch" and tab.texts(css(".readings h2")) == ["Mine"]
  tab.click("Sample patch")
  expect picture(tab) == sample
  tab.reload()
  expect picture(tab) == "Mine: read 12 mm"
}

test "a reading of the sample's own mushroom stays there, and is said not to be saved" {
  tab = open_tab("/")
  record(tab, "Mine", "12")
  tab.click("Sample patch")
  record(tab, "Pip", "47")
  expect confirmation(tab)
    == "Recorded 47 mm on Mar 1, 9:00 AM. It's in the sample, so it won't be saved."
  expect open_book(tab) == "Sample patch"
  tab.click("My patch")
  expect picture(tab) == "Mine: read 12 mm"
}

test "a real reading that's typed on the sample is refused, recorded and undone as in My patch" {
  tab = open_with([ann()])
  tab.click("Sample patch")
  (saved, sample) = (saved_text(tab), picture(tab))
  record(tab, "ann", "61", when: "2027-02-02T06:00")
  expect tab.is_visible("That mushroom already has a reading in that minute.")
  expect typing(tab) == ["ann", "61", "2027-02-02T06:00"]
  expect picture(tab) == sample and saved_text(tab) == saved
  tab.type("When, if not now", "2027-02-02T07:00")
  tab.press_in("Cap (mm)", "enter")
  expect open_book(tab) == "My patch" and readings(tab).size == 5
  expect typing(tab) == ["ann", "", "2027-02-02T07:00"] and tab.is_focused("Cap (mm)")
  tab.click("Undo")
  expect readings(tab).size == 4 and saved_text(tab) == saved
}

test "a reading with no name doesn't start My patch" {
  tab = open_tab("/")
  record(tab, " ", "12")
  expect tab.is_visible("Give the mushroom a name.") and open_book(tab) == "Sample patch"
  expect saved_text(tab) is none
}
