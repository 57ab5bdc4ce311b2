import test_tabs { BrowserTab, css, open_tab }
import ../steps { flip_switch, open_three, picture }

with test_tabs

fn drop(tab: BrowserTab, name: Str, text: Str) {
  tab.add_file(name, "text/csv", text.bytes)
  tab.drop_files(css(".theater"), [name])
}

test "an export is the same when aligned, and restores a patch that was cleared" {
  tab = open_three()
  before = picture(tab)
  tab.click("Export CSV")
  flip_switch(tab)
  tab.click("Export CSV")
  flip_switch(tab)
  [plain, aligned] = tab.downloads() else panic("two files were exported")
  expect aligned == plain and plain.text().contains("\nFew,2027-02-03T12:00:00.000Z,45.0\r\n")
  tab.click("Clear the patch")
  tab.click("Clear")
  expect tab.is_visible("Nothing has come up yet") and tab.is_disabled("Export CSV")
  drop(tab, "backup.csv", plain.text())
  expect tab.is_visible("Imported 12 new readings.") and picture(tab) == before
  drop(tab, "again.csv", plain.text())
  expect tab.is_visible("Imported 0 new readings.")
}

test "a file that's dropped on the sample goes into the grower's own patch" {
  tab = open_tab("/")
  drop(tab, "log.csv", "mushroom,time,width_mm\nOyster,2027-02-20 08:00,14\n")
  tab.reload()
  expect picture(tab) == "Oyster: read 14 mm"
}

test "a file with a bad row adds nothing, and a Clear that's declined removes nothing" {
  tab = open_three()
  before = picture(tab)
  drop(tab, "log.csv", "mushroom,time,width_mm\nA,2027-02-20 08:00,14\nA,Tuesday,15\n")
  expect tab.is_visible("Nothing was imported. Line 3: Write the time as 2027-01-31 08:30.")
  tab.click("Clear the patch")
  tab.click("Cancel")
  expect picture(tab) == before
}
